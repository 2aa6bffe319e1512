@import "stet/look";

/* The build works out the page's colors from this one. */
@palette { color: #23407a; gray: warm }

:root {
  --font-heading: "Iowan Old Style", "Palatino Linotype", Charter, Georgia, serif;
  --font-size: 15px;
}

article > p, form > p { margin-block: 0 }
.card.stack { --gap: 0.9rem }
.short-form { max-width: 30rem }
.long-form { max-width: 44rem }

/* Signing in */
.welcome {
  display: grid;
  grid-template-columns: repeat(auto-fit, minmax(min(20rem, 100%), 1fr));
  gap: 2rem 4rem;
  align-content: center;
  align-items: center;
  max-width: 60rem;
  min-height: 90dvh;
  margin-inline: auto;
  padding: 1.5rem;
}
.welcome h1 { font-size: clamp(1.8rem, 4vw, 2.6rem); line-height: 1.15 }
.wordmark { display: flex; align-items: center; gap: 0.5rem; color: var(--primary-text) }
.wordmark, .brand { font: 600 1.25rem var(--font-heading) }
.sign-in { width: 100%; max-width: 24rem; margin-inline: auto }
.signed-out { visibility: hidden }
.sign-in-again { width: 26rem; border: 0; background: none; box-shadow: none }
.sign-in-again[open] { display: grid; gap: 1rem }
.sign-in-again > .row { order: -1 }
.sign-in-again::backdrop { background: var(--background) }

/* Text that the secretary has written, with its line breaks */
.wording { max-width: 70ch; white-space: pre-line; overflow-wrap: anywhere }
h1, h2, h3 { overflow-wrap: anywhere }

dialog.editor { width: 40rem }

/* A dialog that's opened from a table would otherwise inherit its cell's alignment. */
td dialog { text-align: start; white-space: normal }
td button.icon { margin: 0 }

.columns.tight { --column-width: 9rem; --gap: 1rem }
.who { display: grid; padding-block: 0.25rem; overflow-wrap: anywhere }

.facts { display: grid; gap: 0.5rem; margin: 0 }
.facts > div { display: flex; flex-wrap: wrap; justify-content: space-between; align-items: baseline; gap: 0 1rem }
.facts dt { color: var(--muted-foreground) }
.facts dd { margin: 0; font-weight: 600; font-variant-numeric: tabular-nums }

.person { display: flex; align-items: center; gap: 0.75rem; overflow-wrap: anywhere }
.person > div { flex: 1 }

.missing-forms { max-height: 12rem; margin: 0; overflow: auto; overflow-wrap: anywhere }

.agenda > li { padding: 1rem 1rem 1rem 0.5rem }
.people { align-items: start }
.people li { align-items: center; gap: 0.75rem }

/* A printout goes in the minutes, so it leaves out who is signed in, and the button to sign out. */
@media print { .shell > header { display: none } }
