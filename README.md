# Quorum

Ballots for a private company's shareholder meetings. The secretary enters the register and the resolutions, each with the majority that it needs. Holders divide their shares among for, against and abstain, or name another holder as their proxy. At closing, everyone sees whether there was a quorum, and which resolutions passed. [NOTES.md](NOTES.md) has the rules, and the questions that the brief left open.

## Starting it
It's written in Stet, and needs Node 22.15 or later.

    ADMIN_EMAIL=you@example.com ADMIN_PASSWORD=a-long-password stet run --watch

Open http://127.0.0.1:8081, sign in with those, and start a meeting. Nobody can join by themselves. Putting someone on a register invites them, and until you set up mail, their link is printed in the terminal. An admin can do all that a secretary can, and names secretaries on the People screen. Admins can demote or disable each other.

## What's proved
`stet prove` shows that no change the server can make breaks these (src/state.stet):
- Only a holder changes their own instructions, or who their proxy is. Only that proxy votes for them.
- A ballot has the shares that the register gives its holder, and changes only while the voting is open and before its closing time.
- Only a secretary changes a meeting, apart from its closing on time. Once it has opened, its register, resolutions and quorum are fixed, and once it has closed, nothing in it changes.

It also proves these of the count (src/ballot.stet, src/count.stet and src/results.stet):
- Where a holder gave instructions, those are counted and not their proxy's vote, whichever came last. Changing a ballot's proxy drops the former one's votes.
- The totals for, against and abstaining take one vote from each ballot. In the results that the server sends, those and the absent shares add up to the register.
- Results are sent only for a closed meeting.
- A resolution passes exactly when there's a quorum, some share is for it, and it has its majority. It never passes on a tie or a minority.

The proofs take Stet's store on trust. A saved ballot is checked against the register each time that it's read, and one that didn't match would stop the count.

## What's only tested
`stet test --scripts` covers the rest:
- That a vote is saved as it was sent, and that the count finds each holder's ballot. Generated runs of votes and appointments are compared with a plain model.
- Who may see what, including that nobody but a holder and their proxy can tell more about their vote than the totals show. The compiler also limits which functions can open a ballot. Anyone who can read the server's disk can read the votes.
- That a proxy is another holder, the editing of a draft, and the emails.
- Races, screens that are out of date, lost replies, crashes and restarts.
- Everything on the page, except printing, which has no test.

## Reading the code
Start with src/meeting.stet and src/ballot.stet, which have the data, and then src/state.stet and src/access.stet. Most other files in src/ export what the screens in site/src/ call, and share/ is used by both sides.

The page uses Stet's look, data table, sortable list, dialogs, tabs, menus, toasts and combobox. Its bars are drawn by hand, since Stet has no charts here. The register doesn't use the data table's spreadsheet grid, so that a stray key or paste can't change someone's holding.

## Putting it online
Stet's pages are experimental.

For a hosting service, run `stet release --verify --target x86_64-linux-gnu` and then `stet deploy docker`, which adds a Dockerfile and out/backup. Ship everything in out/, and give it these settings. `stet doc DEPLOY BACKUPS` has the rest.
- HOST=0.0.0.0 serves other machines, and PORT is 8080 by default. HOSTS lists the names that people call it by, separated by commas, such as notes.example.com or a router's nas.lan or nas.fritz.box. The server refuses any other, apart from an address or a local name such as localhost.
- STET_BEHIND_PROXY=https says that a proxy in front of it handles TLS. With no proxy, as on a local network, set it to `none`. Passwords and cookies then travel unencrypted.
- DATA is the folder that it saves in, which has to be on a disk that lasts. After the first start, set DATA_THERE=1, so that it won't start empty if that disk is missing. Back it up with `out/backup --from FOLDER --to NEW_FOLDER`, and never with cp.
- ADMIN_EMAIL and ADMIN_PASSWORD add an admin. Use an address that's yours, since its mail can reset the password. If no admin can sign in, a new address adds another.
- SMTP is the mail relay's HOST:PORT, and SMTP_LOGIN is user:password@HOST if it needs a login. MAIL_FROM is the sender's address, and SITE_URL is where a mail's links lead. Without these, nobody can be put on a register. To try a built server on your own machine, SMTP=log prints the mail.
