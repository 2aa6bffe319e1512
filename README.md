# Quorum

Quorum is a web app in which a private company's shareholders vote on a meeting's resolutions. It counts votes by shares, and lets a holder who can't take part name another holder to vote for them, as their proxy.

The company's secretary enters the resolutions and the register, which says how many shares each holder has. Each holder then votes for, against or to abstain, or divides their shares among the three. They can do that online, or on a paper form that the secretary records. When the voting closes, everyone sees whether enough shares took part to make a quorum, and which resolutions passed.

[NOTES.md](NOTES.md) has the rules.

## Trying it
Quorum is written in Stet, and needs Node 22.15 or later. Start it from this folder:

    ADMIN_EMAIL=you@example.com ADMIN_PASSWORD=a-long-password stet run --watch

This example takes a few minutes, and needs no mail relay. You are both the secretary and a holder called Ann. The other two holders vote on paper.

1. Open http://127.0.0.1:8081, and sign in with that address and password.
2. Press **New meeting**. Give it the title "AGM" and any closing time tomorrow, leave the quorum at 50, and press **Create draft**.
3. Press **Add a resolution**, give it the title "Accounts", and press **Add**. It needs more than half of the shares voted for or against.
4. On the **Register** tab, enter each of these and press **Add holder**. Leaving the email blank makes a paper holder.

   | Holder's name | Email | Shares held |
   |-|-|-|
   | Ann | you@example.com | 500 |
   | Bo | | 300 |
   | Cy | | 200 |

5. Press **Open the voting**, and then **Open it**.
6. Bo's form divides his shares. Press **Add** in his row, and then **Record a form**. Choose **Divided**, enter 100 shares for and 200 against, and press **Save the form**. Then go **Back to the register**.
7. Cy's form only names Ann as proxy. Record it in the same way, but leave the resolution blank and choose Ann under **Proxy**. Save it, and go back to the register.
8. On the **Your ballot** tab, press **For** to vote Ann's shares. On the **As proxy** tab, press **Against** to vote Cy's.
9. Every share has now been voted, so there's no need to wait. Press **Close and count**, and then **Close it**.
10. Open the **Results** tab.

The results say "1 of 1 resolution passed", with 600 shares for, 400 against, none abstaining and none absent. All 1,000 shares took part, the quorum was 500, and the resolution needed 501. They also say that the voting was short and was closed early, and list the two forms. **Print** and **Download CSV** give you a copy for the minutes.

## Accounts
Nobody can join by themselves. Putting someone's address on a register invites them, and until you set up mail, their link is printed in the terminal. An admin can do all that a secretary can, and names secretaries on the People screen. Admins can demote or disable each other.

## Names on a register
Holders choose their proxy by name, so a register refuses a name that matches another once case, spaces, control characters and characters that show as blank are left out. It doesn't matter whether an accented letter was typed as one character or two. The comparison has limits, so the secretary should still read the register:
- Case follows Unicode's default rules, and not any one language's. The Turkish "Yılmaz" and "YILMAZ" count as different, and so do "İpek" and "ipek".
- Accents and punctuation count, so "José" differs from "Jose", and "J.R. Smith" from "JR Smith".
- Letters that only look alike are different, such as a Latin A, a Cyrillic А and a full-width Ａ.
- The blank characters are a fixed list. One that's blank only in some font isn't on it.

## What's proved
`stet prove` shows that the server keeps these promises to a holder, at a meeting of any size:
- **Your own vote wins.** Once your online vote is accepted, it's the one that counts, whatever your proxy or a form said before or says afterward. A proxy can't override a vote on your form either.
- **Nobody votes for you unseen.** Your instructions and your choice of proxy are changed only by you, or by a secretary to just what your form says. The results then say who changed the form, and when. Only the proxy whom you've named votes for you.
- **Each share counts once.** The totals take each holder's vote once, and with the absent shares they add up to the register.
- **The outcome follows from the count.** A resolution passes exactly when there's a quorum, some share is for it, and it has its majority. It never passes on a tie or a minority.
- **The voting closes early only on one of three grounds,** which NOTES.md lists. So nothing passes early unless every holding has voted on everything, or a warning has stood for 24 hours.
- **Your vote is secret while the voting is open.** No reply or refusal to the calls that the page makes depends on which way you voted, except that you and your proxy see your ballot, and secretaries see your form.

### Where the proofs stop
- They take Stet's store and its sign-in on trust, and end at the server's reply, so they don't cover the page, or whether it sends each press.
- They don't show that everyone could vote. A secretary can still disable a holder, whom the results then name. A warning's 24 hours run from when it's given, even if its mail is held up.
- They don't show that a form is what its holder signed. A secretary could make one up or withdraw one, even after a warning has stood, and the results then say who did it. Whoever a form names as proxy, which may be that secretary, sees the holder's online votes until the holder removes them.
- They say nothing of a call that panics, or of how long one takes.
- The rules about changes don't cover rows that another release saved.
- A new call needs its own claims about what it saves or shows, and its own proof of secrecy. The compiler only limits which functions can open a ballot. Anyone who can read the server's disk can read the votes.

### What else is proved
No change that the server can make breaks these, even by a route that's added later (src/state.stet and src/rules/):
- Only a secretary changes a meeting, apart from its closing on time. It opens only with a holder, a resolution and time left. From then on its register, paper holders, resolutions and quorum are fixed. Once it has closed, it has the time that the voting ended, and nothing in it changes.
- A meeting is given the moment that it opens as its opening time, and nothing changes that. One that opened without such a record never gains one.
- No meeting is given a closing time after the year 9999 in UTC, or opens with one.
- A warning can't be backdated, and an extension cancels it. A meeting's first extension records the closing time that it replaced, and nothing changes that record.
- A ballot has the shares that the register gives its holder, and takes votes only on its meeting's resolutions. It changes only while the voting is open and before its closing time.
- A proxy is another holder on the register, and not a paper holder. Their votes go when they're removed or replaced.
- Once a holder has changed a vote or their proxy online, nobody records, replaces or withdraws their form.
- Each change of a form adds an entry to the meeting's record, with the holder, what was done, the time and the secretary's name. The record gains nothing else, and no entry is ever changed or removed.

These hold for the calls that the page makes, measured against the saved ballots:
- **Voting** (src/voting.stet and src/proxies.stet). A vote for one holding, or a change of proxy, is accepted exactly when it's valid and in time, and its sender had seen the vote or proxy that it replaces. A holder needn't have seen what came from their form. It's saved as it was sent, and changes no other holder's ballot. A vote changes no other resolution.
- **A proxy's press for all** (src/proxies.stet). It's accepted exactly when it's in time, on one of the meeting's resolutions, and from someone who carries a holding there. Each holding that they carry then has all of its shares under that choice, or no vote after a withdrawal, unless its holder has voted on that resolution. Nothing else changes: no other resolution, no holder's own vote or form, and not the proxy's own ballot. It sends no mail, and a refused one changes nothing. What the row says it covers is only tested.
- **Paper forms** (src/forms.stet). Recording, replacing or withdrawing a form is accepted exactly when it's valid and in time, the secretary had seen the latest form, and the holder isn't disabled and hasn't used their ballot online. It's saved whole, as it was sent, and changes no other ballot. If a new form keeps the same proxy, their votes stand where it's blank. A secretary is sent the form as it was saved, which no online vote changes.
- **What's shown.** A holder is sent their own ballot, and a proxy the ballots of just those who have named them, each with its shares and the votes that count. That the right ones are marked as from a form is only tested. The papers have the resolutions and the register as they're saved, and the turnout lists every holder as their ballot has them. Asking for a meeting's papers, ballots, turnout or results is refused unless you're a secretary, or it has opened and you're on its register.
- **Closing early** (src/poll.stet). While the voting is open, a secretary's request to close it is accepted exactly when one of the three grounds holds, the closing time is the one that they saw, and any quorum that they saw is still there. That the meeting then closes is only tested.
- **Disabled holders** (src/people.stet and src/disabling.stet). Each meeting has a list of the holders who were disabled during its voting. Disabling or enabling a holder then adds them, and nobody else. The results show exactly that list, which never changes after closing. That it's complete is only tested: that every closing adds those who are disabled at that time, even if it runs late, and that nothing else edits it.
- **The count** (src/results.stet). Results are sent exactly when the meeting has closed. The quorum goes by the holdings that have a vote on anything. The results have the meeting's whole record of forms, in order. They have its recorded opening time, and call the voting short exactly when it closed less than 24 hours after that.
- **Secrecy** (src/secrecy.stet). Until a meeting closes, no reply or refusal from those calls depends on which way a holding was voted, unless it goes to the holder or their proxy, or it's a form that goes to a secretary.

## What's checked at run time
- A ballot's owner and shares are compared with the register each time that it's read. One that didn't match would stop the count.
- Before a form is changed, the ballot's proxy has to be the one that the earlier form named. The results stop if the record of forms has a gap.
- A press for all stops, and saves nothing, if the proxy's own ballot names them as its proxy. No change can save such a ballot.
- Each vote on a ballot has to place all of its shares.
- Only a secretary can set someone else's name.

## What's only tested
`stet test --scripts` covers the rest:
- **Valid calls finish.** Generated runs of two meetings, with forms and presses for all, are compared with a plain model. The largest meeting, with 500 holders and 50 resolutions, votes through the built server three times: all online; with paper holders, forms and absent shares; and with one proxy pressing for the other 499.
- **Your last press counts.** The last button pressed in a tab is the vote that counts, whether it's for one holding or for all, or else the page says truthfully why not. Generated runs of presses go through slow connections and outages.
- **Your vote stays secret after closing.** Others can then tell no more about it than the totals show. Only secretaries see email addresses.
- **The right people are mailed,** about a warning, an extension, a form or a disabled account. Mail is dropped once it's untrue or has failed for three days, and invitations are renewed as the voting opens and when an invitee is enabled.
- **Accounts work as described.** A disabled holder is shut out while their votes and their proxy stand, and a holder is warned if their proxy can't sign in.
- **The secretary can run a meeting.** A draft is saved as they entered or copied it, and the register refuses matching names. They can open and extend the voting and warn the holders, and the voting closes by itself. Generated runs of warnings, extensions, disablings and closings are compared with a second model.
- **Races, lost replies, crashes and restarts do no harm.** A crash leaves a press for all whole or unsaved, a retry is saved once, and doing something again after it has been undone takes effect.
- **The page shows the right things.** That covers the list of meetings, the counts of what's left to vote on, the secretary's advice, the spreadsheet, the printout, the blank form and the example above. The tests of printing use Chromium's print styles at the width of A4. They don't open the print dialog, or see where the sheets break.

## Reading the code
Start with src/meeting.stet and src/ballot.stet, which have the data. Then read src/state.stet and src/rules/ for how it may change, and src/access.stet for who may see it. Most other files in src/ export what the screens in site/src/ call, and share/ is used by both sides. The claims on those exports read the saved rows through src/on_record.stet. The tests are the .tests files in src/, and what they share is in src/helpers/.

The page uses Stet's look, data table and its pagination, sortable list, dialogs, tabs, menus, toasts and combobox. Its bars are drawn by hand, since Stet has no charts here. The register doesn't use the data table's spreadsheet grid, so that a stray key or paste can't change someone's holding. The record of forms is a plain list and not a data table, since it has one order and all of it goes in the minutes.

## Putting it online
Stet's pages are experimental.

For a hosting service, run `stet release --verify --target x86_64-linux-gnu` and then `stet deploy docker`, which adds a Dockerfile and out/backup. Ship everything in out/, and give it these settings. `stet doc DEPLOY BACKUPS` has the rest.
- HOST=0.0.0.0 serves other machines, and PORT is 8080 by default. HOSTS lists the names that people call it by, separated by commas, such as notes.example.com or a router's nas.lan or nas.fritz.box. The server refuses any other, apart from an address or a local name such as localhost.
- STET_BEHIND_PROXY=https says that a proxy in front of it handles TLS. With no proxy, as on a local network, set it to `none`. Passwords and cookies then travel unencrypted.
- DATA is the folder that it saves in, which has to be on a disk that lasts. After the first start, set DATA_THERE=1, so that it won't start empty if that disk is missing. Back it up with `out/backup --from FOLDER --to NEW_FOLDER`, and never with cp.
- ADMIN_EMAIL and ADMIN_PASSWORD add an admin. Use an address that's yours, since its mail can reset the password. If no admin can sign in, a new address adds another.
- SMTP is the mail relay's HOST:PORT, and SMTP_LOGIN is user:password@HOST if it needs a login. MAIL_FROM is the sender's address, and SITE_URL is where a mail's links lead. Without these, only paper holders can be put on a register. To try a built server on your own machine, SMTP=log prints the mail.
