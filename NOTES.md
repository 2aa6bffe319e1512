# Notes

## Rules that always hold

### Who may see and do what
| | Sees | Does |
|-|-|-|
| A visitor | The sign-in form | Nothing. Accounts are by invitation |
| A holder | Each meeting whose register they're on, once its voting has opened: the resolutions, the register, any warning and their own ballot. After closing, the results, who took part, who their proxy was, who was disabled and the record of forms | Votes their own shares, changes or withdraws a vote, and names or removes a proxy |
| A paper holder | Nothing, since they have no account | Hands a form to a secretary |
| A proxy | Also whose shares they carry, and those holders' instructions | Votes those shares where the holder left no instructions, one holding at a time or all in one press |
| A secretary | Every meeting, email addresses, and who has taken part or named a proxy so far. Whether a holder has acted online | Prepares meetings, opens, extends and closes their voting, warns of an early closing, prints, records, replaces and withdraws forms, and invites and disables members. They vote only if they're on the register |
| An admin | The same as a secretary | Also gives out roles |

- Which way a holding was voted is shown only to its holder and their proxy, even after closing. The one exception is that secretaries always see a paper form as it was entered, which shows no vote that was made online. In a small company, the totals may still give a vote away.
- Nobody sees any totals for or against before closing, not even the secretary.

### Voting
- A holder prevails, whichever was saved last: a paper form never overrides what they did online, and a proxy overrides neither. Their own vote, online or on a form, erases their proxy's on that resolution, and what they've overruled never comes back.
- The last vote that I pressed in a tab counts, whether it was for one holding or for all, or I'm told truthfully why not.
- Only I can give my instructions or choose my proxy, online or on a form that a secretary records. Only the proxy that I've named can vote for me.
- Nobody's form is recorded, replaced or withdrawn without the results saying who did it and when.
- When I remove or replace my proxy, the votes that they cast for me no longer count.
- A proxy is another holder on the same meeting's register, and never a paper holder. They can't pass on the shares that they carry, even if they name a proxy for their own.
- A proxy's press for all is saved whole or not at all. It changes no other resolution, and never their own ballot.
- Nobody votes more shares, or fewer, than the register gives them. Any that a holder wants to keep out go under abstain, so on each resolution a proxy decides all of a holding or none of it.
- No ballot changes before the voting opens, after it closes, or once its closing time has come.

### Counting
- Each share counts at most once on a resolution, on paper or online.
- The shares for, against, abstaining and absent always add up to the register.
- Nothing passes without a quorum, on a tie, or with no shares for it.
- The quorum is for the whole meeting. A holding takes part if it was voted on at least one resolution, even to abstain. Naming a proxy who never votes isn't taking part.
- The results name exactly the holders whose accounts were disabled at any moment of the voting, and never change afterward.

### Meetings
- Only a secretary prepares, opens or extends a meeting, warns its holders, or closes it early.
- The voting closes early only on one of three grounds, at that moment:
  1. There's no quorum, so nothing passes.
  2. Every holding has a vote that counts on every resolution, and no holder with an account has a form.
  3. A warning has stood for at least 24 hours, and every paper holder has a form.
- A meeting opens only with a holder, a resolution and a closing time that's still to come.
- Once the voting has opened, the register, the resolutions and the quorum never change, and the meeting can't be deleted. Its closing time can only be put later.
- A meeting's recorded opening time is when it opened, and never changes.
- A closed meeting never changes or reopens.

## Other rules
These are the ones that neither SPEC.md nor README.md gives.

### Preparing a meeting
- A meeting has at most 500 holders and 50 resolutions, and a holder at most 1,000,000,000,000 shares.
- Each meeting has its own register. A new one can start as a copy of an earlier meeting's.
- An account is on a register only once.
- A register that an earlier release saved with two matching names can still be opened and copied. An edit of either holder is refused unless it makes the names differ.
- Only the secretary checks that a holder's email address is theirs, and whoever reads its mail can vote those shares. If they never accept their invitation or hand in a form, their shares are absent.
- A paper holder has no account and gets no mail. The register and any copy of it mark them. To give one an address, or take one away, the secretary removes the holder from the draft and adds them again.
- The quorum is at least a whole percentage, so "more than half" has to be 51%, and "a third" 34%.
- The secretary chooses what each majority is measured against: the votes for and against, those and the abstentions, or every share on the register. Under the first two, those who stay silent on a resolution leave it to those who vote, however few.
- If the register turns out to be wrong after opening, the secretary starts another meeting from a copy of it.
- An invitation lasts a week. Opening the voting sends a new one to each holder who hasn't accepted, unless theirs is under a day old or the secretary couldn't send it by hand. If that one expires too, they have to ask for another.
- Disabling someone who hasn't accepted ends their link for good, and enabling them emails a new invitation.
- An invitation can't be deleted while its person is on a register.
- An account's name can't be put right once its owner has joined, even by correcting the register, so the record of forms calls the first admin "Admin".

### Proxies
- Nobody can name a proxy whose account is disabled. A holder's page warns them if their proxy is disabled, or hasn't accepted their invitation.
- A proxy is shown ten holders at a time, and can vote or divide each holding separately.
- While the voting is open, a proxy who carries two or more holdings has one more row on each resolution: For, Against, Abstain and Withdraw. It covers each holding that they carry, on any page, unless its holder has voted on that resolution, online or on a form. It says how many holdings and shares that is, and its buttons are off if there are none.
- A press on that row replaces even a divided vote of the proxy's. It goes by whom they carry when it's saved, and does nothing for a holder who names them afterward.
- It isn't refused because of a vote from another tab or device. So one that's held up can replace a later vote that the proxy made elsewhere.

### A bad connection
- A press that can't reach the server for 30 seconds is given up, and the page says so.
- A vote for one holding is refused if the saved vote has been changed in another tab or on another device. That goes by what the vote is, so it misses a change to the very vote that an unanswered press in this tab asked for. If the server never said whether that press was saved, it also misses a change back to the vote before.
- Doing something again after it has been undone takes effect, on every screen and whoever undid it. If a save got no answer, sending the same thing again is a mere retry while just what it saves is there, and is then saved and mailed only once.
- After a form's save got no answer, a different entry in that form may be stopped once. And if replies are being lost again when it's redone, it may take one more press once they're back. Either way, the page asks the person to check.
- On a slow connection, a second drag can make the agenda jump back until the moves are saved.

### Paper forms
- While the voting is open, a secretary can print a blank form for any holder. It has the meeting's title, notice and closing time, with its time zone, the holder's name and shares, each resolution with three boxes, and lines for a proxy and a signature.
- If a blank form runs to several sheets, only the first names the meeting and the holder.
- A holder has at most one form. On each resolution it places all of their shares or is blank, and it needs a vote or a proxy.
- A change is refused if the form has changed since that secretary saw it, even if it has been changed back. Saving the same form again counts as a replacement.
- The rules on proxies and their mail apply to a form as if the holder had made each change. So a replacement may keep a proxy who has since been disabled.
- A form may name the secretary who records it as proxy, if they could otherwise be one.
- A holder with an account sees what came from their form, and can change or withdraw each vote, or the proxy. The rest stands. A form never gets their online change refused.
- A holder has used their ballot online, which rules out any change of form, once they've given or withdrawn a vote for their own shares, or named or removed a proxy, at that meeting. That includes repeating what their form says, and anything done under an earlier release, but not voting as someone's proxy.
- The secretary's screen says why a form can't be changed.

### Warning, extending and closing early
- The secretary's screen says whether they can close early, and if not, what's in the way, naming any paper holders with no form.
- For the grounds for closing early, any form counts, even one that only names a proxy, was recorded after the warning, or has been wholly overruled online.
- Withdrawing a form can take away the quorum, and the secretary can then close at once, with nothing passed.
- Before closing early, the secretary is told whether there's a quorum.
- A warning closes nothing, and leaves the closing time alone. The meeting's page shows the time from which the voting may close.
- A warning is refused if the voting closes in 24 hours or less. While one stands, another changes nothing and sends nothing.
- Saving the same closing time is no extension, so it changes nothing and sends nothing.

### Disabled holders
- A secretary can disable a holder during the voting, since their account may be in the wrong hands. The votes that they cast as someone else's proxy stand, as their own do.

### Mail
- Holders with an account are emailed when the voting opens, when they're warned, when it's extended and when it closes, and a proxy when they're named.
- A holder whose account is disabled during a meeting's voting, even from before it opened, is emailed that they can't sign in and should ask the secretary. That's once for each meeting, however often they're disabled. A disabled account gets no other mail, so it misses a warning too.
- Each time that a proxy is disabled, each holder who has them at an open meeting is emailed to vote or name another.
- A holder with an account is emailed each time that their form is recorded, replaced or withdrawn, with the time and without the votes. That mail goes even after closing. If they're disabled before it goes, it waits until they're enabled.
- The mail about a form doesn't mention any proxy that it names, whom voting online doesn't remove.
- Other mail that's held up is dropped once it's no longer true: the voting has closed, the warning was canceled, the closing time has moved again, the account has been enabled, or the proxy has been removed.
- Mail that can't be delivered, including an invitation, is tried for three days and then given up. It's given up at once if the relay refuses its address or the message. Only the server's log says so. Time spent waiting for a holder to be enabled doesn't count.
- A holder can change their proxy as often as they like, but after five emails about it, the next ones go at five a day. A restart resets that count.

### Results
- Percentages are shown rounded down to two decimal places, so a near miss never reads as 50% or 100%. Results go by the exact numbers of shares.
- Whether the voting was short goes by the exact moments, though times are shown to the minute.
- If the voting was closed early, the results say so, with the time that it was due and when any standing warning was given. If it was extended, they give the closing time that was announced at the opening. If no holder was disabled, they say nothing of that.
- The record of forms has each secretary's name as it was then, and no votes. If it's empty, the results say nothing of forms.
- A printout has the meeting's heading and all of its results, and nothing about who printed it. Its times are in that person's time zone, which it names. The spreadsheet has only each resolution's figures.
- A meeting that opened under a release which didn't record opening times shows neither that time nor that its voting was short.
- Earlier releases kept no record of extensions or disabled holders, so a meeting that closed under one shows neither. For a meeting that was open at the upgrade, the record starts from the closing time and the accounts as they were then, and the upgrade itself sends no mail.
