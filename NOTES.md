# Notes

## Open questions
None.

## Rules that always hold

### Who may see and do what
| | Sees | Does |
|-|-|-|
| A visitor | The sign-in form | Nothing. Accounts are by invitation |
| A holder | Each meeting whose register they're on, once its voting has opened: the resolutions, the register, any warning and their own ballot. After closing, the results, who took part, who their proxy was and who was disabled | Votes their own shares, changes or withdraws a vote, and names or removes a proxy |
| A proxy | Also whose shares they carry, and those holders' instructions | Votes those shares where the holder left no instructions |
| A secretary | Every meeting, email addresses, and who has taken part or named a proxy so far, but not how they voted | Prepares meetings, opens, extends and closes their voting, warns of an early closing, and invites and disables members. They vote only if they're on the register |
| An admin | The same as a secretary | Also gives out roles |

### Voting
- A proxy never overrides a holder's own instructions, whichever was saved last.
- Only I can give my instructions or choose my proxy, and only the proxy that I've named can vote for me.
- When I remove or replace my proxy, the votes that they cast for me no longer count.
- A proxy is another holder on the same meeting's register. They can't pass on the shares that they carry, even if they name a proxy for their own.
- Nobody votes more shares, or fewer, than the register gives them. Any that a holder wants to keep out go under abstain, so on each resolution a proxy decides all of a holding or none of it.
- Which way a holding was voted is shown only to its holder and their proxy, even after closing. In a small company, the totals may still give it away.
- No ballot changes before the voting opens, after it closes, or once its closing time has come.

### Counting
- Each share counts at most once on a resolution.
- The shares for, against, abstaining and absent always add up to the register.
- Nothing passes without a quorum, on a tie, or with no shares for it.
- The quorum is for the whole meeting. A holding takes part if it was voted on at least one resolution, even to abstain. Naming a proxy who never votes isn't taking part.
- Nothing passes before the closing time unless every holding has voted on everything, or the holders had 24 hours' warning.
- The results name exactly the holders whose accounts were disabled at any moment of the voting, and never change afterward.
- Nobody sees any totals for or against before closing, not even the secretary.

### Meetings
- Only a secretary prepares, opens or extends a meeting, warns its holders, or closes it early.
- Once the voting has opened, the register, the resolutions and the quorum never change, and the meeting can't be deleted. Its closing time can only be put later.
- A closed meeting never changes or reopens.

## Other rules

### Preparing a meeting
- A meeting has at most 500 holders and 50 resolutions, and a holder at most 1,000,000,000,000 shares. Each share has one vote.
- Each meeting has its own register. A new one can start as a copy of an earlier meeting's.
- An account is on a register only once, and its holders' names have to differ in more than case, spacing or invisible characters. Letters from different alphabets count as different, even if they look alike.
- A holder needs an email address to be entered. Only the secretary checks that it's theirs, and whoever reads its mail can vote those shares. If they never accept their invitation, their shares are absent.
- The quorum is at least a whole percentage, so "more than half" has to be 51%, and "a third" 34%.
- The secretary chooses what each majority is measured against: the votes for and against, those and the abstentions, or every share on the register. Under the first two, those who stay silent on a resolution leave it to those who vote, however few.
- To open, a meeting needs a holder, a resolution and a closing time that's still to come.
- A closing time after the year 9999 in UTC is refused wherever it's entered. A draft that an earlier release saved with one can't open until it's changed.
- If the register turns out to be wrong after opening, the secretary starts another meeting from a copy of it. The first closes by the usual rules.
- An invitation lasts a week. Opening the voting sends a new one to each holder who hasn't accepted, unless theirs is under a day old or the secretary couldn't send it by hand. If that one expires too, they have to ask for another.
- An invitation can't be deleted while its person is on a register.

### Proxies
- Nobody can name a proxy whose account is disabled. A holder's page warns them if their proxy is disabled, or hasn't accepted their invitation.
- A proxy is shown ten holders at a time, and votes each holding separately.
- A holder's own vote erases their proxy's on that resolution. If they withdraw it, the proxy has to vote again.

### Warning, extending and closing early
- A secretary may close early only if, at that moment, every holding has a vote that counts on every resolution, or there's no quorum, or a warning has stood for at least 24 hours. Their screen says whether they can, and if not, what they can do or when they can.
- Before closing early, the secretary is told whether there's a quorum. The voting stays open if that quorum has gone by the time that they confirm, or if it has been extended.
- The 24 hours run from the moment that the secretary warns, even if the mail is held up.
- A warning closes nothing, and leaves the closing time alone. The meeting's page shows the time from which the voting may close.
- A warning is refused if the voting closes in 24 hours or less. While one stands, another changes nothing and sends nothing.
- Putting the closing time later cancels any warning. Saving the same time changes nothing and sends nothing.

### Disabled holders
- A secretary can disable a holder during the voting, since their account may be in the wrong hands. The holder then can't sign in, but their votes and their proxy stand. So do the votes that they cast as someone else's proxy.

### Mail
- Holders are emailed when the voting opens, when they're warned, when it's extended and when it closes, and a proxy when they're named.
- A holder whose account is disabled during a meeting's voting, even from before it opened, is emailed that they can't sign in and should ask the secretary. That's once for each meeting, however often they're disabled. A disabled account gets no other mail, so it misses a warning too.
- Each time that a proxy is disabled, each holder who has them at an open meeting is emailed to vote or name another.
- Mail that's held up is dropped once it's no longer true: the voting has closed, the warning was canceled, the closing time has moved again, the account has been enabled, or the proxy has been removed.
- A holder can change their proxy as often as they like, but after five emails about it, the next ones go at five a day. A restart resets that count.

### Results
- Percentages are shown rounded down to two decimal places, so a near miss never reads as 50% or 100%. Results go by the exact numbers of shares.
- If the voting was closed early, the results say so, with the time that it was due and when any standing warning was given. If it was extended, they give the closing time that was announced at the opening. If no holder was disabled, they say nothing of that.
- A printout has the meeting's heading and all of its results, and nothing about who printed it. Its times are in that person's time zone, which it names. The spreadsheet has only each resolution's figures.
- Earlier releases kept no record of extensions or disabled holders, so a meeting that closed under one shows neither. For a meeting that was open at the upgrade, the record starts from the closing time and the accounts as they were then, and the upgrade itself sends no mail.
