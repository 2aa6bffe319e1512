# Notes

## Open questions
The brief is silent on these, and a company's articles may say otherwise. Each has the answer that the app gives today. **Settle 1, 6 and 9 before a real meeting,** since each can decide a result.

1. **Is the quorum for the meeting, or for each resolution?** For the meeting. A holder's shares take part if they were voted on at least one resolution, even to abstain. Naming a proxy who never votes isn't taking part. So once there's a quorum, one share of a thousand can pass a resolution that nobody else votes on, unless its majority is of the whole register. The alternative is a quorum for each resolution.
2. **What is a majority measured against?** The secretary chooses for each resolution: the votes for and against, those and the abstentions, or every share on the register.
3. **Can a holder vote only some of their shares?** No. A vote places all of them, and any that the holder wants to keep out go under abstain. So on each resolution, a proxy decides all of a holding or none of it.
4. **Who is "another member"?** Another holder on the same meeting's register. A proxy can't pass on the shares that they carry, even if they name a proxy for their own.
5. **Are votes secret?** A holder's votes are shown only to them and their proxy, even after closing. In a small company, the totals may still give them away.
6. **Can the secretary close the voting early?** Yes, as a chair closes a poll. The results then say so, and give the time that had been announced. A secretary sees who has voted, so they can close as soon as their allies make a quorum. They can also extend without limit, which is neither emailed nor shown in the results. The alternative is to close early only after a warning, or once everyone has voted.
7. **What if a holder has no email address?** They need one to be entered. If they never accept their invitation, their shares count as absent.
8. **What if the register turns out to be wrong after the voting has opened?** It can't be corrected. The secretary closes that meeting, and starts another from a copy of its register.
9. **Can a secretary disable a holder during the voting?** Yes, since their account may be in the wrong hands. The holder then can't sign in, but their votes and their proxy stand. So do the votes that they cast as someone else's proxy. This lets a secretary pass a resolution by shutting out an opponent who hasn't voted yet, and the results show that holder just as absent. The alternatives are to leave it to an admin during the voting, or to name in the results anyone who was disabled.
10. **Should a holder be emailed when their proxy is disabled?** They aren't. Their page warns them, as it does of a proxy who hasn't accepted their invitation. If they don't look, their shares are absent wherever neither has voted.
11. **Is a quorum of at least a whole percentage enough?** That's all that can be entered. "More than half" has to be 51%, and "a third" 34%, each of which asks a little too much.
12. **Who checks that an address is the holder's?** Only the secretary. Whoever reads its mail can vote those shares.

## Rules that always hold

### Who may see and do what
| | Sees | Does |
|-|-|-|
| A visitor | The sign-in form | Nothing. Accounts are by invitation |
| A holder | Each meeting whose register they're on, once its voting has opened: the resolutions, the register and their own ballot. After closing, the results, who took part and who their proxy was | Votes their own shares, changes or withdraws a vote, and names or removes a proxy |
| A proxy | Also whose shares they carry, and those holders' instructions | Votes those shares where the holder left no instructions |
| A secretary | Every meeting, email addresses, and who has taken part or named a proxy so far, but not how they voted | Prepares meetings, opens, extends and closes their voting, and invites and disables members. They vote only if they're on the register |
| An admin | The same as a secretary | Also gives out roles |

### Voting
- A proxy never overrides a holder's own instructions, whichever was saved last.
- Only I can give my instructions or choose my proxy, and only the proxy that I've named can vote for me.
- When I remove or replace my proxy, the votes that they cast for me no longer count.
- Nobody votes more shares, or fewer, than the register gives them.
- No ballot changes before the voting opens, after it closes, or once its closing time has come.

### Counting
- Each share counts at most once on a resolution.
- The shares for, against, abstaining and absent always add up to the register.
- Nothing passes without a quorum, on a tie, or with no shares for it.
- Nobody sees any totals for or against before closing, not even the secretary.

### Meetings
- Only a secretary prepares, opens or extends a meeting, or closes it early.
- Once the voting has opened, the register, the resolutions and the quorum never change, and the meeting can't be deleted. Its closing time can only be put later.
- A closed meeting never changes or reopens.

## Other rules
- A meeting has at most 500 holders and 50 resolutions, and a holder at most 1,000,000,000,000 shares. Each share has one vote.
- Each meeting has its own register. A new one can start as a copy of an earlier meeting's.
- An account is on a register only once, and its holders' names have to differ in more than case, spacing or invisible characters. Letters from different alphabets count as different, even if they look alike.
- To open, a meeting needs a holder, a resolution and a closing time that's still to come.
- Before closing early, the secretary is told whether there's a quorum. The voting stays open if that quorum has gone by the time that they confirm, or if it has been extended.
- Percentages are shown rounded down to two decimal places, so a near miss never reads as 50% or 100%. Results go by the exact numbers of shares.
- An invitation lasts a week. Opening the voting sends a new one to each holder who hasn't accepted, unless theirs is under a day old or the secretary couldn't send it by hand. If that one expires too, they have to ask for another.
- An invitation can't be deleted while its person is on a register.
- Nobody can name a proxy whose account is disabled.
- A proxy is shown ten holders at a time, and votes each holding separately.
- A holder's own vote erases their proxy's on that resolution. If they withdraw it, the proxy has to vote again.
- Holders are emailed when the voting opens and when it closes, and a proxy when they're named. A disabled account gets no mail. Mail that's held up is dropped if it asks for a vote after closing, or names a proxy who has since been removed.
- A holder can change their proxy as often as they like, but after five emails about it, the next ones go at five a day. A restart resets that count.
- A printout has the meeting's heading and its results, and nothing about who printed it. Its times are in that person's time zone, which it names.
