# Reviews
Each review describes the code as it was then. Of their bugs, only the agenda that jumps back is still open, and README.md gives Turkish case as a limit. The owner has let their questions stand as the program answers them, except that the results now give the opening time.

## 2027-01-08, at ffd5251

### What was tried
- **On the built server:** calls from a visitor, a stranger and an ordinary holder; odd addresses; a press for all racing a holder; 100 presses for 497 holdings with the largest forms, at about 0.1 s each; four kills during or just after a press; and an upgrade from e322c03 with a meeting open.
- **In scenes, some in Chromium:** repeated presses and appointments with lost requests and replies; a server that's down at the closing time; mail outages; a year-old invitation; closing times at both changes of the clocks; shares typed in English and German formats; and formulas, quotes and markup in the spreadsheet and the printout.

None of that gave a wrong count of the saved votes, or let a proxy override a holder.

### Bugs
**1. On a slow connection, the last press for one holding can be dropped, so the opposite vote counts.**
- **Input:** in `paper_opened()`, Bo votes his 300 shares against Accounts. Ann opens her page and presses Against for her 400, which is saved. After `tab.set_network(:lost_request(5))`, she clicks these, a second apart: "For: Accounts", "Against: Accounts", "Register", "Your ballot", "For: Accounts".
- **Right answer:** her shares are for it, so it passes, 400 to 300. NOTES.md says "Of the presses in one tab, the last counts, whether it was for one holding or for all, even on a slow connection", and the ticket asks the same.
- **What it did:** her shares stayed against, and the count was 0 for and 700 against. The page said "Your earlier try was saved, so this one wasn't sent. Please check." That reads as if her For stood, though the ballot below says "You voted 400 against."
- A proxy's buttons for one holding do the same, after a visit to Register or to the next page of holders. The last press does count if she stays on the ballot, or if all three presses are for all.

**2. A register takes two names that differ only in spacing or in an invisible character.**
- **Input:** add "J. R. Smith" and then "J.R. Smith" to a draft. Or "De Vries" and "DeVries", or "山田 太郎" and "山田太郎". Or "Ann", and then "Ann" followed by U+0001 or U+2800.
- **Right answer:** the second is refused. NOTES.md says that names "have to differ in more than case, spacing or invisible characters". Holders choose their proxy by name alone, and the name is all that keeps a paper holder from being entered twice.
- **What it did:** it accepted each pair. With accounts, both Smiths and all three Anns were offered as proxies.

### For the owner to decide
Each of these was seen. README.md or NOTES.md allows the first four.
1. **Should a secretary be able to read a holder's online votes by making up a form?** A secretary who holds shares recorded a form for Bo that only named her as proxy. Bo then voted online, and she was shown his vote. His page names her as his proxy, and the results list the form. But his mail mentions no proxy, and says "Anything that you do online before the voting closes overrules a form", though voting doesn't remove her.
2. **Should a secretary be able to void a meeting at once by withdrawing a form?** With 600 of 1,000 shares for both resolutions, closing early was refused. Sue withdrew Cy's form for 200, which took away the quorum, and closed with no warning. Nothing passed. She can see how each form voted, and a paper holder gets no mail. The results list the withdrawal.
3. **Should a warning count if it reached nobody's inbox?** With the mail relay down, Sue warned and closed 24 hours later. Both resolutions passed on Ann's 500 of 1,000 shares. Bo was never sent the warning, and the results say "The holders were warned". She can also close after keeping a holder disabled for those 24 hours.
4. **Should a late press for all replace a newer vote from another device?** Ann's For for all was held up, and she voted Bo's shares against from elsewhere. They ended up for, with no notice. This is the second open question in NOTES.md.
5. **Should mail about a form ever be given up?** After a mail outage of 70 hours, Bo was told of his form. After one of 80 hours, he wasn't. NOTES.md says that he's "emailed each time", and gives no such limit.

## 2027-01-08, at 00588f8
This looked where the review above didn't. The code is the same, so its two bugs are still open.

### What was tried
- **On the built server:** upgrades from 0fbea85 and b17efac, with meetings closed, open and overdue, and with mail waiting; a relay that refuses, defers or hangs on some addresses, and a kill while it was mailing; 500 holders voting while each follows the meeting, at under 20 ms a vote; and a list with 20 past meetings of 500 holders and 50 resolutions, at 84 ms.
- **In Chromium:** the results and the blank form printed to A4 sheets, in light and dark mode; a second account in the same browser; and keys in the dialogs that open from a row.
- **In scenes, some in Chromium:** outages of over 30 seconds, for holders, proxies and secretaries; disabling someone who hasn't accepted; mail about a form that waits ten days for a disabled holder; a proxy's name that's half typed on a form; and a division left unsaved.

None of that gave a wrong count of the saved votes, or let a proxy override a holder.

### Bugs
**1. A holder who is disabled and enabled again before accepting has no way in, and the results may not say so.**
- **Input:** in `with_paper(has_bo_joined: false)`, Bo is mailed his invitation. On People, Sue presses Disable for him, and a minute later Enable. An hour later she opens the voting. Bo follows his link, and then tries "Get a new link".
- **Right answer:** he can join and vote, by that link or a new one. His account is enabled, and his invitation is two hours old. NOTES.md says "An invitation lasts a week", and the opening skips a recent one only because it should still work.
- **What it did:** his link said "This link has been used or has expired." The opening mailed him "Please vote your shares", but no new invitation. "Get a new link" said that one was on its way, and none came, though one does if he was never disabled. People showed him as "invited", like anyone else. His 300 shares were absent, and the results named nobody as disabled.
- So a secretary can shut out a new holder, by a slip or on purpose, with nothing on the record. A brief disabling during the voting also leaves him with no link. He gets in only if a secretary sends a new invitation by hand. Seen on the built server too.

**2. If a press is given up in an outage, the next one is refused, though it reaches the server.**
- **Input:** in `paper_opened()`, Bo votes his 300 shares against Accounts. Ann presses Against for her 400, which is saved. After `tab.set_network(:offline)`, she presses Abstain, and 20 seconds later For. The network is back 15 seconds after that. She stays on the ballot, in one tab.
- **Right answer:** her shares are for it, so it passes, 400 to 300. NOTES.md says that the last press in a tab counts, "even on a slow connection". It does if the outage ends within 30 seconds of the first press.
- **What it did:** her shares stayed against, and the count was 0 for and 700 against. The page said "The server can't be reached", and then "This vote has just been changed somewhere else", which is untrue. Seen in Chromium too.
- A proxy's presses do the same, as in the ticket's case 3. In `ann_carries_all()`, with the same times, "For: Accounts, all at once" and then "Against: Accounts, for Cy" left Cy's 200 shares absent, and not against. The last press does count if it's for all.

**3. A new warning, or a holder who's added again, is dropped as a repeat of one that has been undone.**
- **Input:** in `paper_opened()`, after `tab.set_network(:lost_reply(test_server.every_time))`, Sue sends a warning. A minute later the network is back, and the warning has been saved. Five minutes on, she extends the voting, which cancels it, and sends another.
- **Right answer:** the new warning stands. NOTES.md has a warning change nothing only "while one stands".
- **What it did:** no warning stood, so she couldn't close on it the next day. The page said "That was the same as your earlier try, so it's been saved only once", which reads as if one did.
- The register does the same. In `with_paper()`, she adds Ed with 50 shares during such an outage. Once it's over, she removes him and adds him again. The form cleared with that message, and the register had 1,000 shares and no Ed. Both were seen in Chromium too.

**4. A register takes the same Turkish name twice, in different cases.**
- **Input:** add "Ayşe Yılmaz" and then "AYŞE YILMAZ" to a draft. Or "İpek" and "ipek".
- **Right answer:** the second is refused, since NOTES.md says that names have to differ in more than case.
- **What it did:** it accepted both pairs. This is close to bug 2 of the review above.

**5. On a slow connection, a second drag makes the agenda jump back.**
- **Input:** a draft has Accounts, Articles, C and D. After `tab.set_network(:lost_request(3))`, Sue drags D to the top, and then C.
- **Right answer:** it shows C, D, Accounts, Articles, as she left it.
- **What it did:** in Chromium, it showed Accounts, Articles, C, D. She dragged D to the top again, and it showed D, Accounts, Articles, C, but ended up saved as C, D, Accounts, Articles.

### For the owner to decide
Each of these was seen, and no rule forbids it.
1. **Should the voting have to stay open for some least time?** A secretary with 500 of 1,000 shares opened a meeting that closed 30 seconds later, and passed a three-quarters resolution alone. That needs no warning, and no form from a paper holder. The results don't say when the voting opened, so the minutes look like any others.
2. **Should a secretary be told when a holder's mail is refused?** With a relay that refused an address, the holder was added and the voting opened with no error, and none of their mail went. No screen shows what became of a mail.
3. **Should each sheet of a blank form name the meeting and the holder?** Only the first does. With six resolutions, the last sheet had nothing but the lines for a proxy and a signature, so it could be attached to any form. A resolution of 90 lines also had its three boxes cut across two sheets.
4. **Should the record of forms use a name that can't be put right?** The first admin is always "Admin", so the minutes say "form recorded by Admin". And an account keeps the name that it was first entered under: after Sue corrected "Ed" to "Tom" on the register, People still had him as Ed.
