# Reviews

## 2027-01-08, at ffd5251

### What was tried
- **On the built server:** calls from a visitor, a stranger and an ordinary holder; odd addresses; a press for all racing a holder; 100 presses for 497 holdings with the largest forms, at about 0.1 s each; four kills during or just after a press; and an upgrade from e322c03 with a meeting open.
- **In scenes, some in Chromium:** repeated presses and appointments with lost requests and replies; a server that's down at the closing time; mail outages; a year-old invitation; closing times at both changes of the clocks; shares typed in English and German formats; and formulas, quotes and markup in the spreadsheet and the printout.

None of that gave a wrong count of the saved votes, or let a proxy override a holder.

### Bugs
**1. On a slow connection, the last press for one holding can be dropped, so the opposite vote counts.**
- **Input:** in `paper_opened()`, Bo votes his 300 shares against Accounts. Ann opens her page and presses Against for her 400, which is saved. After `tab.set_network(:lost_request(5))`, she clicks these, a second apart: "For: Accounts", "Against: Accounts", "Register", "Your ballot", "For: Accounts".
- **Right answer:** her shares are for it, so it passes, 400 to 300. NOTES.md says "Of the presses in one tab, the last counts, whether it was for one holding or for all, even on a slow connection", and the ticket asks the same.
- **What it did:** her shares stayed against, and the count was 0 for and 700 against. The page said "Your earlier try was saved, so this one wasn't sent. Please check." That reads as if her For stood, though the ballot below says "You voted 400 against."
- A proxy's buttons for one holding do the same, after a visit to Register or to the next page of holders. The last press does count if she stays on the ballot, or if all three presses are for all.

**2. A register takes two names that differ only in spacing or in an invisible character.**
- **Input:** add "J. R. Smith" and then "J.R. Smith" to a draft. Or "De Vries" and "DeVries", or "山田 太郎" and "山田太郎". Or "Ann", and then "Ann" followed by U+0001 or U+2800.
- **Right answer:** the second is refused. NOTES.md says that names "have to differ in more than case, spacing or invisible characters". Holders choose their proxy by name alone, and the name is all that keeps a paper holder from being entered twice.
- **What it did:** it accepted each pair. With accounts, both Smiths and all three Anns were offered as proxies.

### For the owner to decide
Each of these was seen. README.md or NOTES.md allows the first four.
1. **Should a secretary be able to read a holder's online votes by making up a form?** A secretary who holds shares recorded a form for Bo that only named her as proxy. Bo then voted online, and she was shown his vote. His page names her as his proxy, and the results list the form. But his mail mentions no proxy, and says "Anything that you do online before the voting closes overrules a form", though voting doesn't remove her.
2. **Should a secretary be able to void a meeting at once by withdrawing a form?** With 600 of 1,000 shares for both resolutions, closing early was refused. Sue withdrew Cy's form for 200, which took away the quorum, and closed with no warning. Nothing passed. She can see how each form voted, and a paper holder gets no mail. The results list the withdrawal.
3. **Should a warning count if it reached nobody's inbox?** With the mail relay down, Sue warned and closed 24 hours later. Both resolutions passed on Ann's 500 of 1,000 shares. Bo was never sent the warning, and the results say "The holders were warned". She can also close after keeping a holder disabled for those 24 hours.
4. **Should a late press for all replace a newer vote from another device?** Ann's For for all was held up, and she voted Bo's shares against from elsewhere. They ended up for, with no notice. This is the second open question in NOTES.md.
5. **Should mail about a form ever be given up?** After a mail outage of 70 hours, Bo was told of his form. After one of 80 hours, he wasn't. NOTES.md says that he's "emailed each time", and gives no such limit.
