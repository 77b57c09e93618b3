# Reviews

## 2027-01-08, at ecd5a31
I found two small bugs, both in how names are matched. I saw no lost answer, wrong count, leak or panic.

### Bugs, worst first
**1. Turkish names that differ only in case don't match, so a copy loses its comparison without a word.**
- Input: a survey asks about "Kadıköy". One resident draws C3:D3, and it's closed. In its copy's draft, the name is replaced by "KADIKÖY". One resident draws C3:D3, and that's closed too.
- Right answer: the copy says "2 kept, 0 gained, 0 lost", and has the switch. The ticket and NOTES.md say that names which differ only in case match.
- Seen: no sentence and no switch, though "Old Town" and "OLD TOWN" got both in the same survey. "İçerenköy" and "içerenköy" fail too. One draft also accepts both "Kadıköy" and "KADIKÖY", and opens with a tab for each.

**2. One invisible character passes as visible.** It's U+2800, the blank braille cell, so it would have to be pasted.
- Input: add a name, and a landmark's label, that are only U+2800. In a copy, replace "Hilltop" by "Hilltop" followed by U+2800, and answer both surveys as above.
- Right answer: the name and the label are refused, and the two Hilltops are compared. NOTES.md says that a name or a label has to have something visible, and that invisible characters make no new name.
- Seen: both are accepted. Residents get a tab with no words, and are asked "Where is  , to you?". Hilltop has no comparison.

### For the owner to decide
I tried each of these. README.md or NOTES.md allows all but the last, but they could hurt someone.
1. **One mailbox can still answer several times, by respelling its domain.** bo@münchen.example and bo@xn--mnchen-3ya.example both joined and answered, though the server itself sent both codes to the very same address. So did ann@example.com, ann@ｅxample.com and ann@eｘample.com, which have a full-width letter. Those went to the relay as typed. If yours reads such letters as plain ones, which I couldn't try, anyone has hundreds of addresses. Should these be one mailbox?
2. **Such answers can't be taken out.** One resident drew C3, and two accounts drew H6 and were then disabled. The core was H6.
3. **A comparison can show a move where there was none.** Three people drew just the Market in each survey, but the copy had it at D3 and not C3. The page said "0 kept, 1 gained, 1 lost", and only README.md warns of that. Should the page?
4. **A comparison doesn't say how few people the earlier core rests on.** One person drew C2:D4 in the original, and twelve drew H6 in the copy. It said "12 people drew it" and "0 kept, 1 gained, 6 lost".
5. **A missing comparison is never explained.** There was none, and no reason given, after a row was added, while the original was still open, when "St Anne's" was retyped with a curly apostrophe, and when "Πλάκα" became "ΠΛΑΚΑ". Nothing warns the editor in the draft, and after opening, its grid and names can't be put right.
6. **Results can give a patch away.** A lone answer is shown exactly, and so was one that stood apart from ten others. An editor who knows who answered first can close the survey to see it.
7. **Names that read as a date or a time in words get no apostrophe in the download of counts.** It had May 1, 1 May, March 8 and 9 AM as they are, but '7-11 and '1/2. NOTES.md promises one for whatever a spreadsheet would change. I expect Excel to change those, but had no spreadsheet to try, so I haven't counted it as a bug.

### What I tried
All of it was on the built server, and the page was in Chromium alone.
- **Counting:** a chain of 60 copies with random patches from up to 31 residents, against a separate model of counts, meanings, groups and earlier cores. For 15 of them I also read back the page's sentence, outlines, hearts and buttons. All agreed.
- **Callers:** each query about a survey as a visitor, a resident and an admin; seven saves at once from one resident; broken and off-map patches; an editor inviting over other people's accounts; and odd spellings of an address.
- **Restarts:** a kill, a closing time that passed while the server was down, and a saved log cut in half. It starts from what's left of that, and warns in its own log.
- **Size:** 20,000 residents each drew 16 squares for 12 names. The results and the earlier cores each took about 0.2 s, a restart 1.2 s, and 100 readers at once 3 s. The People screen took 10 s.
- **The page:** double clicks on saving, taking back, removing a name and changing an account; drags off the map, taps and a pinch; Undo after another device's save; a session that ends and a survey that closes over unsaved squares; canceled dialogs; and closing times that are half typed, at a change of the clocks, or in 9999.
- **Odd text:** names with spaces round them, &, #, %, quotes, markup, formulas and Hebrew, through tabs, links, reloads and both downloads.
