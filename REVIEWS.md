# Reviews

## 2027-01-08, at ecd5a31
I found two small bugs, both in how names are matched. I saw no lost answer, wrong count, leak or panic.

### Bugs, worst first
**1. Turkish names that differ only in case don't match, so a copy loses its comparison without a word.**
- Input: a survey asks about "Kadıköy". One resident draws C3:D3, and it's closed. In its copy's draft, the name is replaced by "KADIKÖY". One resident draws C3:D3, and that's closed too.
- Right answer: the copy says "2 kept, 0 gained, 0 lost", and has the switch. The ticket and NOTES.md say that names which differ only in case match.
- Seen: no sentence and no switch, though "Old Town" and "OLD TOWN" got both in the same survey. "İçerenköy" and "içerenköy" fail too. One draft also accepts both "Kadıköy" and "KADIKÖY", and opens with a tab for each.

**2. One invisible character passes as visible.** It's U+2800, the blank braille cell, so it would have to be pasted.
- Input: add a name, and a landmark's label, that are only U+2800. In a copy, replace "Hilltop" by "Hilltop" followed by U+2800, and answer both surveys as above.
- Right answer: the name and the label are refused, and the two Hilltops are compared. NOTES.md says that a name or a label has to have something visible, and that invisible characters make no new name.
- Seen: both are accepted. Residents get a tab with no words, and are asked "Where is  , to you?". Hilltop has no comparison.

### For the owner to decide
I tried each of these. README.md or NOTES.md allows all but the last, but they could hurt someone.
1. **One mailbox can still answer several times, by respelling its domain.** bo@münchen.example and bo@xn--mnchen-3ya.example both joined and answered, though the server itself sent both codes to the very same address. So did ann@example.com, ann@ｅxample.com and ann@eｘample.com, which have a full-width letter. Those went to the relay as typed. If yours reads such letters as plain ones, which I couldn't try, anyone has hundreds of addresses. Should these be one mailbox?
2. **Such answers can't be taken out.** One resident drew C3, and two accounts drew H6 and were then disabled. The core was H6.
3. **A comparison can show a move where there was none.** Three people drew just the Market in each survey, but the copy had it at D3 and not C3. The page said "0 kept, 1 gained, 1 lost", and only README.md warns of that. Should the page?
4. **A comparison doesn't say how few people the earlier core rests on.** One person drew C2:D4 in the original, and twelve drew H6 in the copy. It said "12 people drew it" and "0 kept, 1 gained, 6 lost".
5. **A missing comparison is never explained.** There was none, and no reason given, after a row was added, while the original was still open, when "St Anne's" was retyped with a curly apostrophe, and when "Πλάκα" became "ΠΛΑΚΑ". Nothing warns the editor in the draft, and after opening, its grid and names can't be put right.
6. **Results can give a patch away.** A lone answer is shown exactly, and so was one that stood apart from ten others. An editor who knows who answered first can close the survey to see it.
7. **Names that read as a date or a time in words get no apostrophe in the download of counts.** It had May 1, 1 May, March 8 and 9 AM as they are, but '7-11 and '1/2. NOTES.md promises one for whatever a spreadsheet would change. I expect Excel to change those, but had no spreadsheet to try, so I haven't counted it as a bug.

### What I tried
All of it was on the built server, and the page was in Chromium alone.
- **Counting:** a chain of 60 copies with random patches from up to 31 residents, against a separate model of counts, meanings, groups and earlier cores. For 15 of them I also read back the page's sentence, outlines, hearts and buttons. All agreed.
- **Callers:** each query about a survey as a visitor, a resident and an admin; seven saves at once from one resident; broken and off-map patches; an editor inviting over other people's accounts; and odd spellings of an address.
- **Restarts:** a kill, a closing time that passed while the server was down, and a saved log cut in half. It starts from what's left of that, and warns in its own log.
- **Size:** 20,000 residents each drew 16 squares for 12 names. The results and the earlier cores each took about 0.2 s, a restart 1.2 s, and 100 readers at once 3 s. The People screen took 10 s.
- **The page:** double clicks on saving, taking back, removing a name and changing an account; drags off the map, taps and a pinch; Undo after another device's save; a session that ends and a survey that closes over unsaved squares; canceled dialogs; and closing times that are half typed, at a change of the clocks, or in 9999.
- **Odd text:** names with spaces round them, &, #, %, quotes, markup, formulas and Hebrew, through tabs, links, reloads and both downloads.

## 2027-01-08, a second look, at 6e891a3
I looked where the review above didn't: accounts, mail, upgrades, two editors at once, and the browser's own settings. I found four bugs, all in the page. I saw no lost saved answer, wrong count or panic. The code hasn't changed, so the two bugs above still stand.

### Bugs, worst first
**1. A stranger can appear on the People screen under someone else's address, and so be made an admin in their place.**
- Input: join with the name "Ann " followed by U+202E, the right-to-left override, and the address moc.elpmaxe@nna.example. The form accepts both. Then open People as an admin.
- Right answer: the row shows the address that the account has. Names are unchecked, so that's all that an admin has to go by in giving out roles.
- Seen: "Ann (elpmaxe.ann@example.com)". With a domain that ends in .de, I got a row "Ed Smith (ed.smith@example.com)" that looked just like the real Ed's, above it. "Make admin" took one click, with no question, and the stranger then disabled the first admin.
- The stranger needs a mailbox that spells the wanted address backward, and an admin who presses that row's button.

**2. In high-contrast mode, the map loses its ground, its shading and its labels.**
- Input: turn on forced colors, as Windows' contrast themes do. I used Chromium's emulation. In the example town, tick C3, C4 and H1, in light or dark. Then, in light, read the results of a name with rival meanings.
- Right answer: ticks, parks, water and labels can be seen. SPEC.md asks for a shaded diagram, and NOTES.md says that each heart has a rim.
- Seen: the river and the parks are gone, and each label on the map is a barely legible blot. The page says that "the striped part at H1 is cut off", but H1 looks unticked. The results have no squares, shading or rims, only counts and landmarks on a blank sheet, and the legend's Fringe and Heart have no sample. The key and the line round the main patch still show.

**3. With larger text on a phone, a heart's number covers the count.**
- Input: the example town on a 12 by 12 grid, where 100 people draw B6:C7 and 20 draw H6:I7. Read it 360 pixels wide, with the browser's font size at 20 or 24 pixels, and not 16.
- Right answer: B6 reads 100, and H6 reads 20. NOTES.md says that every count can be read whole, and that a count and a heart's number never cover one another, on any grid from 360 pixels wide.
- Seen: at 20, the number covers part of B6's last two digits. At 24, B6 reads "1" and H6 reads "2", and the numbers also cut into the counts of C6 and I6. At 16, all is clear.

**4. With a very long title, a download does nothing.** It takes about 78 Chinese or Japanese characters, so it will be rare.
- Input: close a survey whose title is 東 78 times, and press "Download the meanings (CSV)".
- Right answer: a file, since a title may have 80 characters.
- Seen, in Chromium on Linux: no file, and no message on the page. With 77 it's saved. With a title of 80 emoji, neither download is.

### For the owner to decide
I tried each of these, and none is in the list above.
1. **An editor can outvote residents from one mailbox.** ed@ invited ed+1@ and ed+2@, and all three drew H6. Two residents drew C3, and the core was H6. NOTES.md allows such invitations, and the results don't mention them. Should they need an admin?
2. **An answer in no meaning can be read exactly, even among many and when it overlaps others.** Ten drew C2:D4, five C2:F4, five H6:I7 and one E3:H4. Taking the meanings' counts from the name's left just E3:H4. README.md says so, but residents are warned only about very few answers, or a patch that stands apart.
3. **Two people can take away "Agreed core".** With 18 on C2:D4 and two on H6, the badge was "Rival meanings". With 19 and two, it was "Agreed core".
4. **A swipe on the map ticks squares, and doesn't scroll.** On a phone held sideways, 740 by 340, the map fills the window but for a strip at each side, and "Save answer" is below it. A swipe toward that ticked E3:E5.
5. **"Copy as a new draft" drops an editor's unsaved squares without asking,** though a link asks first.
6. **On a slow first visit, the map shows before it works.** At 30 KB a second, clicks on it were dropped with no message. The buttons are dimmed meanwhile, but the map isn't.
7. **"Outline the earlier core" stays on after Back or a reload.** NOTES.md says that it's off whenever a name's tab is opened, which holds for a click on the tab. The line and the switch agreed, so I haven't counted it.

### What I tried
All of it was on the built server, and the page was in Chromium alone.
- **Accounts:** links for an invitation that was withdrawn or disabled, a reset link and other sessions after a change of password, two admins removing each other at once, ADMIN_EMAIL set to a resident's address, being demoted or disabled with a page open, and Back after signing out.
- **Mail:** a relay that refuses, defers or hangs on some addresses among good ones, and one that's down across a kill. The good mail all came within 4 s.
- **Saved data:** an upgrade from 323c535, the first saved layout, with unsaved squares in an open page; a disk that refuses a write; two servers on one folder; a folder reached by a link; and DATA_THERE with no data.
- **Who drew what:** 100 random sets of answers, each given three times by different residents in different orders. The results' bytes were the same each time.
- **Two editors:** changing one grid, landmark or title at once. Neither's change was replaced unawares.
- **The page:** the keyboard, saving offline, quick saves and painting on a slow line, setting and removing a closing time in Nepal's zone, sorting the figures, and Arabic and German browsers. With 1,000 surveys, the first screen took 9 s.
- **Not tried:** backups and the Dockerfile. `stet release --verify` built the server but couldn't verify it, and `stet deploy docker` didn't run, since this toolchain lacks their extra tools.
