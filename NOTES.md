# Notes

## Rules that always hold
Who may do what:
- A visitor sees no survey until they sign in.
- A resident sees the open and closed surveys, but no draft, not even as a copy's original. They give, change or take back their own answers.
- An editor is a resident who can also set up, open, close and delete any survey, and invite or disable residents. Nobody else changes a survey, though one closes by itself at its closing time.
- An admin is an editor who also gives out roles.

Accounts:
- Nobody joins uninvited with a mailbox that already has an account, even a disabled or invited one, and even by two joins at once. Two addresses are the same mailbox just if they match, ignoring case, once everything from the first "+" up to the "@" is dropped.
- Nobody without a mailed code learns from joining whether a mailbox has an account.
- Nothing in a person's name changes how their address reads on the People screen.

Answers:
- Before a survey closes, nobody sees anyone else's squares or anything that's worked out from them, not even an editor or an admin, and not through a copy.
- Each resident counts once per square for a name. Answering again replaces their answer, and leaves their other names alone.
- An answer is one patch, joined side to side, on the survey's grid, for one of its names.
- Nobody can give, change or remove someone else's answer, whether by disabling their account or by deleting a survey that they've taken part in.
- A reply that was saved on one device is never replaced from another that has neither shown it to the resident nor warned them.
- Answers change only while the survey is open, and before its closing time. A closed survey never opens again.

Surveys:
- Once a survey has opened, its map and its names never change.
- Saved surveys and accounts keep all their names and answers, even a name that would now be refused. A copy of such a survey keeps its names too, and can open.
- A copy's original is the survey that it was directly copied from, and that never changes.

Results:
- A name's counts, core and fringe take in all of that survey's answers, even one in no meaning. No other survey's answers count in its results, not even its original's or its copy's.
- Results and meanings never say, or depend on, who drew what or who answered first.
- A core holds exactly the squares chosen by more than half of those who drew the name, and the fringe every other square that anyone chose. Exactly half isn't enough, and those who skipped the name or don't know it aren't counted. An earlier core goes by the same rule, among the original's answers.
- Meanings are found by the steps in README.md. No answer belongs to two, no square is in two hearts, and a rival has at least two people and a tenth of those who drew the name.
- The badge is "Rival meanings" exactly when a name has two or more meanings. Otherwise it goes by the name's core.
- There's a warning exactly when the answers fall into groups that share no square, whatever the badge.

Maps and downloads:
- Every chosen square's count can be read whole on the large diagram. A count, a landmark's icon or label, and a heart's number never cover one another, on any grid, from 360 pixels wide, with the browser's font size at 16 to 32 pixels and with counts of up to four digits.
- Neither a tick nor shading hides whether a square is a park or water, with larger text or forced colors too.
- A square has the same name on the page and in both downloads, and no name or label in either can run as a formula.

## Other rules that a user would notice
Accounts:
- A refused join says that the mailbox already has an account, and that someone who shares it can ask an editor for an invitation. It doesn't name the other address.
- An invited address, or ADMIN_EMAIL, may share a mailbox with another account. Each signs in and gets mail by its own address, with its "+", and all their answers count.
- On the People screen, an address is shown whole, in a frame under the name. It runs from left to right, even if it has Hebrew or Arabic letters, while a name runs in its own direction.

Setting up:
- A grid has 3 to 12 columns and 3 to 12 rows, so that a finger can hit a square on a phone. It shrinks from the right and the bottom, and can't shrink past a landmark.
- A survey has up to 12 names and 20 landmarks, with at most one landmark on a square. It needs a name and a landmark to open.
- A new name or label has to have something visible, and no line break, even at its end. The blank braille cell counts as invisible. A landmark that keeps an old label can still be given another symbol.
- The title and the introduction can be corrected at any time.
- A closing time has to be in the future, and can be moved or removed until it comes.

Answering:
- Everyone can see how many people have taken part in an open survey, but not who.
- A drag ticks a rectangle, or unticks it if all of it was ticked. Squares count only once they're saved.
- Parks and water can be ticked like any other square, and then look as they do in a core. Every tick has a check mark, unless it's cut off, when it has stripes that the ground shows through.
- While a name's reply is being saved, another press for that name does nothing.
- Taking a reply back, or saying that you don't know the name, clears the map, and Undo brings the squares back unsaved.

Answering on two devices:
- With no unsaved squares, the map follows an answer that's saved on another device.
- If another device has given, changed or taken back a reply since its unsaved squares began, the first press of "Save answer", "Take back my reply" or "I don't know this name" saves nothing, whichever names were looked at. It keeps the ticks, and warns that pressing again replaces that reply. The warning stays until that press, or until the reply changes again.
- With no unsaved squares, a change that arrives while that name is showing can stop a press in the same way. This window's own saves never do, nor does a change to another name, and one that was undone before this window heard of it needn't.

Results:
- A chosen park is a deeper green with dots, and chosen water a deeper blue with waves and no streets, whichever meaning it's in.
- The warning of groups gives their sizes, largest first. A group can't be shown alone.
- The figures count each name's meanings and its groups, in separate columns. Sorting them leaves the cards in the order listed.
- A name that nobody drew has its map, but no legend, switch or list of chosen landmarks.
- A name with rival meanings has a numbered button for each, and says how many answers belong to none, if any. Whoever drew it is told which meaning their answer belongs to, or that it's in none. A name with one meaning has none of that, no marked heart, and one color for its blocks.
- With rivals, the diagram and the card mark each heart with a rim in that meaning's color, and shade its blocks in that color and the other blocks gray. The large diagram puts each heart's number on its start.
- A meaning that's shown alone has its own counts, fringe and landmarks. Its core is what more than half of its people chose, and is labeled so. The reader's own answer is still outlined if they've asked for that, whichever meaning it's in.
- The legend's sample for the core has the core's line. It's left unshaded while all the rivals show, or if no block is in the core. Whenever hearts are marked, the legend has "Heart", with the rim of meaning 1 or of the one that's shown alone.
- "Outline my answer" and "Outline the earlier core" each have a sample of their line beside them, whether they're on or off. Those lines can be told from each other and from the core's, even where all three run together.
- "Download the meanings (CSV)" has a row for each square that each meaning's people chose, even for a name's only meaning. Rows go by name as listed, then meaning, then reading order, and their counts and zones are the meaning's own.
- In both downloads, a name or a label that a spreadsheet would run or change, such as =1+1 or 7-11, has an apostrophe before it, unless it's a date or a time in words.

Copies:
- Under a copy's title, at every stage, "Copied from" has the original's present title as a link, unless the original has been deleted or the copy was made before copies remembered theirs.
- In a copy's results, a name's tab says how many core squares were kept, gained and lost since the original: those in both cores, only in the copy's, and only in the original's. It's the name's own cores that are compared, even with rival meanings.
- A name has no comparison unless someone drew it in each survey, and the original has closed and hasn't been deleted.
- An old original may list one name in two spellings that now count as the same. The one that's spelled exactly alike is then compared, or else the first.
- "Outline the earlier core" is off whenever a name's tab is chosen, and isn't there if the earlier core is empty. Its line is on the large diagram only.
- While a meaning is shown alone, the comparison, its switch and its line are hidden. They come back as they were.
- A closed survey's page doesn't follow changes, so it shows that its original has since been retitled, closed or deleted only when it's next loaded or returned to.
- If the earlier cores can't be fetched, the page says so, and still shows the copy's own results.

Small screens, larger text and forced colors:
- Every name shows whole in its tab, with its mark, even on a phone 360 pixels wide. A long one wraps.
- A landmark stays inside its square, on every map. Its icon shrinks to make room for a count, and a label that doesn't fit whole is left to the key, which always shows under a large map.
- With larger text, a map on a phone stays as it is, and counts and labels grow only where their squares have room. The app's name stays inside its bar, where a reader's own long name is cut short, and no page scrolls sideways.
- With forced colors, as in high-contrast mode, every map and every sample of one keeps its ordinary light or dark colors. The rest of the page takes the reader's.
