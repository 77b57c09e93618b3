# Notes

## Open questions about the spec
- Should an address be one account whichever way its domain is spelled? Chromium's email field sends a domain that isn't ASCII in its xn-- form. So someone who joins there is listed by that form, unmarked, and an account that was saved with the letters themselves can't sign in from there. For now the two spellings stay separate accounts.

## Rules that always hold
Who may do what:
- A visitor sees no survey until they sign in.
- A resident sees the open and closed surveys, and gives, changes or takes back their own answers. They can't see drafts.
- An editor is a resident who can also set up, open, close and delete surveys, including another editor's, and invite or disable residents. They see no more of anyone's answers than a resident does.
- An admin is an editor who also gives out roles.
- Nothing in a person's name changes how their address reads on the People screen.

Joining:
- Nobody joins uninvited with a mailbox that already has an account, even by two joins at once. That account may be disabled or only invited.
- Two addresses are the same mailbox if they match, ignoring case, once everything from the first "+" up to the "@" is dropped. No other alias is guessed at.
- Nobody without a mailed code learns from joining whether a mailbox has an account.

Answers:
- Nobody sees anyone else's squares before closing, not even an editor or an admin.
- Each resident counts once per square for a name. Answering again replaces their answer, and leaves their other names alone.
- An answer is one connected patch, on the survey's grid, for one of its names. Squares that meet only at a corner don't connect.
- Nobody can give, change or remove someone else's answer, so disabling an account leaves its answers in.
- A reply that was saved on one device is never replaced from another that has neither shown it to the resident nor warned them.
- Answers change only while the survey is open, and before its closing time.

Surveys:
- Only an editor sets up, opens or closes a survey, though one closes by itself at its closing time.
- Surveys and accounts that are already saved keep all their names and answers, even a name that would now be refused. A copy of such a survey keeps them too, and can open.
- Once a survey has opened, its map and its names never change.
- A closed survey never opens again, so nobody answers after seeing the results.
- A survey that someone has taken part in can't be deleted.

Results:
- They count all of that survey's answers and no others, and never say who drew what, or who answered first.
- The core holds exactly the squares chosen by more than half of those who answered. Exactly half isn't enough. Only those who drew the name count, and not those who skipped it or don't know it.
- The fringe holds every other square that anyone chose.
- Every chosen square's count can be read whole on the large diagram. A count, a landmark's icon or label, and a heart's number never cover one another, on any grid, from 360 pixels wide, with the browser's font size at 16 to 32 pixels and with counts of up to four digits.
- Neither a tick nor shading hides whether a square is a park or water, with larger text or forced colors too.
- A square has the same name on the page and in both downloads, and no name or label in either can run as a formula.
- There's a warning exactly when the answers fall into groups that share no square, whatever the badge, so one answer can bring it or remove it.

Meanings, which are found by the rule in README.md:
- The badge is "Rival meanings" exactly when a name has two or more meanings. Otherwise it goes by the name's core.
- No answer belongs to two meanings, and no square is in two hearts.
- A rival meaning has at least two people, and a tenth of those who drew the name.
- A name's own counts, core and fringe take in every answer, even one in no meaning.
- Meanings show nothing before closing, and never depend on who drew what or who answered first.

Copies:
- A copy's original is the survey that it was directly copied from, and that never changes.
- A copy tells a resident nothing of an original that's a draft, and tells nobody anything of its original's answers before that closes.
- An earlier core that's shown is exactly the squares chosen by more than half of those who drew that name in the original.
- Neither survey's answers count in the other's counts, core, fringe or meanings.

## Other rules that a user would notice
- A refused join says that the mailbox already has an account, and that someone who shares it can ask an editor for an invitation. It doesn't name the other address.
- An editor can invite an address whose mailbox has an account, and ADMIN_EMAIL can be one too. Accounts that share a mailbox all sign in, and their answers all count.
- Mail and sign-in use the address as it was given, with its "+".
- On the People screen, an address is shown whole, in a frame under the name. It runs from left to right, even if it has Hebrew or Arabic letters, and is marked "has unusual characters" if any is outside ASCII. A name runs in its own direction.
- A grid has 3 to 12 columns and 3 to 12 rows, so that a finger can hit a square on a phone.
- A survey has up to 12 names and 20 landmarks, with at most one landmark on a square. It needs a name and a landmark to open.
- A new name or label has to have something visible, and no line break, even at its end. The blank braille cell counts as invisible. A landmark that keeps an old label can still be given another symbol.
- Every name shows whole in its tab, with its mark, even on a phone 360 pixels wide. A long one wraps.
- Parks and water only help people find their way. They can be ticked like any other square, and then look as they do in a core. Every tick has a check mark, unless it's cut off, when it has stripes that the ground shows through.
- A landmark stays inside its square, on every map. Its icon shrinks to make room for a count, and a label that doesn't fit whole is left to the key, which always shows under a large map.
- With larger text, a map on a phone stays as it is, and counts and labels grow only where their squares have room. The app's name stays inside its bar, where a reader's own long name is cut short, and no page scrolls sideways.
- With forced colors, as in high-contrast mode, every map and every sample of one keeps its ordinary light or dark colors. The rest of the page takes the reader's.
- A grid shrinks from the right and the bottom, and can't shrink past a landmark.
- The title and the introduction can be corrected at any time.
- A closing time is optional, has to be in the future, and can be moved or removed until it comes.
- Everyone can see how many people have taken part in an open survey, but not who.
- A drag ticks a rectangle, or unticks it if all of it was ticked. Squares count only once they're saved, and unsaved ones don't outlast a reload.
- The map follows an answer that's saved on another device, unless it has unsaved squares.
- If another device has given, changed or taken back a reply since its unsaved squares began, the first press of "Save answer", "Take back my reply" or "I don't know this name" saves nothing, whichever names were looked at. It keeps the ticks, and warns that pressing again replaces that reply. The warning stays until that press, or until the reply changes again.
- A change that was undone before this window heard of it needn't stop a press.
- With no unsaved squares, a change that arrives while that name is showing can stop a press in the same way. This window's own saves never do, and nor does a change to another name.
- While a name's reply is being saved, another press for that name does nothing.
- Taking a reply back, or saying that you don't know the name, clears the map, and Undo brings the squares back unsaved.
- Results are shown however few answered. The note beside the map says that others may then work out which squares are yours.
- In the results, a chosen park is a deeper green with dots, and chosen water a deeper blue with waves and no streets, whichever meaning it's in. No meaning's color is green or blue.
- The warning of groups gives their sizes, largest first. A group can't be shown alone.
- The figures count each name's meanings and its groups, in separate columns.
- A name with rival meanings has a numbered button for each, and says how many answers belong to none, if any. Whoever drew it is told which meaning their answer belongs to, or that it's in none.
- Its diagram and its card mark each heart with a rim in that meaning's color, and shade its blocks in that color and the other blocks gray. The large diagram puts each heart's number on its start.
- A meaning that's shown alone has its own counts, fringe and landmarks. Its core is what more than half of its people chose, and is labeled so.
- The legend's sample for the core has the core's line. It's left unshaded while all the rivals show, or if no block is in the core. Whenever hearts are marked, the legend has "Heart", with the rim of meaning 1 or of the one that's shown alone.
- A name with one meaning has one color for its blocks, no marked heart and no buttons, and doesn't say whose answers belong to it.
- "Download the meanings (CSV)" has a row for each square that each meaning's people chose, even for a name's only meaning. Rows go by name as listed, then meaning, then reading order, and their counts and zones are the meaning's own.
- In both downloads, a name or a label that a spreadsheet would run or change, such as =1+1 or 7-11, has an apostrophe before it, unless it's a date or a time in words. A square never does.
- Under a copy's title, at every stage, "Copied from" has the original's present title as a link. A resident gets that line only once the original has opened, and nothing is compared until it has closed. There's no such line, and no comparison, if the original has been deleted or the copy was made before copies remembered theirs.
- In a copy's results, a name's tab says how many core squares were kept, gained and lost since the original: those in both cores, only in the copy's, and only in the original's. With rival meanings, it's still the name's own cores that are compared.
- A name has no comparison unless someone drew it in each survey, and no name has one if the grids differ in columns or rows.
- Names match across the two surveys if they're the same name, as README.md defines that. An old survey may list one name in two such spellings. The one that's spelled exactly alike is then compared, or else the first.
- "Outline the earlier core" is off whenever a name's tab is chosen, and isn't there if the earlier core is empty. Its line is on the large diagram only, and can be told from the core's and from "Outline my answer", even where all three run together.
- Each of those two switches has a sample of its line beside it, whether it's on or off.
- While a meaning is shown alone, the comparison, its switch and its line are hidden. They come back as they were.
- A closed survey's page doesn't follow changes, so it shows that its original has since been retitled, closed or deleted only when it's next loaded or returned to.
- If the earlier cores can't be fetched, the page says so, and still shows the copy's own results.
