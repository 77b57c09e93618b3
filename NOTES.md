# Notes

## Open questions about the spec
The first three can harm a real survey, so please settle them before a release.
- **When do answers "fall into groups that don't overlap"?** When they can be divided so that no square is in two groups. We take that literally, so one resident can decide the warning. A stray answer brings it. If 50 people draw one corner and 50 another, one answer that covers both takes it away, and the verdict becomes "Agreed core". The alternative is to overlook a share of the answers, which the owner would have to choose.
- **Who is a resident?** Anyone who joins with an email address that they've confirmed. Nothing checks where they live, and ann@ and ann+2@ are two residents, so one mailbox can answer many times and move a core. Disabling those accounts doesn't take their answers out. The alternative is to have editors invite everyone (share/joining.stet).
- **What may be seen after closing?** Totals for each square, with no names. But if a name or a group has only one answer, its totals are that person's patch, and if it has two, each of them can work out the other's. So an editor who knows who answered first can close the survey and see their squares. The alternative is to hide results below some number of answers.
- **Should unsaved squares outlast a reload?** They don't. The browser asks first, though a phone may not. Keeping them would leave a resident's squares on the device.
- **Do squares that meet only at a corner connect?** We say no. They have to share a side.
- **Who are "those who answered"?** The people who drew a patch for that name. Someone who skipped it, or said that they don't know it, doesn't count toward the half.

## Rules that always hold
Who may do what:
- A visitor sees no survey until they sign in.
- A resident sees the open and closed surveys, and gives, changes or takes back their own answers. They can't see drafts.
- An editor is a resident who can also set up, open, close and delete surveys, including another editor's, and invite or disable residents. They see no more of anyone's answers than a resident does.
- An admin is an editor who also gives out roles.

Answers:
- Nobody sees anyone else's squares before closing, not even an editor or an admin.
- Each resident counts once per square for a name. Answering again replaces their answer, and leaves their other names alone.
- An answer is one connected patch, on the survey's grid, for one of its names.
- Nobody can give, change or remove someone else's answer.
- Answers change only while the survey is open, and before its closing time.

Surveys:
- Only an editor sets up, opens or closes a survey, though one closes by itself at its closing time.
- Once a survey has opened, its map and its names never change.
- A closed survey never opens again, so nobody answers after seeing the results.
- A survey that someone has taken part in can't be deleted.

Results:
- They count all of that survey's answers and no others, and never say who drew what, or who answered first.
- The core holds exactly the squares chosen by more than half of those who answered. Exactly half isn't enough.
- The fringe holds every other square that anyone chose.
- There's a warning exactly when the answers fall into groups that don't overlap.

## Other rules that a user would notice
- A grid has 3 to 12 columns and 3 to 12 rows, so that a finger can hit a square on a phone.
- A survey has up to 12 names and 20 landmarks, with at most one landmark on a square. It needs a name and a landmark to open.
- Two names that differ only in case, spacing or invisible characters are the same name. A name or a label has to have something visible.
- Parks and water only help people find their way. They can be ticked like any other square.
- A grid shrinks from the right and the bottom, and can't shrink past a landmark.
- The title and the introduction can be corrected at any time.
- A closing time is optional, has to be in the future, and can be moved or removed until it comes.
- Everyone can see how many people have taken part in an open survey, but not who.
- Disabling an account doesn't take away its answers.
- A drag ticks a rectangle, or unticks it if all of it was ticked. Squares count only once they're saved.
- The map follows an answer that's saved on another device, unless it has unsaved squares. Saving those replaces that answer.
- Taking a reply back, or saying that you don't know the name, clears the map, and Undo brings the squares back unsaved.
- When one rival meaning is shown alone, its core is what more than half of that group chose, and is labeled so.
- A rival meaning is named after a landmark in that core, or else after the square that most of the group chose.
