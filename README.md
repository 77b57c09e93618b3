# Where Locals Draw It

Many neighborhoods have a name but no border. An editor draws a small grid of town blocks, labels some landmarks and lists the names in question. Residents tick the squares that each name covers for them. When the survey closes, a shaded diagram shows each name's agreed core, its disputed fringe and any rival meanings. To ask again a year on, an editor copies the survey, and the copy's results say how each core has moved. NOTES.md has the rules.

## Starting it
It's written in Stet. Its tests and `stet run --watch` need Node 22.15 or later, and a few tests need Chromium or Python 3.

    ADMIN_EMAIL=you@example.com ADMIN_PASSWORD=choose-a-password stet run --watch

Open http://127.0.0.1:8081, sign in with those, and press **New survey**. The example town is the quickest way to try it. The server also starts with no settings, but then has no editor.

Anyone can join as a resident, with a code that's mailed to them, and `stet run` prints that mail. Admins make editors on the People screen, and can demote or disable each other.

    stet prove --thorough
    stet test --thorough --scripts
    stet accept    # after a saved type changes

## How meanings are found
Begin with all of a name's drawn answers.
1. The *start* is the square that most of the answers left include. Ties go to reading order: top row first, then leftmost.
2. After the first meaning, stop unless at least two of the answers left include the start, and they're at least a tenth of all who drew the name.
3. The *heart* is the squares chosen by more than half of the answers left that include the start.
4. Every answer left that includes any square of the heart belongs to this meaning. Set those aside, and repeat.

Answers left at the end belong to no meaning. The meanings are numbered from 1, largest first, with ties in the order found. Each is "around" the landmark in its heart that most of its people chose, with ties in reading order, or else its start. A name with two or more has the badge "Rival meanings". Results are worked out when they're read, so this goes for surveys that have already closed too.

## Its limits
- **Someone with two mailboxes can still answer twice.** A mailbox can join only once, so ann+2@ is refused if ann@ has an account, unless an editor invites it. No other alias is noticed, accounts that already share a mailbox keep their answers, and nothing checks where anyone lives.
- **Results can give a patch away.** A lone answer's totals are that person's squares, and so are those of a patch that stands apart. Residents are told so beside the map.
- **An answer in no meaning may be worked out from the totals,** by taking the meanings' counts away from the name's.
- **A meaning held by under a tenth goes unnamed,** and so does one person's, unless it's the first to be found.
- **A few scattered answers can look like rivals.** With 20 answers or fewer, two that share a square can be enough.
- **One answer can bring or remove the warning** of groups that share no square. That's separate from the badge.
- **Disabling an account leaves its answers in,** since nobody may remove another's answer.
- **A core can rest on few people,** since only those who drew a name count toward its half.
- **With many meanings, some of their colors are close,** since green and blue are kept for parks and water. The large diagram numbers them, but a card doesn't.
- **A copy's squares match its original's by their place on the grid,** even if landmarks have moved. If the map was redrawn, the comparison may show a move where there was none. Grids that differ in columns or rows aren't compared.
- **A copy that was made before copies remembered their originals has no comparison,** and can't be given one.
- **A patch can't cross a corner.** Its squares have to join side to side.
- **Unsaved squares don't outlast a reload.** The browser asks first, though a phone may not.

## What's proved, and what's only tested
| Rule | Proved | Only tested |
|-|-|-|
| Nobody sees anyone else's squares before closing | Until then, changing what's on a resident's sheet makes no difference to what anyone else gets from the six queries about surveys, even as a refusal or by way of a closed copy. Besides the store's own check, only two functions can read a saved sheet. One reads the caller's own, and the other gives only a closed survey's totals | That a write's reply, or any other route, gives nothing away |
| Nobody is told who took part, or who drew what. With very few answers they may work it out | Before closing, if one resident takes part in place of another, that makes no difference to what anyone else gets from those queries | The same after closing. And that two residents can swap their answers, or give them in another order, and an admin is sent the same bytes |
| Residents can't see drafts | A resident's list has every survey that has opened, and no others. Asking for a draft, its results or their answers to it is the same as if it didn't exist, and so is asking about the original of a survey that was copied from it | That a write's reply, the rest of the list or any other route doesn't hint at one |
| One mailbox is one resident | | All of it: drawn runs of joins, invitations and removals against a plain list, two joins at once, and that a visitor with no code is sent the same bytes whether or not the mailbox has an account |
| An answer is one connected patch | The test for a patch accepts exactly the connected sets of squares. It's part of the type, so it's checked on every call. Every saved answer is on its survey's grid, and for one of its names | The page's advice about stray squares |
| An answer is saved as it was given | `save` accepts a reply that fits an open survey, if the call also gives the one that it replaces. It stores just that reply, and changes no other name, sheet or survey | That it outlasts a crash, and is saved once if it's sent twice |
| No answer is replaced unawares | `save` succeeds only if the call gives the reply that it replaces. When the page hears of a new reply, it keeps any squares that it holds as unsaved, and takes that reply as seen only if it sent it, or the map now has its squares | Which squares are unsaved, that a press gives the reply that was seen, and when the warning shows. Drawn runs of ticks, looks and saves on two devices are compared with a plain model |
| Each resident counts once per square | A closed survey's results have each of its names, and take in each of its sheets once, and no other survey's. A square's count is the number of those that have it for that name. The numbers who drew a name and who didn't know it are exact too. The store has room for one sheet for each resident, and only they can change it | The number shown as having taken part. That the results of 2,000 of the largest sheets fit in memory |
| The core is what more than half chose | The core is exactly those squares, and the fringe is all the others that anyone chose. That goes for a name, and for each meaning by itself | |
| Meanings follow the rule above | A closed survey's results have just the starts, hearts and counts that the four steps give. They're numbered largest first, and each is around the square that the rule says. An answer is given the number of the meaning that counted it, or none, and the number left over is exact | That meanings of the same size are numbered in the order found. That the page looks up the reader's own answer. Drawn sets of answers are also compared with a plain model |
| The badge can be quoted | It's "Rival meanings" exactly when there are two or more meanings, and otherwise goes by the name's core. Every rival has at least two people and a tenth of those who drew the name. No answer belongs to two meanings, and no square is in two hearts | |
| Meanings don't depend on who answered, or when | The same answers in any order give the same meanings, with the same starts, hearts and counts | That their squares are sent in the same order too |
| There's a warning of groups that don't overlap | There are two or more groups exactly when a line can be drawn between the answers without cutting one. Each answer is in just one group, no square is in two, and no group can be divided. A group's size and counts are those of its answers | The order of the groups, and that the page warns when there are two or more |
| A copy remembers its original | A new copy is saved with the survey that it was made from, and no change alters that. Its readers are sent that survey's present title, unless it has been deleted or is a draft that they can't see | The line and its link |
| An earlier core is what more than half chose in the original | Each one that's sent is exactly the squares chosen by more than half of those who drew the matching name there. One is sent for just the names that someone drew, and only if the original has closed and its grid is the same size. Neither survey's answers count in the other's results, as above | Which spellings are the same name. That the page outlines the core that it was sent |
| Kept, gained and lost can be quoted | A name is compared just if someone drew it in the copy and it was sent an earlier core. The numbers count the squares that are in both that and the name's own core, only in its own, and only in the earlier one | That no square is counted twice, against a plain count of drawn answers. The sentence, the switch, and when they're hidden |
| The downloads can be matched by square | | All of it: each of the 144 squares is written as the map names it, beside names and labels that have to keep their apostrophe |
| The diagram can be read | | All of it, in Chromium. Counts, icons, labels and hearts' numbers are measured on grids of 3 to 12 columns, from 360 pixels wide, and with four digits. test/diagram_colors.py reads the pixels, light and dark: parks are green, water is blue and blocks are neither, the zones differ, the legend's core and heart match the map, and the lines of the core, the earlier core and the reader's answer differ and all show where they share a side. The dots and waves were only looked at |
| Answers and closing | Answers change only while the survey is open and before its closing time. A closed survey stays closed, an opened one keeps its map and names, and one with answers isn't deleted. Only an editor changes a survey, apart from its closing on time | That it does close on time, and that an editor's changes are accepted and saved as they were sent |

The proofs stop here:
- **Little about the page is proved.** The parts that are proved are how it hears of a reply, how it numbers and places meanings, and how it compares two cores, as above. The page's tests read back the diagrams, the hearts, the figures, the warnings, both downloads and what's ticked, and measure the longest names and ten meanings on a phone.
- **They cover the queries and mutations, and not what's round them.** Sign-in, accounts, giving roles and the JSON that's sent are only tested, as are races, lost replies and restarts. The proofs take the store's word for its tables, and say nothing of how long a reply takes, or of a call that panics or runs out of memory.
- **A new query isn't proved to keep a secret** until it's added to src/privacy.stet. The tests in src/access.tests find it by themselves.
- **Some rules are checked at run time instead.** Those are a plan's limits on its names and landmarks, and that only an editor sets someone else's name. The server also checks, as it starts, that answers which another release saved fit their surveys. `stet check -v` lists the guards that remain, and counts none whose panic would end the server.
- Whoever runs the server can read the answers on its disk, and its log shows who answered and when.

## Finding your way
- share/ has the rules as plain functions, which both sides use. Start with patch, tally, meanings, groups and comparison.
- src/ is the server. state.stet has the saved data and its rules, access.stet says who may see what, and privacy.stet proves what stays hidden. The page's tests are here too, since they run the server.
- site/ is the page, which starts in site/src/app.stet.

The page uses Stet's look, icons, dialogs, menus, tabs, toasts, tooltips, data table and undo. It leaves out extra/zoomable, since the whole map fits a phone and a drag on it ticks squares. It also leaves out the data table's grid, which edits records and not a map.

## Putting it online
Stet's pages are experimental, and `stet doc KNOWN.pages` lists their known bugs.

For a hosting service, run `stet release --verify --target x86_64-linux-gnu` and then `stet deploy docker`, which adds a Dockerfile and out/backup. Ship everything in out/, and give it these settings. `stet doc DEPLOY BACKUPS` has the rest.
- HOST=0.0.0.0 serves other machines, and PORT is 8080 by default. HOSTS lists the names that people call it by, separated by commas, such as notes.example.com or a router's nas.lan or nas.fritz.box. The server refuses any other, apart from an address or a local name such as localhost.
- STET_BEHIND_PROXY=https says that a proxy in front of it handles TLS. With no proxy, as on a local network, set it to `none`. Passwords and cookies then travel unencrypted.
- DATA is the folder that it saves in, which has to be on a disk that lasts. After the first start, set DATA_THERE=1, so that it won't start empty if that disk is missing. Back it up with `out/backup --from FOLDER --to NEW_FOLDER`, and never with cp.
- ADMIN_EMAIL and ADMIN_PASSWORD add an admin. Use an address that's yours, since its mail can reset the password. If no admin can sign in, a new address adds another.
- SMTP is the mail relay's HOST:PORT, and SMTP_LOGIN is user:password@HOST if it needs a login. MAIL_FROM is the sender's address, and SITE_URL is where a mail's links lead.
