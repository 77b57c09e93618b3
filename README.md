# Where Locals Draw It

Many neighborhoods have a name but no border. An editor draws a small grid of town blocks, labels some landmarks and lists the names in question. Residents tick the squares that each name covers for them. When the survey closes, a shaded diagram shows each name's agreed core, its disputed fringe and any rival meanings. To ask again a year on, an editor copies the survey, and the copy's results say how each core has moved. NOTES.md has the rules.

## Starting it
It's written in Stet. Its tests and `stet run --watch` need Node 22.15 or later, and a few tests need Chromium or Python 3.

    ADMIN_EMAIL=you@example.com ADMIN_PASSWORD=choose-a-password stet run --watch

Open http://127.0.0.1:8081, sign in with those, and press **New survey**. The example town is the quickest way to try it. The server also starts with no settings, but then has no editor.

Anyone can join as a resident, with a code that's mailed to them, and `stet run` prints that mail. Admins make editors on the People screen, and can demote or disable each other.

    stet prove --thorough
    stet test --thorough --scripts
    stet accept    # after a saved type changes

## How meanings are found
Begin with all of a name's drawn answers.
1. The *start* is the square that most of the answers left include. Ties go to reading order: top row first, then leftmost.
2. After the first meaning, stop unless at least two of the answers left include the start, and they're at least a tenth of all who drew the name.
3. The *heart* is the squares chosen by more than half of the answers left that include the start.
4. Every answer left that includes any square of the heart belongs to this meaning. Set those aside, and repeat.

Answers left at the end belong to no meaning. The meanings are numbered from 1, largest first, with ties in the order found. Each is "around" the landmark in its heart that most of its people chose, with ties in reading order, or else its start. A name with two or more has the badge "Rival meanings". Results are worked out when they're read, so this goes for surveys that have already closed too.

## When two names are the same
Case, spacing and invisible characters make no new name, in one draft or between a copy and its original. The app can't know a name's language, so I, ı, İ and i all count as the same letter, and KADIKÖY is Kadıköy. A different accent or apostrophe still makes a different name, so Côte isn't Cote, and Anne's isn't Anne’s.

## Its limits
- **Someone with two mailboxes can still answer twice.** A mailbox can join only once, so ann+2@ is refused if ann@ has an account, unless an editor invites it. No other alias is noticed, not even münchen.example for xn--mnchen-3ya.example, or a full-width letter for a plain one. Accounts that already share a mailbox keep their answers, and nothing checks where anyone lives.
- **Two spellings of a domain are separate accounts.** Chromium's email field sends a domain that isn't ASCII in its xn-- form. So an account that was saved with the letters themselves can't sign in from there, and someone who joins there is listed on the People screen by the xn-- form, with no mark.
- **An editor can outvote residents,** by inviting their own "+" addresses. The results don't mention such accounts.
- **One address can still look like another.** The People screen says "has unusual characters" beside an address that has any character outside ASCII. Other look-alikes, such as rn for m, aren't noticed, and nobody checks a name.
- **Results can give a patch away,** since they're shown however few answered. A lone answer's totals are that person's squares, and so are those of a patch that stands apart. Residents are told so beside the map.
- **An answer in no meaning may be worked out from the totals,** by taking the meanings' counts away from the name's, even if it overlaps others. Residents aren't warned of that case.
- **A meaning held by under a tenth goes unnamed,** and so does one person's, unless it's the first to be found.
- **A few scattered answers can look like rivals.** With 20 answers or fewer, two that share a square can be enough, and so can take away "Agreed core".
- **One answer can bring or remove the warning** of groups that share no square. That's separate from the badge.
- **Disabling an account leaves its answers in,** since nobody may remove another's answer.
- **A core can rest on few people,** since only those who drew a name count toward its half.
- **With many meanings, some of their colors are close,** since green and blue are kept for parks and water. The large diagram numbers them, but a card doesn't.
- **A copy's squares match its original's by their place on the grid,** even if landmarks have moved. If the map was redrawn, the comparison may show a move where there was none. Grids that differ in columns or rows aren't compared.
- **A comparison doesn't say how few people the earlier core rests on, and a missing one is never explained.** Nothing warns an editor that a change to a copy's grid or names will lose it.
- **A copy that was made before copies remembered their originals has no comparison,** and can't be given one.
- **A patch can't cross a corner.** Its squares have to join side to side.
- **Unsaved squares don't outlast a reload.** The browser asks first, though a phone may not. "Copy as a new draft" drops them without asking.
- **A swipe on the answering map ticks squares, and doesn't scroll.** On a phone held sideways, that leaves only a strip at each side to scroll by.
- **On a slow first visit, the map shows before it works,** and clicks on it are dropped until then.
- **"Outline the earlier core" can stay on after Back or a reload.**
- **A download can fail under a very long title,** with no file and no message. It takes about 78 Chinese or Japanese characters, or fewer emoji. Shortening the title mends it.
- **A spreadsheet may turn a name such as May 1 or 9 AM into a date or a time,** since the downloads put no apostrophe before those.
- **Long lists are slow.** The People screen took 10 seconds with 20,000 accounts, and the first screen 9 with 1,000 surveys.

## What's proved, and what's only tested
Four gaps go for every rule below:
- **What you see is only tested.** The proofs cover what the server saves and sends, and a few sums and choices that the page makes. They don't cover the diagrams, buttons, sentences, warnings or downloads that it makes from those.
- **In a proof, a resident is an account.** Sign-in, roles and keeping a mailbox to one account are only tested.
- **Secrets are proved for the six ways to read about surveys:** the list, a survey, your own answers, its results, its original and its earlier cores. That nothing else gives one away, such as the reply to a save, is only tested.
- **The proofs trust Stet's store and network code.** Crashes, restarts, lost replies and calls that come at once are only tested. So is having the time and memory to finish, with 2,000 residents.

| Rule | Proved | Only tested |
|-|-|-|
| Nobody sees anyone else's squares before closing | Until then, what one resident has drawn makes no difference to what anyone else is told, even through a copy of the survey | |
| Nobody is told who took part, or who drew what, though with few answers they may work it out | Before closing, others are told the same whichever resident took part | The same after closing, and that nobody is told who answered first |
| Residents can't see drafts | Their list has just the surveys that have opened. Asking about a draft is like asking about a survey that doesn't exist, and a copy doesn't reveal that its original is one | That the details in their list don't hint at a draft |
| One mailbox is one resident | | All of it, including two joins at once, and that only someone with the mailed code learns whether a mailbox has an account |
| The People screen shows each account's own address | | All of it, in Chromium, with names that turn text round or draw outside their line |
| A new name or label is visible, on one line, and not a name that's already listed | | All of it, and that a survey which was saved with other names keeps them and can be copied |
| An answer is one connected patch | The check, which runs on every answer, accepts just the patches that join side to side. Every saved answer is on its survey's grid, and for one of its names | |
| An answer is saved as it was given | An open survey accepts any answer that fits it, if it comes with the one that it replaces. It saves just that, and changes nothing else | |
| No answer is replaced unawares | The server refuses a save that doesn't come with the answer that it replaces. When the page hears of another device's answer, it keeps the squares that it knows are unsaved | That the page knows which those are, sends the answer that the resident saw, and warns when it should |
| Each resident counts once per square | A resident has at most one answer for a name, and only they can change it. The results count each of that survey's answers once, and no other survey's. Each square's count is exact, and so are the numbers who drew a name and who didn't know it | The number of participants |
| The core is what more than half chose | The core is just the squares chosen by more than half of those who drew the name. The fringe is every other square that anyone chose. The same goes for each meaning and its people | |
| Meanings follow the four steps above | The starts, hearts and counts are just those that the steps give, and so is the square that each meaning is around. The number of answers in no meaning is exact. The number worked out for your own answer is that of the meaning that counted it, with the largest first | That the buttons, the diagram and the download use those same numbers, and name that square's landmark. The order of meanings of the same size |
| The badge says whether there are rivals | It's "Rival meanings" just when there are two or more, and otherwise says whether there's a core. Each rival has at least two people, and a tenth of those who drew the name. No answer is in two meanings, and no square is in two hearts | |
| Meanings don't depend on who answered, or when | The same answers in any order give the same meanings | |
| There's a warning of groups that don't overlap | Two or more groups are found just when the answers can be split so that the two sides share no square. Each answer is in one group, no group can be split further, and each group's size is exact | That the largest comes first |
| A copy remembers its original | It's saved with the survey that it was made from, and that never changes. Its readers are sent that survey's present title, unless it's deleted or is a draft that they can't see | |
| An earlier core is what more than half chose in the original | It's just the squares chosen by more than half of those who drew the name there. One is sent for each of the copy's names that someone drew there, but only if the original has closed and its grid is the same size | Which spellings are the same name |
| Kept, gained and lost are right | A name is compared just when someone drew it in the copy and it has an earlier core. Kept squares are in both cores, gained ones only in the copy's, and lost ones only in the original's | That no square is counted twice |
| Answers change only while a survey is open | They can't change after its closing time either. A closed survey never opens again | That it closes by itself when that time comes |
| Only an editor changes a survey | Nothing else does, apart from its closing on time. Once it opens, its map and names are fixed, and once it has answers, it can't be deleted | That an editor's changes are accepted and saved as they were sent, and that a copy starts with its original's map and names |
| The downloads name squares as the map does | | All of it, for each of the 144 squares |
| The diagram can be read | | All of it, in Chromium, from 360 pixels wide. Counts, icons, labels and hearts' numbers don't cover one another, with the font size at 16 to 32 pixels. In light and dark, parks stay green and water blue under shading or a tick, the legend and the switches' samples match the map, and the three outlines can be told apart. With forced colors, every map and sample has the pixels that it ordinarily has, though that mode was only emulated. The dots, waves and check marks were only looked at |

Three rules are checked as the server runs, and not proved: the limits on a survey's names and landmarks, that only an editor sets someone else's name, and that answers saved by another release fit their surveys.

Whoever runs the server can read the answers on its disk, and its log shows who answered and when.

If you add a query, it isn't proved to keep a secret until you add it to src/privacy.stet. The tests in src/access.tests find it by themselves.

## Finding your way
- share/ has the rules as plain functions, which both sides use. Start with patch, tally, meanings, groups and comparison.
- src/ is the server. state.stet has the saved data and its rules, access.stet says who may see what, and privacy.stet proves what stays hidden. The page's tests are here too, since they run the server.
- site/ is the page, which starts in site/src/app.stet.

The page uses Stet's look, icons, dialogs, menus, tabs, toasts, tooltips, data table and undo. It leaves out extra/zoomable, since the whole map fits a phone and a drag on it ticks squares. It also leaves out the data table's grid, which edits records and not a map.

## Putting it online
Stet's pages are experimental, and `stet doc KNOWN.pages` lists their known bugs.

For a hosting service, run `stet release --verify --target x86_64-linux-gnu` and then `stet deploy docker`, which adds a Dockerfile and out/backup. Ship everything in out/, and give it these settings. `stet doc DEPLOY BACKUPS` has the rest.
- HOST=0.0.0.0 serves other machines, and PORT is 8080 by default. HOSTS lists the names that people call it by, separated by commas, such as notes.example.com or a router's nas.lan or nas.fritz.box. The server refuses any other, apart from an address or a local name such as localhost.
- STET_BEHIND_PROXY=https says that a proxy in front of it handles TLS. With no proxy, as on a local network, set it to `none`. Passwords and cookies then travel unencrypted.
- DATA is the folder that it saves in, which has to be on a disk that lasts. After the first start, set DATA_THERE=1, so that it won't start empty if that disk is missing. Back it up with `out/backup --from FOLDER --to NEW_FOLDER`, and never with cp.
- ADMIN_EMAIL and ADMIN_PASSWORD add an admin. Use an address that's yours, since its mail can reset the password. If no admin can sign in, a new address adds another.
- SMTP is the mail relay's HOST:PORT, and SMTP_LOGIN is user:password@HOST if it needs a login. MAIL_FROM is the sender's address, and SITE_URL is where a mail's links lead.
