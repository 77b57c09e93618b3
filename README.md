# Where Locals Draw It

Many neighborhoods have a name but no border. This web app finds out where the people who live there would draw one. An editor sets up a small grid of town blocks and lists the names in question, and residents tick the squares that each name covers for them. When the survey closes, a shaded diagram shows where they agree, where they don't, and whether they use one name for different places.

## Starting it
The app is written in Stet. `stet run --watch` needs Node 22.15 or later. Run this in the project's folder:

    ADMIN_EMAIL=you@example.com ADMIN_PASSWORD=choose-a-password stet run --watch

Open http://127.0.0.1:8081, and sign in with that address and password. You're then an admin, who can do all that an editor can. The server also starts with no settings, but then has no editor.

Anyone can join as a resident, with a code that's mailed to them. On your own machine no mail is sent, and `stet run` prints it instead. Admins make editors on the People screen, and can demote or disable each other.

## Running a survey
1. **Start a draft.** Press "New survey", and give it a title. Only editors can see a draft.
2. **Draw the town.** Set the grid's columns and rows, and choose squares to label them as landmarks. You can also paint parks and water, which only help people find their way. Add each name that you want to ask about. Each change is saved as you make it.
3. **Open it.** Press "Open for answers", and set a closing time if you want one. Check the map and the names first, since they can't change after this.
4. **Send residents the page's address.** Each of them joins, ticks one patch of squares for each name, and presses "Save answer". They can also skip a name, or say that they don't know it. They can change their answers until the survey closes, and until then nobody else sees them, not even you.
5. **Close it.** Press "Close survey", or wait for the closing time. It can't be opened again.
6. **Read the results.** Everyone who is signed in can now see them. The Overview has a card and a row of figures for each name, and two spreadsheets to download. Each name's tab has its diagram.
7. **Ask again later, if you like.** Under "More", choose "Copy as a new draft". The copy's results will say how each name's core has moved.

The results use these words:
- The *core* is the squares that were chosen by more than half of those who drew the name.
- The *fringe* is every other square that anyone chose.
- A *meaning* is one place that people use the name for. A name with two or more has *rival meanings*.
- *Groups* are sets of answers that share no square with one another. There's a warning if there are two or more.

## An example
Start the app and sign in as above. You'll play three people, and ask them where Old Town is.
1. Press "New survey", type Millbrook as the title, tick "Start from the example town", and press "Create draft".
2. Press "Open for answers", and then "Open survey".
3. Tick C3, D3, C4 and D4, and press "Save answer". Then press "Sign out".
4. Press "Create an account", fill in the form for Ann at ann@example.com, and press "Join". Enter the code that's printed in your terminal, and press "Join" again.
5. Choose Millbrook, tick C3, D3, E3, C4, D4 and E4, save that, and sign out.
6. Join in the same way as Bo at bo@example.com. Choose Millbrook, tick only D4, save that, and sign out.
7. Sign in as yourself, choose Millbrook, and press "Close survey" and then "Close and show results".

Old Town's card says "Agreed core", and the other two say "No answers". On Old Town's tab, the legend gives the core as "4 squares, chosen by more than half: at least 2 of 3." Only Ann chose E3 and E4, so those are the fringe. On the Overview, "Download the counts (CSV)" gives Millbrook.csv:

    Name,Square,Landmark,Chose it,Drew the name,Zone
    Old Town,C3,Market,2,3,core
    Old Town,D3,,2,3,core
    Old Town,E3,,1,3,fringe
    Old Town,C4,,2,3,core
    Old Town,D4,Town Hall,3,3,core
    Old Town,E4,,1,3,fringe

## How meanings are found
Begin with all of a name's drawn answers.
1. The *start* is the square that most of the answers left include. Ties go to reading order: top row first, then leftmost.
2. After the first meaning, stop unless at least two of the answers left include the start, and they're at least a tenth of all who drew the name.
3. The *heart* is the squares chosen by more than half of the answers left that include the start.
4. Every answer left that includes any square of the heart belongs to this meaning. Set those aside, and repeat.

Answers left at the end belong to no meaning. The meanings are numbered from 1, largest first, with ties in the order found. Each is "around" the landmark in its heart that most of its people chose, with ties in reading order, or else its start. A name with two or more has the badge "Rival meanings". Results are worked out when they're read, so this goes for surveys that have already closed too.

## When two names are the same
Case, spacing and invisible characters make no new name, in one draft or between a copy and its original. The app can't know a name's language, so I, ı, İ and i all count as the same letter, and KADIKÖY is Kadıköy. A different accent or apostrophe still makes a different name, so Côte isn't Cote, and Anne's isn't Anne’s.

## Its limits
### Reading the results
- **A core can rest on few people,** since only those who drew a name count toward its half.
- **Someone with two mailboxes can still answer twice.** A mailbox can join only once, so ann+2@ is refused if ann@ has an account, unless an editor invites it. No other alias is noticed, not even münchen.example for xn--mnchen-3ya.example, or a full-width letter for a plain one. Accounts that already share a mailbox keep their answers, and nothing checks where anyone lives.
- **An editor can outvote residents,** by inviting their own "+" addresses. The results don't mention such accounts.
- **Disabling an account leaves its answers in,** since nobody may remove another's answer.
- **A patch can't cross a corner.** Its squares have to join side to side.
- **A meaning held by under a tenth goes unnamed,** and so does one person's, unless it's the first to be found.
- **A few scattered answers can look like rivals.** With 20 answers or fewer, two that share a square can be enough, and so can take away "Agreed core".
- **One answer can bring or remove the warning** of groups that share no square. That's separate from the badge.
- **With many meanings, some of their colors are close,** since green and blue are kept for parks and water. The large diagram numbers them, but a card doesn't.

### Reading a comparison between two surveys
- **A core can move between two surveys by chance alone,** when few answer or an edge is close to an even split.
- **A copy's squares match its original's by their place on the grid,** even if landmarks have moved. If the map was redrawn, the comparison may show a move where there was none. Grids that differ in columns or rows aren't compared.
- **A comparison doesn't say how few people the earlier core rests on, and a missing one is never explained.** Nothing warns an editor that a change to a copy's grid or names will lose it.
- **A copy that was made before copies remembered their originals has no comparison,** and can't be given one.

### Privacy
- **Results can give a patch away,** since they're shown however few answered. A lone answer's totals are that person's squares, and so are those of a patch that stands apart. Residents are told so beside the map.
- **An answer in no meaning may be worked out from the totals,** by taking the meanings' counts away from the name's, even if it overlaps others. Residents aren't warned of that case.
- **Whoever runs the server can read the answers** on its disk, and its log shows who answered and when.

### Accounts and titles
- **Two spellings of a domain are separate accounts.** Chromium's email field sends a domain that isn't ASCII in its xn-- form. So an account that was saved with the letters themselves can't sign in from there, and someone who joins there is listed on the People screen by the xn-- form, with no mark.
- **One address can still look like another.** The People screen says "has unusual characters" beside an address that has any character outside ASCII. Other look-alikes, such as rn for m, aren't noticed, and nobody checks a name.
- **A survey's title and a person's name can be only invisible characters.**

### Using the page and its downloads
- **Unsaved squares don't outlast a reload.** The browser asks first, though a phone may not. "Copy as a new draft" drops them without asking.
- **A swipe on the answering map ticks squares, and doesn't scroll.** On a phone held sideways, that leaves only a strip at each side to scroll by.
- **On a slow first visit, the map shows before it works,** and clicks on it are dropped until then.
- **"Outline the earlier core" can stay on after Back or a reload.**
- **A download can fail under a very long title,** with no file and no message. It takes about 78 Chinese or Japanese characters, or fewer emoji. Shortening the title mends it.
- **A spreadsheet may turn a name such as May 1 or 9 AM into a date or a time,** since the downloads put no apostrophe before those.

### Running the server
- **Backups and the Dockerfile haven't been tried.**
- **Long lists are slow.** The People screen took 10 seconds with 20,000 accounts, and the first screen 9 with 1,000 surveys.

## What's proved, and what's only tested
A rule that's proved has been shown to hold for every input. One that's only tested held for the inputs that were tried. These commands check both, and take several minutes. The tests need Node, and a few need Chromium or Python 3.

    stet prove --thorough
    stet test --thorough --scripts

Four gaps go for every rule below:
- **What you see is only tested.** The proofs cover what the server saves and sends, and a few sums and choices that the page makes. They don't cover the diagrams, buttons, sentences, warnings or downloads that it makes from those.
- **In a proof, a resident is an account.** Sign-in, roles and keeping a mailbox to one account are only tested.
- **Secrets are proved for the six ways to read about surveys:** the list, a survey, your own answers, its results, its original and its earlier cores. That nothing else gives one away, such as the reply to a save, is only tested.
- **The proofs trust Stet's store and network code.** Crashes, restarts, lost replies and calls that come at once are only tested. So is having the time and memory to finish, with 2,000 residents.

### Secrets
- **Nobody sees anyone else's squares before closing.** It's proved that until then, what one resident has drawn makes no difference to what anyone else is told, even through a copy of the survey.
- **Nobody is told who took part, or who drew what,** though with few answers they may work it out. It's proved that before closing, others are told the same whichever resident took part. It's only tested that the same goes after closing, and that nobody is told who answered first.
- **Residents can't see drafts.** It's proved that their list has just the surveys that have opened, that asking about a draft is like asking about a survey that doesn't exist, and that a copy doesn't reveal that its original is one. It's only tested that the details in their list don't hint at a draft.

### Answers and surveys
- **An answer is one connected patch.** It's proved that the check, which runs on every answer, accepts just the patches that join side to side, and that every saved answer is on its survey's grid and for one of its names.
- **An answer is saved as it was given.** It's proved that an open survey accepts any answer that fits it, if it comes with the one that it replaces, and that it saves just that and changes nothing else.
- **No answer is replaced unawares.** It's proved that the server refuses a save that doesn't come with the answer that it replaces, and that when the page hears of another device's answer, it keeps the squares that it knows are unsaved. It's only tested that the page knows which those are, sends the answer that the resident saw, and warns when it should.
- **Answers change only while a survey is open.** That's proved, as it is that they can't change after its closing time, and that a closed survey never opens again. It's only tested that a survey closes by itself when that time comes.
- **Only an editor changes a survey,** apart from its closing on time. That's proved, as it is that its map and names are fixed once it opens, and that it can't be deleted while it has answers. It's only tested that an editor's changes are accepted and saved as they were sent, and that a copy starts with its original's map and names.

### Results
- **Each resident counts once per square.** It's proved that a resident has at most one answer for a name, which only they can change, and that the results count each of that survey's answers once, and no other survey's. Each square's count is proved exact, and so are the numbers who drew a name and who didn't know it. The number of participants is only tested.
- **The core is what more than half chose.** It's proved that the core is just the squares chosen by more than half of those who drew the name, and that the fringe is every other square that anyone chose. The same is proved for each meaning and its people.
- **Meanings follow the four steps above.** It's proved that the starts, hearts and counts are just those that the steps give, and so is the square that each meaning is around. It's also proved that the number of answers in no meaning is exact, and that the number worked out for your own answer is that of the meaning that counted it, with the largest first. It's only tested that the buttons, the diagram and the download use those same numbers, and name that square's landmark. The order of meanings of the same size is only tested too.
- **The badge says whether there are rivals.** It's proved that it's "Rival meanings" just when there are two or more, and otherwise says whether there's a core. It's also proved that each rival has at least two people and a tenth of those who drew the name, that no answer is in two meanings, and that no square is in two hearts.
- **Meanings don't depend on who answered, or when.** It's proved that the same answers in any order give the same meanings.
- **There's a warning of groups that don't overlap.** It's proved that two or more groups are found just when the answers can be split so that the two sides share no square. It's also proved that each answer is in one group, that no group can be split further, and that each group's size is exact. It's only tested that the largest comes first.

### Copies
- **A copy remembers its original.** It's proved that it's saved with the survey that it was made from, which never changes, and that its readers are sent that survey's present title, unless it's deleted or is a draft that they can't see.
- **An earlier core is what more than half chose in the original.** It's proved to be just the squares chosen by more than half of those who drew the name there. It's also proved that one is sent for each of the copy's names that someone drew there, but only if the original has closed and its grid is the same size. Which spellings are the same name is only tested.
- **Kept, gained and lost are right.** It's proved that a name is compared just when someone drew it in the copy and it has an earlier core, and that kept squares are in both cores, gained ones only in the copy's, and lost ones only in the original's. It's only tested that no square is counted twice.

### Rules that are only tested
- **One mailbox is one resident.** The tests include two joins at once, and that only someone with the mailed code learns whether a mailbox has an account.
- **The People screen shows each account's own address.** That's tested in Chromium, with names that turn text round or draw outside their line.
- **A new name or label is visible and on one line, and a new name isn't one that's already listed.** It's also tested that a survey which was saved with other names keeps them and can be copied.
- **The downloads name squares as the map does.** That's tested for each of the 144 squares.
- **The diagram can be read.** That's tested in Chromium, from 360 pixels wide. Counts, icons, labels and hearts' numbers don't cover one another, with the font size at 16 to 32 pixels. In light and dark, parks stay green and water blue under shading or a tick, the legend and the switches' samples match the map, and the three outlines can be told apart. With forced colors, every map and sample has the pixels that it ordinarily has, though that mode was only emulated. The dots, waves and check marks were only looked at.

Three rules are checked as the server runs, and not proved: the limits on a survey's names and landmarks, that only an editor sets someone else's name, and that answers saved by another release fit their surveys.

## Finding your way in the code
NOTES.md has the rules that must always hold, and the smaller ones that this page leaves out.
- share/ has the rules as plain functions, which both sides use. Start with patch, tally, meanings, groups, comparison and naming.
- src/ is the server. state.stet has the saved data and its rules, access.stet says who may see what, and privacy.stet proves what stays hidden. Most of the page's tests are here too, since they run the server.
- site/ is the page, which starts in site/src/app.stet. All of a square's look is in square_look.stet and its style sheet.
- The tests' helpers are in src/helpers/, or in share/helpers.tests if they need no server.
- test/ has scripts that run the built server. They share the Python files there that aren't executable, such as town.py and chromium.py.

After you change a saved type, run `stet accept`. If you add a query, it isn't proved to keep a secret until you add it to src/privacy.stet, though the tests in src/access.tests find it by themselves.

The page uses Stet's look, icons, dialogs, menus, tabs, toasts, tooltips, data table and undo. It leaves out extra/zoomable, since the whole map fits a phone and a drag on it ticks squares. It also leaves out the data table's grid, which edits records and not a map.

## Putting it online
Stet's pages are experimental, and `stet doc KNOWN.pages` lists their known bugs.

For a hosting service, run `stet release --verify --target x86_64-linux-gnu` and then `stet deploy docker`, which adds a Dockerfile and out/backup. Ship everything in out/, and give it these settings. `stet doc DEPLOY BACKUPS` has the rest.
- HOST=0.0.0.0 serves other machines, and PORT is 8080 by default. HOSTS lists the names that people call it by, separated by commas, such as notes.example.com or a router's nas.lan or nas.fritz.box. The server refuses any other, apart from an address or a local name such as localhost.
- STET_BEHIND_PROXY=https says that a proxy in front of it handles TLS. With no proxy, as on a local network, set it to `none`. Passwords and cookies then travel unencrypted.
- DATA is the folder that it saves in, which has to be on a disk that lasts. After the first start, set DATA_THERE=1, so that it won't start empty if that disk is missing. Back it up with `out/backup --from FOLDER --to NEW_FOLDER`, and never with cp.
- ADMIN_EMAIL and ADMIN_PASSWORD add an admin. Use an address that's yours, since its mail can reset the password. If no admin can sign in, a new address adds another.
- SMTP is the mail relay's HOST:PORT, and SMTP_LOGIN is user:password@HOST if it needs a login. MAIL_FROM is the sender's address, and SITE_URL is where a mail's links lead.
