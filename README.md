# Where Solvers Broke Through

This web app shows the maker of an Arabic arrowword which clues open the puzzle, and which depend on crossing letters. The page is in Arabic and English.

An *arrowword* is a crossword whose clues are printed inside the grid, and its *compiler* is the person who makes it. The compiler lists a draft's answers, clues and crossings, and lets some *testers* in. Each tester solves it on paper, and reports their answers in the order that they got them. The app works out how many letters they already had for each word, and draws the words as a network in three colors.

- A **dead end** is red. It's a word that fewer than half of the testers solved.
- An **opener** is green. It's any other word that at least half of its solvers got from the clue alone, which means that they had no crossing letters or said that they knew it.
- Every other word **needed help**, and is yellow.

## Try it
You need Stet, and Node 22.15 or later. Start the server from this folder, and leave it running.

    stet run --watch

It serves the app at http://127.0.0.1:8081, and prints the mail that it would have sent. If the page is in Arabic, press "English".

1. **Make the compiler's account.** Press "Create an account". Enter rima@example.com, the name Rima and the password a-long-password, and press "Join". Copy the code that the server prints into "Code", and press "Join" again.
2. **Make the tester's account.** Open the same address in a private window, and join there in the same way as Hala, with hala@example.com.
3. **Type the grid.** As Rima, give a new puzzle the title Sunday, and press "Start a draft". Paste these three rows into the large box, and press "Find the words". A # is a square with no letter. The page then says "5 words, 6 crossings".

   ```
   قمر
   لن#
   محل
   ```

4. **Give each word a clue.** Press the first "No clue yet", type Moon and press "Save". The editor goes on to each word in turn, so give the others Never, Shop, Pen and Gave.
5. **Let Hala in.** Press "Start testing", "Lock it and start" and then "Copy the link". Open that link in Hala's window, and press "Ask to test it". Press "Let in" in Rima's window, and then "Open the puzzle" in Hala's.
6. **Hand in a report.** As Hala, type قمر beside Moon and press Enter. Do the same with قلم for Pen, and then with لن for Never. Press "Make it final", and then "Hand it in".

Hala now sees these colors, and so does Rima under "Results".

| Word | Clue | Color | Why |
|-|-|-|-|
| قمر | Moon | Opener | She got it first, with no letters. |
| قلم | Pen | Needed help | She had a letter from Moon. |
| لن | Never | Needed help | She had a letter from Pen. |
| محل | Shop | Dead end | She never solved it. |
| منح | Gave | Dead end | She never solved it, though she had two of its three letters. |

Press a word to see where its letters came from, or choose Hala in place of "All testers" to replay her report. For a larger puzzle with five made-up testers, open /example, which needs no account.

## What else it does
- A tester can mark any answer "Knew it" or "Letters only". The results go by what testers said, count the blanks that their crossings filled in, and list the clues to rewrite. Anyone who sees them can switch to "By order alone", or download the table.
- The compiler can count a slip in copying as right, and can set a report aside, such as a blank one.
- The compiler can copy the puzzle to rewrite its worst clues and test it again. The copy's table then has each word's color under "Last round".
- Anyone can join, unless share/joining.stet says otherwise. Staff can invite members and disable them. Admins give roles, and can demote or disable each other.

NOTES.md has the exact rules.

## Limits
**Sizes**
- A puzzle has up to 250 words. An answer has 2 to 20 Arabic letters, and a clue has up to 120 characters.
- Twenty wide letters, such as ش, spill out of their box in the network.

**Spelling**
- The spelling مسئول isn't taken for مسؤول, so the compiler has to count it as right by hand.
- The letter ء can't cross ئ, so ماء can't cross رئة.
- In a grid that's pasted from a spreadsheet, a cell with لا is read as two squares. If the rows still come out even, the columns shift with no warning.

**Drafts and reports**
- Nothing lays a grid out, so crossings that are listed by hand, or that are kept when an answer changes, may be impossible to print.
- "Remove the word" doesn't ask, and can't be undone. A click outside the word's editor discards what was typed, and "Start testing" leaves out a word that was typed and not added.
- A reload can empty an answer that a tester has typed and not added.
- Someone who has asked to test can't take that back.

**Results**
- The table and the download can round an average differently. For example, 0.15 is 0.2 in the table and 0.1 in the download.
- Two testers who have the same name look alike in the results.
- A copy gives away the answers and crossings that it shares with its original. Someone who finishes the copy sees them, even while they're still solving the original.
- An answer that's counted as right gives letters to its crossing words, whichever letters it really has.

**Languages**
- No native speaker has reviewed the Arabic, and mail is only in English.
- In Arabic, the table's search doesn't find a color by its Arabic name.
- In English, the notice that a clue changed while you were editing can reverse a clue that mixes two scripts.

## What's proved, and what's only tested
    stet prove
    stet test --scripts  # the scripts need Python 3 and Chromium

The proofs cover what the server saves and sends, and how the results are worked out. They take the word of Stet's store and sign-in, and say nothing of a call that panics. These things are proved.

- **Grids.** No edit saves a grid in which a word crosses itself, crosses a word that it shares no letter with, or has more crossings than letters. The proofs about results are for such a grid, and it isn't checked again when it's read.
- **Reports.** While testing is open, a tester who is still solving can add any new answer that fits, and mark any of their answers. Each edit keeps the other answers in order.
- **Agreeing.** Starting testing, deleting a puzzle and making a report final only succeed on the words or the answers that the page sent.
- **Results.** They count each final report that isn't set aside once, and no others. A crossing is help only if that tester solved the crossing word earlier, and a mark never adds help. The colors, the counts, the arrows, the words under "Clues to rewrite" and each step of a replay follow from those reports. A word's last round is the color that the original's own results give it.
- **Who sees what.** Only the compiler and the testers who have finished can read the results. No reply about a puzzle gives its clues, answers, crossings or reports to someone from whom NOTES.md hides them. That's proved for each puzzle by itself, and for a list of calls that's kept by hand in src/privacy.stet. It leaves out the account routes, timing, the signal to refresh, a puzzle's own details, and who is testing or has finished.
- **Who does what.** No call can break a rule under "Who does what" in NOTES.md, apart from the one about what someone agreed to, whose proved part is above. Counting someone's puzzles from the last day is only tested.

Everything else is only tested, or at most checked as the server runs.

- The screens are only tested, and so are the download, the searches and the network's layout. So no proof says that the page sends what you agreed to, or draws the right results for the switch.
- Counting a word's squares and comparing two spellings are only tested, though the proofs rely on them. So are reading a typed grid, telling clues apart, and refusing crossings that couldn't be printed.
- It's only tested that an edit of a draft makes the change that was asked for, and that a copy has the same grid and matches its words to the original's.
- Accepting an answer and a word's average of letters are only tested. So is the fact that most calls aren't wrongly refused, and that most changes copy no secret to where someone else could see it.

Ten tests run a puzzle twice, with a different secret each time, and compare all that outsiders are sent. Others cover lost replies, outages, screens that are behind, layout in Chromium, races, crashes, what reaches the log, and a puzzle of the largest size.

## Finding your way
- share/ has the puzzle's logic. Start with solving.stet, and then read results.stet.
- src/ is the server. state.stet has the saved data, rules.stet says how it may change, and access.stet says who may see what.
- site/ is the page. Each file has a table of its English text, and site/catalogs/ar.json has the Arabic.
- Each .tests file is named for its subject. The puzzles and steps that they share are in src/helpers/, or in share/sample_grids.tests if they need no server. People join in src/account.tests, and are invited in src/people.tests.

The page uses Stet's data table, sortable list, zoomable frame, MultiSelect, tabs, menus, dialogs, toasts and form drafts. It leaves out panes, since the network and its panel have to stack on a phone, and tooltips, since a word's details have to open by touch. A tester finds a clue in a filtered list and not a combobox, so that the clues that are left stay in view. Stet has no part that draws a network.

## Putting it online
Stet's pages are experimental, and `stet doc KNOWN.pages` lists their known bugs.

For a hosting service, run `stet release --verify --target x86_64-linux-gnu` and then `stet deploy docker`, which adds a Dockerfile and out/backup. Ship everything in out/, and give it these settings. `stet doc DEPLOY BACKUPS` has the rest.
- HOST=0.0.0.0 serves other machines, and PORT is 8080 by default. HOSTS lists the names that people call it by, separated by commas, such as notes.example.com or a router's nas.lan or nas.fritz.box. The server refuses any other, apart from an address or a local name such as localhost.
- STET_BEHIND_PROXY=https says that a proxy in front of it handles TLS. With no proxy, as on a local network, set it to `none`. Passwords and cookies then travel unencrypted.
- DATA is the folder that it saves in, which has to be on a disk that lasts. After the first start, set DATA_THERE=1, so that it won't start empty if that disk is missing. Back it up with `out/backup --from FOLDER --to NEW_FOLDER`, and never with cp.
- ADMIN_EMAIL and ADMIN_PASSWORD add an admin. Use an address that's yours, since its mail can reset the password. If no admin can sign in, a new address adds another.
- SMTP is the mail relay's HOST:PORT, and SMTP_LOGIN is user:password@HOST if it needs a login. MAIL_FROM is the sender's address, and SITE_URL is where a mail's links lead.
