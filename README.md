# Where Solvers Broke Through

Test solvers report the order in which they filled an Arabic arrowword, and its compiler sees which clues open the puzzle and which depend on crossings. The page is in Arabic and English.

1. **The compiler** lists a draft's answers, clues and crossings, or types the filled grid and has the answers and crossings found. They start testing, send a link, and let in the people who ask.
2. **Each tester** solves it on paper, types their answers beside the clues in the order that they got them, and makes the report final. They can mark any answer "Knew it" or "Letters only".
3. **The results** are a network of openers, words that needed help and dead ends, for all the testers or replayed for one. Each word shows how many letters each tester had, and where those came from. The results go by what testers said, count the blanks that filled themselves in, and list the clues to rewrite. Anyone who sees them can switch to the order alone. The compiler can set a report aside, such as a blank one, and the results then say whose it is.
4. **The next round** starts with a copy of the puzzle, in which the compiler rewrites the worst clues. Its results table has each word's color from the last round, for the compiler and for the testers who have finished both.

To run it, you need Stet, and Node 22.15 or later.

    stet run --watch    # serves it at http://127.0.0.1:8081, and prints the codes that it would mail
    stet prove
    stet test --scripts # the scripts need Python 3 and Chromium

/example shows made-up results, and needs no account. NOTES.md has the rules.

## What's proved
The proofs take the word of Stet's store and sign-in, and say nothing of a call that panics. They also take share/arabic.stet as it is, so counting a word's squares and comparing two spellings are only tested.

They cover what the server saves and sends, and how the results are worked out, but not the screens. So it's only tested that the page sends what you saw and agreed to, and that the network, the panel, the table and the download show the right results for the switch.

**Grids**
- Every edit of a draft saves a grid in which no word crosses itself, crosses a word that it shares no letter with, or has more crossings than letters. That check passes every such grid of up to 250 words, unless something is listed twice. That an edit makes the change that was asked for, and that a copy has the same grid, are only tested.
- Starting testing only succeeds if the saved words, clues and crossings are those that the page sent, and changes nothing otherwise. That an unchanged draft is let through, and that no other call starts testing, are only tested.
- Deleting a puzzle only succeeds if its words, clues and crossings are those that the page sent, and changes nothing otherwise. It takes no other puzzle's words. That an unchanged puzzle is deleted, and that the page sends what it had at "Delete", are only tested.
- The proofs about answers, help and letters are for a grid that has passed that check. It isn't run again when a saved grid is read.

**Reports**
- While testing is open, a tester who is solving can add any answer that fits a word they haven't reported, and it goes last, unmarked. Correcting, moving or removing an answer keeps the others in order, and making a report final changes none. That a correction, a move, a removal or a hand-in is never wrongly refused is only tested. That a report has each word once is checked whenever one changes.
- That tester can also set or clear either mark on any answer in their report, right or wrong, and that changes none of the others. A mark stays through a correction or a move.
- A report is only made final with the answers, order and marks that the page sent. That it sends the ones that showed at "Make it final", whatever the connection does, is only tested.
- Setting a report aside, or counting it again, succeeds exactly when the puzzle's compiler asks and that report is final. It marks or unmarks that one report, and changes nothing else, so no report or accepted answer.

**Results**
- They count each final report that isn't set aside once, and no others. They name each one that is, with its note, and no others.
- Each tester's results come from their own saved report and marks, and from that puzzle's grid and accepted answers, and cover every word.
- An answer is right exactly when it's spelled like the grid's, or like one that's accepted for that word. Accepting one is only tested.
- By order alone, a tester fares the same with each word however their report is marked. A crossing then counts as help exactly when the tester got both words right, and the crossing word earlier. A word that they never solved gives a letter to nothing, and two words never help each other.
- A word that was never solved has a letter from each crossing word that was, and from no other. Nobody has more letters than a word has squares.
- As testers said, just two things change how they fared. A right answer that's marked "Knew it" is an opener, and takes help from nothing. A blank that had as many letters as squares needed help, and counts as "Letters only". So a mark never changes who solved a word or the letters that they had, and never adds help.
- A word's tally counts each tester once, and its color follows NOTES.md from how they fared with that word. It's never an opener unless it was one for some tester. Its counts of help given, of wrong answers, of solvers with no letters and of each mark are right too. Its average of letters, which also fills its squares in the network, is only tested.
- The sign and "Clues to rewrite" have just the words that NOTES.md says, and the list has the most testers first. The order of its ties is only tested.
- Each crossing has one line, which is an arrow only if it helped someone, points the way that it helped more testers, and has two heads on a tie.
- A replay gives that tester's colors, help and letters to just the words that it has reached, counts only the letters that came from those words, and has no signs. A word that filled itself in is reached with the last of its crossings. Any other blank is reached at the last step, and shows no letters until then.

**The last round**
- A new copy remembers the puzzle that it was copied from, unless that's a draft. That later changes leave this alone is only tested.
- Someone who may see a copy's results is sent its last round exactly when they may see the original's results too, and a report counts there.
- A word's last round is the color that the original's own results now give it, as testers said and by order alone. It has one exactly when its match in the original is spelled alike. That a word which came with the copy is matched to itself, and an added one to nothing, is only tested.

**Who sees what**
- The results can be read by the compiler and by the testers who have finished, and by nobody else.
- No reply or refusal gives away a clue, an answer, a crossing, an accepted answer, a report or its being set aside, to someone from whom NOTES.md hides it. src/privacy.stet proves that for each call about puzzles, from a list that's kept by hand. It leaves out the account routes, timing, the signal that tells a page to refresh, a puzzle's own details, and who is testing or has finished.
- That takes each puzzle by itself. Someone who finishes a copy sees the answers and crossings that it shares with its original, even while they're still solving the original.
- Editing a report, or asking to test, never copies such a secret to where the person who did it could see it. That it doesn't reach anyone else, and that no other change copies one, are only tested.
- Only four functions can look inside a saved grid or report, and each refuses anyone but the compiler or a tester who has been let in.

**Who does what**
- No call to the server can break a rule under "Who does what" in NOTES.md. Those are checked on every save too. The exceptions are the rules about what someone agreed to, in starting testing, deleting a puzzle or making a report final. Of those, just the parts under "Grids" and "Reports" are proved. Counting someone's puzzles from the last day is only tested, and that only staff set someone else's name is only checked on every save.

## What's only tested
Everything else, including the screens, the searches, reading a typed grid, telling clues apart, and laying out the network.

That also goes for refusing a crossing that needs a square that's taken, or that joins two parallel words. Generated real grids are never refused. But nothing lays a grid out, so crossings that pass may still be impossible to print.

Ten tests run a puzzle twice, with a different secret each time, and compare all that outsiders are sent. The secrets are an unfinished report, a mark in one, a final report, an answer, a crossing, an accepted answer, a report's being set aside, a clue, who has asked to test, and a report on a copy's original. The outsiders always include a waiting tester and the admin. Other tests cover lost replies, outages, screens that are behind, layout in Chromium, races, crashes, what reaches the log, and a puzzle of the largest size.

## Finding your way
- share/ has the puzzle's logic. Start with solving.stet.
- src/ is the server. state.stet has the saved data, rules.stet says how it may change, and access.stet says who may see what.
- site/ is the page. Each file has a table of its English text, and site/catalogs/ar.json has the Arabic, which no native speaker has reviewed yet. Mail is only in English.

The page uses Stet's data table, sortable list, zoomable frame, MultiSelect, tabs, menus, dialogs, toasts and form drafts. It leaves out panes, since the network and its panel have to stack on a phone, and tooltips, since a word's details have to open by touch. A tester finds a clue in a filtered list and not a combobox, so that the clues that are left stay in view. Stet has no part that draws a network.

## Accounts
Anyone can join, with a code that's mailed to their address, unless share/joining.stet says otherwise. Admins give roles, and can demote or disable each other. Staff can invite members and disable them.

## Putting it online
Stet's pages are experimental, and `stet doc KNOWN.pages` lists their known bugs.

For a hosting service, run `stet release --verify --target x86_64-linux-gnu` and then `stet deploy docker`, which adds a Dockerfile and out/backup. Ship everything in out/, and give it these settings. `stet doc DEPLOY BACKUPS` has the rest.
- HOST=0.0.0.0 serves other machines, and PORT is 8080 by default. HOSTS lists the names that people call it by, separated by commas, such as notes.example.com or a router's nas.lan or nas.fritz.box. The server refuses any other, apart from an address or a local name such as localhost.
- STET_BEHIND_PROXY=https says that a proxy in front of it handles TLS. With no proxy, as on a local network, set it to `none`. Passwords and cookies then travel unencrypted.
- DATA is the folder that it saves in, which has to be on a disk that lasts. After the first start, set DATA_THERE=1, so that it won't start empty if that disk is missing. Back it up with `out/backup --from FOLDER --to NEW_FOLDER`, and never with cp.
- ADMIN_EMAIL and ADMIN_PASSWORD add an admin. Use an address that's yours, since its mail can reset the password. If no admin can sign in, a new address adds another.
- SMTP is the mail relay's HOST:PORT, and SMTP_LOGIN is user:password@HOST if it needs a login. MAIL_FROM is the sender's address, and SITE_URL is where a mail's links lead.
