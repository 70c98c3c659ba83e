# Reviews
Of the numbered bugs below, only 7 is still open. The owner settled 3 by changing NOTES.md, and the rest are fixed.

## 2027-01-08, at ea69178
I found three bugs. None is in the counting, in "Last round" or in who sees what.

**Tried on the built server:** a 189-word grid, with its crossings listed in a random order, and eight testers reporting at once. Its last round matched a separate model, also after a kill. I also tried one answer sent six times at once, a visitor, a stranger and an unfinished tester on each of a puzzle's screens, and looked for secrets in the log.

**Tried on the page:** grids pasted from a spreadsheet, ties and arrows in both views, replays, a 239-word puzzle, long answers in both languages, and formulas in the download. I also tried double clicks, Back, copying twice, closing testing during a hand-in, random steps, and slow, lost and offline requests.

The cases below use the grid قمر, لن#, محل, typed as three rows. Its words are قمر, لن, محل, قلم and منح.

### Bugs

**1. After a dropped connection, a report is made final without the mark or the order that its tester confirmed.**
- *Input:* A tester has reported قمر, قلم, لن. Their connection drops (`tab.set_network(:offline)`). They press "Knew it" on قلم, and then "Make it final". The connection comes back after 70 seconds, with the question still open, and they press "Hand it in".
- *Right:* The report is final with that mark, or it stays open and they're told that the mark wasn't saved. NOTES.md says "A report isn't made final unless its marks are those that the page showed", and a final report can never be mended.
- *Seen:* It's final with no mark, so قلم counts as needing help. The only warning is a toast, "The server can't be reached. Please try again.", which doesn't say what was lost.
- *A move is lost in the same way.* Move قلم to the top in place of marking it, and the report is final as قمر, قلم, لن, so the help between those two words is reversed. That happened after 40 seconds offline, but not after 20. At 390 by 844 pixels the question covers the rows as they change back.

**2. At 1280 pixels, a results table without "Last round" scrolls sideways if it has a long answer.**
- *Input:* In a puzzle that has no last round, add مستشفى الشيخ شخبوط (16 letters), with the clue خطة بعيدة المدى. One tester hands in لن, قلم. Open the results at 1280 by 900.
- *Right:* NOTES.md says that the results table doesn't scroll sideways at that width.
- *Seen:* It scrolls in both languages, and is 1,169 pixels wide in English and 1,180 in Arabic, where 1,136 fit. So it does with الشيخ محمد بن عيسى (15 letters). With the tests' twenty-letter answer, the Arabic table's last column of figures is out of sight, though that puzzle fits when it has "Last round".
- *With the column,* the Arabic table scrolls too, given the answer جبران خليل جبران and a clue that has a blank of 30 underscores.

**3. A replay doesn't fill in a blank word's letters as its crossings are solved.**
- *Input:* Hala hands in قمر, لن, قلم. Replay her report, and watch منح, which crosses the first two.
- *Right:* It has one letter at step 1, and two at step 2. NOTES.md says of a word that a tester never solved, "A replay fills them in as the crossing words are solved."
- *Seen:* It has none at steps 1 and 2, and two at step 3. A wrong answer that's reported first does get them one at a time. README.md's rule for replays allows this, so the owner may prefer to change NOTES.md.

### For the owner to decide
I saw each of these. They may be deliberate, but could hurt someone.
- **A copy gives away its original's answers.** Hala is still solving the original, is let in to its copy, and hands in a blank report there. She then sees every answer and crossing that the two share. She isn't shown the original's results.
- **Someone who has finished only the copy has no "Last round",** though the ticket says that testers would like it. That's the open question in NOTES.md.
- **A changed answer keeps crossings that can't be printed.** In a copy, change محل to لحم. All six crossings stay, though no grid has them, and testing starts with no warning. Help is counted along them.
- **Accepting an answer gives letters that it doesn't have.** A tester hands in قمر, ظظ for لن, and محل. Once ظظ is counted as right, قلم and منح "fill themselves in", are no longer dead ends, and count as "Letters only".
- **مسئول is wrong for مسؤول,** though both spellings are common. It has to be accepted by hand.
- **A spreadsheet cell that holds لا is read as two squares.** If the rows still come out even, the columns shift with no warning. The rows `س, لا, م` and `لا, (empty), ن` give the words سل and لا down.
- **"Not yet" discards a tester's note,** with no warning.
- **On a slow connection, a hand-in just after a move is refused** with "this has changed since you saw it", though the order is the one that was shown.
- **In Arabic, the results table's search doesn't find a verdict.** مفتاح finds nothing, while "opener" finds the openers.

## 2027-01-08, a second review, at 5b49b07
I found four more bugs, and they're numbered on from those above. All are on the page, and none loses saved data or gives away a secret. I used the built server and Chromium, and didn't try bugs 1 to 3 again.

**Accounts:** joining from an invitation link in Arabic, wrong codes, addresses in capitals, mailed links, a session that ends while an answer is typed, and staff inviting or withdrawing someone whom they shouldn't.

**Drafts and reports:** typing runs of words, clues, crossings and answers on a slow connection, dragging, changing language or reloading midway, changes from a second tab, removing a tester who is solving, and grids with odd line ends and invisible marks.

**Results:** a 207-word grid with 29 final reports, whose download matched a separate model in every row. Also a hand-in during a replay, clues in mixed scripts, long names, and screens 320 pixels wide.

**Saved data:** data from the build at 5b486bc gave the same results after an upgrade, and that build refused to start on the newer data. Malformed requests put no invitation link in the log.

### Bugs

**4. Changing language on a mailed link's page breaks the link, and the page says that it has expired.**
- *Input:* Staff invite Hala, or she asks to reset her password. She opens the mailed link in a browser that's set to English, presses العربية, types a password and saves it.
- *Right:* Her password is set, as it is if she doesn't change language. The link is new and unused.
- *Seen:* She's told "This link has been used or has expired", in Arabic, and changing back to English doesn't help. "Get a new link", used straight afterward, mailed nothing. The first link still works if she opens it again from the mail, but the page has told her that it won't.

**5. Choosing a word from far down a shortlist opens its panel off the screen.**
- *Input:* A puzzle has 40 words, and a final report has wrong answers for 25. At 1280 by 900, scroll until the 15th of "Clues that drew a wrong answer" is in the middle of the window, and press it.
- *Right:* That word's panel is in view, since showing it is all that the press is for.
- *Seen:* The list goes, and the panel is wholly above what can be seen, with nothing to say so. The 10th opens with its answer and clue cut off. At 390 by 844, the 25th is wholly out of sight. That list has no limit, and in the 207-word puzzle, pressing the 30th left only the table on the screen.

**6. An Arabic clue that begins with a Latin word is shown in the opposite order from how it was typed.**
- *Input:* In the grid قمر, لن#, محل, give قمر a clue of two words, "Moon" and then بالعربية. Give لن the clue 1975. Start testing, and open a tester's report in Arabic.
- *Right:* "Moon" is on the right, as it is in the field where the compiler typed it. NOTES.md says "A report's rows run right to left in both languages, with the clues lined up."
- *Seen:* "Moon" is on the left, in the list of words and in the tester's list of clues, so it's read last. In the tester's list, that clue and 1975 also sit at the left of their column, while the Arabic ones line up at the right. The results table reverses such a clue too.

**7. The table and its download can round "Average letters" differently.**
- *Input:* In that grid, 3 testers hand in قمر, قلم, and 17 hand in قلم, قمر. The averages are 0.15 for قلم and 0.85 for قمر.
- *Right:* The table and the download have the same figures.
- *Seen:* The table has 0.2 and 0.9, and the download has 0.1 and 0.8.

### For the owner to decide
I saw each of these. They may be deliberate, but could hurt someone.
- **Two testers who have the same name can't be told apart in the results.** "Whose results" lists محمد twice. The Testers tab has their addresses, but nothing says which report is whose, so the compiler could set the wrong one aside. The account page has no way to change a name.
- **Testing starts while a new word is typed and not added.** The question doesn't mention it, and the warning comes only once the draft is locked without it. A tester's hand-in is held back in the same case.
- **A reload can empty a typed answer, so that it no longer holds back the hand-in.** Type an answer, add another, press "Make it final" and "Not yet", and reload. The field is empty, though a notice quotes what it had.
- **"Remove the word" doesn't ask, and can't be undone.** One press takes the word's crossings too. In a copy, it also loses its "Last round" for good.
- **A click outside the word editor discards the clue that was typed,** with no warning.
- **ء isn't the same letter as ئ,** so ماء can't cross رئة, "since they share no letter". That follows NOTES.md, but blocks a compiler whose grid has one square for both.
- **Someone who has asked to test can't take that back,** so the compiler keeps seeing their address.
