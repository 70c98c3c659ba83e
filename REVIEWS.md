# Reviews

## 2027-01-08, at ea69178
I found three bugs. None is in the counting, in "Last round" or in who sees what.

**Tried on the built server:** a 189-word grid, with its crossings listed in a random order, and eight testers reporting at once. Its last round matched a separate model, also after a kill. I also tried one answer sent six times at once, a visitor, a stranger and an unfinished tester on each of a puzzle's screens, and looked for secrets in the log.

**Tried on the page:** grids pasted from a spreadsheet, ties and arrows in both views, replays, a 239-word puzzle, long answers in both languages, and formulas in the download. I also tried double clicks, Back, copying twice, closing testing during a hand-in, random steps, and slow, lost and offline requests.

The cases below use the grid قمر, لن#, محل, typed as three rows. Its words are قمر, لن, محل, قلم and منح.

### Bugs

**1. After a dropped connection, a report is made final without the mark or the order that its tester confirmed.**
- *Input:* A tester has reported قمر, قلم, لن. Their connection drops (`tab.set_network(:offline)`). They press "Knew it" on قلم, and then "Make it final". The connection comes back after 70 seconds, with the question still open, and they press "Hand it in".
- *Right:* The report is final with that mark, or it stays open and they're told that the mark wasn't saved. NOTES.md says "A report isn't made final unless its marks are those that the page showed", and a final report can never be mended.
- *Seen:* It's final with no mark, so قلم counts as needing help. The only warning is a toast, "The server can't be reached. Please try again.", which doesn't say what was lost.
- *A move is lost in the same way.* Move قلم to the top in place of marking it, and the report is final as قمر, قلم, لن, so the help between those two words is reversed. That happened after 40 seconds offline, but not after 20. At 390 by 844 pixels the question covers the rows as they change back.

**2. At 1280 pixels, a results table without "Last round" scrolls sideways if it has a long answer.**
- *Input:* In a puzzle that has no last round, add مستشفى الشيخ شخبوط (16 letters), with the clue خطة بعيدة المدى. One tester hands in لن, قلم. Open the results at 1280 by 900.
- *Right:* NOTES.md says that the results table doesn't scroll sideways at that width.
- *Seen:* It scrolls in both languages, and is 1,169 pixels wide in English and 1,180 in Arabic, where 1,136 fit. So it does with الشيخ محمد بن عيسى (15 letters). With the tests' twenty-letter answer, the Arabic table's last column of figures is out of sight, though that puzzle fits when it has "Last round".
- *With the column,* the Arabic table scrolls too, given the answer جبران خليل جبران and a clue that has a blank of 30 underscores.

**3. A replay doesn't fill in a blank word's letters as its crossings are solved.**
- *Input:* Hala hands in قمر, لن, قلم. Replay her report, and watch منح, which crosses the first two.
- *Right:* It has one letter at step 1, and two at step 2. NOTES.md says of a word that a tester never solved, "A replay fills them in as the crossing words are solved."
- *Seen:* It has none at steps 1 and 2, and two at step 3. A wrong answer that's reported first does get them one at a time. README.md's rule for replays allows this, so the owner may prefer to change NOTES.md.

### For the owner to decide
I saw each of these. They may be deliberate, but could hurt someone.
- **A copy gives away its original's answers.** Hala is still solving the original, is let in to its copy, and hands in a blank report there. She then sees every answer and crossing that the two share. She isn't shown the original's results.
- **Someone who has finished only the copy has no "Last round",** though the ticket says that testers would like it. That's the open question in NOTES.md.
- **A changed answer keeps crossings that can't be printed.** In a copy, change محل to لحم. All six crossings stay, though no grid has them, and testing starts with no warning. Help is counted along them.
- **Accepting an answer gives letters that it doesn't have.** A tester hands in قمر, ظظ for لن, and محل. Once ظظ is counted as right, قلم and منح "fill themselves in", are no longer dead ends, and count as "Letters only".
- **مسئول is wrong for مسؤول,** though both spellings are common. It has to be accepted by hand.
- **A spreadsheet cell that holds لا is read as two squares.** If the rows still come out even, the columns shift with no warning. The rows `س, لا, م` and `لا, (empty), ن` give the words سل and لا down.
- **"Not yet" discards a tester's note,** with no warning.
- **On a slow connection, a hand-in just after a move is refused** with "this has changed since you saw it", though the order is the one that was shown.
- **In Arabic, the results table's search doesn't find a verdict.** مفتاح finds nothing, while "opener" finds the openers.
