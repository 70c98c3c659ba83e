# Notes

## Open questions
None.

## Rules that must always hold
Anyone who has an account can make a puzzle, and is its *compiler*. Its *testers* are the people whom that compiler has let in. Staff and admins look after accounts, and get no more of a puzzle than anyone else.

**Who sees what**
- A tester sees nobody else's results until their own report is final.
- Until then they don't see the answers or the crossings either, aren't told whether an answer is right, and can't tell whether a report is set aside.
- Nobody else sees a report that isn't final, or its marks, not even the compiler.
- Someone who hasn't been let in sees only a puzzle's title, its compiler's name and whether testing is open, and needs its invitation link for that. A puzzle from before ids were hashed still has its date in that link.
- "Last round" is shown only to someone who may see the results of both the copy and its original. A copy tells nobody else how its original went, and never gives out the original's link.
- The server's log has no invitation link, no mailed link's code, and nothing that's in a puzzle or a report.

**Who does what**
- Only its compiler changes a puzzle, or lets a tester in.
- People ask to test for themselves, and only its compiler removes someone else.
- Nobody tests their own puzzle.
- Testing starts only on the words, clues and crossings that the compiler was asked about.
- Once testing has started, the words and crossings never change.
- Only its tester writes a report, marks its answers or makes it final, and only while testing is open.
- A final report has exactly the answers, order and marks that its tester agreed to, whatever the connection did.
- A final report, with its marks, is never changed, reopened or removed.
- Only its compiler sets a report aside or counts it again, and only a final one. That never changes the report.
- A puzzle that has testers isn't deleted, nor one that someone is waiting to test.
- Deleting a puzzle never takes words, clues or crossings that its compiler wasn't asked about.
- Nobody starts or copies a puzzle while they have 100 from the last 24 hours.

**What counts**
- A crossing counts as help only if that tester solved the crossing word earlier.
- Words that a tester never solved give help to nothing.
- A mark never changes who solved a word or the letters that they had, and never adds help.
- "By order alone" is exactly the results without marks or filled-in words, whatever anyone marked.
- Each crossing gives one letter, and a report has each word at most once.
- No word crosses itself, crosses a word that it shares no letter with, or has more crossings than letters.
- The results are exactly those of the final reports that aren't set aside, and name every one that is.
- A color under "Last round" is the one that the original's own results give that word, counted the same way.
- The original's reports change nothing else in a copy's results, and a copy changes nothing in the original's.

## Other rules
- A word is a dead end if fewer than half of the testers solved it. Otherwise it's an opener if it was one for at least half of those who solved it, and if not, it needed help. So a tie goes to the kinder color. It's an opener for a tester who had no crossing letters, or whose "Knew it" counts.
- A tester can mark any answer "Knew it" or "Letters only", or neither, whenever they can edit it. An answer starts unmarked. Its mark stays through a move or a correction, and goes when it's taken out.
- A mark counts only on an answer that's right or accepted. "Knew it" makes the word an opener for that tester. Their letters still show, and count in the average, but add to no arrow and no "Letters given". The word still helps later ones.
- "Letters only" leaves the word solved with help. If the tester had no letters, it's an opener and that mark counts for nothing, whereas "Knew it" still counts. A word's panel gives every mark, and "With no letters" counts just the solvers who had none.
- A blank word *filled itself in* if right or accepted crossing answers gave every one of its letters. In any report, however old, it counts as if it had been reported last and marked "Letters only". A replay shows it with the last of those crossings, with no step or number of its own. A word with a wrong answer never fills itself in.
- If "Letters only" counts for at least half of a word's solvers, and for one or more, the word has a sign in the network for all testers, whatever its color. "Clues to rewrite" lists all such words, with the most such testers first and ties in the puzzle's order, and isn't shown if there are none.
- The results open "As testers said". Anyone who sees them can switch their own page and download to "By order alone", which has no marks, filled-in words, signs, "Clues to rewrite" or columns for marks. The switch keeps the chosen tester, step and word, and isn't saved.
- Testers see only clues and lengths until they finish, and type what they wrote on paper. A wrong answer counts as never solved.
- Every word runs straight across or down, so three words can't all cross each other. The app doesn't check that crossings listed by hand could be printed.
- A new crossing or answer is refused if two words would have to cross a third in the same square. So is a crossing of two words that their other crossings make parallel. Crossings that were saved earlier stay until the compiler removes them.
- Answers are compared square by square. Vowel marks, spaces and stretching are ignored, and these count as one letter: ا أ إ آ ٱ, then ي ى ئ ی, then و ؤ, then ه ة, and ك ک.
- The searches for a clue or a word take those same forms as one letter, and ignore case, accents and extra spaces too. "Find a clue" looks for what's typed as a phrase, and the tables look for each word of it.
- An answer has 2 to 20 Arabic letters, and a puzzle has up to 250 words. A tester's answer has to fill its squares exactly.
- Testing can start once two words cross, every word has a clue, and no two words of the same length have the same clue. Clues that differ only in case, spacing or invisible characters are the same, and a clue, title or name that has nothing to see is blank.
- "Start testing" asks about the draft as the page had it when that was pressed. If it differs by the time of the answer, it stays a draft and the compiler is told why. A new title is no difference, and nor is a change that was undone, but a word that was removed and added again is a new word.
- "Delete" asks about the puzzle in the same way, and keeps it if it differs. It's also kept if testing has started, closed or reopened since the press.
- A typed grid only fills a draft that has no words. Its words run right to left and downward. A # or a spreadsheet's empty cell is a square with no letter, and spaces and empty lines are skipped.
- The compiler can count any wrong answer in a final report as right, and can undo that. It's meant for a tester who had the grid's word on paper, and the page says so. It then counts for every tester who wrote it, and as help to the crossing words. It stays accepted whoever's report is set aside.
- Every final report counts, even a blank one, until the compiler sets it aside. They can do that, and undo it, whether testing is open or closed.
- A report that's set aside is in no color, count, average, arrow, shortlist, table, download, word's panel or replay. The results page names its tester and still shows their note. If every final report is set aside, it says so and draws no network.
- Such a report is still final. Its tester sees it and the results, and can't be removed or report again, and the compiler's list of puzzles counts it among those handed in.
- A word that a tester never solved shows the letters that they had by the end. Those aren't counted as help, or in its average. A replay shows a dead end that was left blank, with its letters, only at the last step. One that has a wrong answer shows from that answer's step, and gains letters as the crossing words are solved.
- A clue is shown right to left in both languages, as in the field where it's typed, whatever it starts with. Its saved text and the download are just what was typed.
- A report's rows run right to left in both languages, with the clues lined up. An answer of up to twelve letters keeps to one line at 390 pixels wide.
- In the list of words, an answer of up to twelve letters keeps to one row at 1280 pixels wide.
- The results table doesn't scroll sideways at 1280 pixels, whatever its answers and clues. They and the headings may wrap, nothing is cut off, and each sort arrow is nearest its own heading.
- On a phone, the four explanations of marks, filled-in words and the sign start folded away, and one tap shows them.
- A press in a shortlist scrolls that word's answer and clue into view, clear of the bar at the top. If they're in view anyway, the page stays still.
- A report can be made final with any number of blanks, but the page first has the tester add or clear any answer that they've only typed. Its tester's name and note are shown to everyone who sees the results.
- "Make it final" asks about the answers, order and marks that showed when it was pressed, saved or not. If the saved ones differ at "Hand it in", the report stays open, and its tester is told to check it and has to press "Make it final" again.
- A tester's note stays on their device until it's handed in or they discard it, through "Not yet", a reload or a sign-out.
- The compiler can close testing and reopen it. Closing it doesn't show the results to a tester who hadn't finished.
- The compiler sees the email address of whoever asks to test, and can remove anyone whose report isn't final, which discards that report.
- Changing language on the page of a reset link or an invitation to an account keeps the link working.
- Someone's list of puzzles has those that they're waiting to test first, and then the newest.
- A copy of a puzzle has its words and crossings, and none of its testers.
- A copy's results table and its download have "Last round" just after "Verdict". It has each word's color for all testers in the puzzle that it was copied from, and never an earlier one. It follows the switch, and keeps up with that puzzle's reports and accepted answers.
- A copy's testers get its table without "Last round" until they've finished the original too.
- A word has its old color if it came with the copy and its answer is now spelled alike, whatever happened to its clue or crossings. Any other says "New", even one that was removed and added again.
- "Last round" sorts as "Verdict" does, with "New" after the colors in both directions. The table's search doesn't look in it.
- There's no such column while the original has no report that counts, or once it's deleted. Nor is there for a copy of a draft, even if that's tested later, or for a copy from before the column was added.
