# Notes

## Open questions
- **What is a dead end?** The brief doesn't say. Here it's a word that testers didn't solve. It could also mean a solved word that led to no other, so the results count the help that each word gave too.
- **Which color does a word get when testers differ?** It's a dead end if fewer than half of them solved it. Otherwise it's an opener if at least half of those who solved it had no crossing letters, and if not, it needed help.
- **May testers see the answers while they report?** That would spoil the test, so they see only clues and lengths, and type what they wrote on paper. A wrong answer counts as never solved.
- **Does every word run straight across or down?** Here it does, so three words can't all cross each other. A puzzle whose words bend or run diagonally would need that test taken out of `Grid.with_crossing`.
- **Should the compiler be able to leave a final report out of the results?** Here they can't. So a tester who hands in a blank one, just to see the answers, counts as failing every word for good, and two of those beside one real report make every word a dead end. Leaving reports out would also let a compiler flatter their puzzle.
- **May the compiler count any wrong answer as right?** Here they may, even one that shares no letter with the grid's. It then counts as help to its crossing words, though the tester had a wrong letter there. The alternative is to allow only slips of a letter or two.
- **Should the app check that the crossings could be printed?** Here it only refuses the cases that are listed below. A ring of words whose shared letters don't line up passes, and a draft that was saved before those checks can start testing as it is. A wrong crossing then counts as help. To be sure, the app would have to lay the grid out, or take only typed grids.
- **Is 100 new puzzles a day the right limit?** It stops one account from filling the server in seconds, but that can still add about 20 MB a day, and nothing limits how often it reads the results. Anyone can make more accounts, unless share/joining.stet says that they need an invitation.

## Rules that must always hold
Anyone who has an account can make a puzzle, and is its *compiler*. Its *testers* are the people whom that compiler has let in. Staff and admins look after accounts, and get no more of a puzzle than anyone else.

**Who sees what**
- A tester sees nobody else's results until their own report is final.
- Until then they don't see the answers or the crossings either, and aren't told whether an answer is right.
- Nobody else sees a report that isn't final, not even the compiler.
- Someone who hasn't been let in sees only a puzzle's title, its compiler's name and whether testing is open, and needs its invitation link for that. A puzzle from before ids were hashed still has its date in that link.
- The server's log has no invitation link, and nothing that's in a puzzle or a report.

**Who does what**
- Only its compiler changes a puzzle, or lets a tester in.
- People ask to test for themselves, and only its compiler removes someone else.
- Nobody tests their own puzzle.
- Once testing has started, the words and crossings never change.
- Only its tester writes a report or makes it final, and only while testing is open.
- A final report is never changed, reopened or removed.
- A puzzle that has testers isn't deleted, nor one that someone is waiting to test.
- Nobody starts or copies a puzzle while they have 100 from the last 24 hours.

**What counts**
- A crossing counts as help only if that tester solved the crossing word earlier.
- Words that a tester never solved give help to nothing.
- Each crossing gives one letter, and a report has each word at most once.
- No word crosses itself, crosses a word that it shares no letter with, or has more crossings than letters.
- Only final reports count toward the results.

## Other rules
- A new crossing or answer is refused if two words would have to cross a third in the same square. So is a crossing of two words that their other crossings make parallel. Crossings that were saved earlier stay until the compiler removes them.
- Answers are compared square by square. Vowel marks, spaces and stretching are ignored, and these count as one letter: ا أ إ آ ٱ, then ي ى ئ ی, then و ؤ, then ه ة, and ك ک.
- An answer has 2 to 20 Arabic letters, and a puzzle has up to 250 words. A tester's answer has to fill its squares exactly.
- Testing can start once two words cross, every word has a clue, and no two words of the same length have the same clue. Clues that differ only in case, spacing or invisible characters are the same, and a clue, title or name that has nothing to see is blank.
- A typed grid only fills a draft that has no words. Its words run right to left and downward. A # or a spreadsheet's empty cell is a square with no letter, and spaces and empty lines are skipped.
- The compiler can count a wrong answer in a final report as right, and can undo that. It then counts for every tester who wrote it.
- A word that a tester never solved shows the letters that they had by the end. Those aren't counted as help, or in its average. A replay fills them in as the crossing words are solved.
- A report can be made final with any number of blanks, but the page first has the tester add or clear any answer that they've only typed. Its tester's name and note are shown to everyone who sees the results.
- The compiler can close testing and reopen it. Closing it doesn't show the results to a tester who hadn't finished.
- The compiler sees the email address of whoever asks to test, and can remove anyone whose report isn't final, which discards that report.
- Someone's list of puzzles has those that they're waiting to test first, and then the newest.
- A copy of a puzzle has its words and crossings, and none of its testers.
