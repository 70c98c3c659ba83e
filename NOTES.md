# Notes

## Open questions
- **What is a dead end?** The brief doesn't say. Here it's a word that testers didn't solve. It could also mean a solved word that led to no other, so the results count the help that each word gave too.
- **Which color does a word get when testers differ?** It's a dead end if fewer than half of them solved it. Otherwise it's an opener if at least half of those who solved it had no crossing letters, and if not, it needed help.
- **May testers see the answers while they report?** That would spoil the test, so they see only clues and lengths, and type what they wrote on paper. A wrong answer counts as never solved.

## Rules that must always hold
Anyone who has an account can make a puzzle, and is its *compiler*. Its *testers* are the people whom that compiler has let in. Staff and admins look after accounts, and get no more of a puzzle than anyone else.

**Who sees what**
- A tester sees nobody else's results until their own report is final.
- Until then they don't see the answers or the crossings either, and aren't told whether an answer is right.
- Nobody else sees a report that isn't final, not even the compiler.
- Someone who hasn't been let in sees only a puzzle's title, its compiler's name and whether testing is open, and needs its invitation link for that.

**Who does what**
- Only its compiler changes a puzzle, or lets a tester in.
- Nobody tests their own puzzle.
- Once testing has started, the words and crossings never change.
- Only its tester writes a report or makes it final, and only while testing is open.
- A final report is never changed, reopened or removed.
- A puzzle that has testers isn't deleted.

**What counts**
- A crossing counts as help only if that tester solved the crossing word earlier.
- Words that a tester never solved give help to nothing.
- Each crossing gives one letter, and a report has each word at most once.
- No word crosses itself, crosses a word that it shares no letter with, or has more crossings than letters.
- Only final reports count toward the results.
