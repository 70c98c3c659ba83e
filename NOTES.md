# Notes

## Open questions
None.

## Rules that must always hold
Anyone who has an account can make a puzzle, and is its *compiler*. Its *testers* are the people whom that compiler has let in. Staff and admins get no more of a puzzle than anyone else.

**Who sees what**
- Until their own report is final, a tester sees nobody else's results, even if testing closes. They see only clues and lengths, aren't told whether an answer is right, and can't tell whether a report is set aside.
- Nobody else sees a report that isn't final, or its marks, not even the compiler.
- Someone who hasn't been let in sees only a puzzle's title, its compiler's name and whether testing is open, and needs its invitation link for that. A puzzle from before ids were hashed still has its date in that link.
- "Last round" is shown only to someone who may see the results of both the copy and its original. A copy tells nobody else how its original went, and never gives out the original's link.
- The server's log has no invitation link, no mailed link's code, and nothing that's in a puzzle or a report.

**Who does what**
- Only its compiler changes a puzzle, lets a tester in or removes someone else. People ask to test for themselves, and nobody tests their own puzzle.
- Once testing has started, the words and crossings never change.
- Only its tester writes a report, marks its answers or makes it final, and only while testing is open.
- A final report, with its marks, is never changed, reopened or removed. Only its compiler sets one aside or counts it again, and no other report can be set aside.
- A puzzle that has testers isn't deleted, nor one that someone is waiting to test.
- Nobody starts or copies a puzzle while they have 100 from the last 24 hours.
- Only what someone agreed to is acted on, whatever the connection did. That's the words, clues and crossings that the page had at "Start testing" or "Delete", or the answers, order and marks that showed at "Make it final", saved or not.

**What counts**
- A crossing counts as help only if that tester solved the crossing word earlier, and words that they never solved give help to nothing. Each crossing gives one letter, and a report has each word at most once.
- A mark never changes who solved a word or the letters that they had, and never adds help. "By order alone" is exactly the results without marks or filled-in words.
- No word crosses itself, crosses a word that it shares no letter with, or has more crossings than letters.
- The results are exactly those of the final reports that aren't set aside, even blank ones, and name every one that is.
- A color under "Last round" is the one that the original's own results now give that word for all testers, counted the same way. The original's reports change nothing else in a copy's results, and a copy changes nothing in the original's.

## Other rules
**Drafts**
- Answers are compared square by square. Vowel marks, spaces and stretching are ignored, and these count as one letter: ا أ إ آ ٱ, then ي ى ئ ی, then و ؤ, then ه ة, and ك ک.
- A typed grid only fills a draft that has no words. Its words run right to left and downward. A spreadsheet's empty cell is a square with no letter, and spaces and empty lines are skipped.
- A new crossing or answer is refused if two words would have to cross a third in the same square. So is a crossing of two words that their other crossings make parallel, as with three that all cross each other.
- Testing can start once two words cross, every word has a clue, and no two words of the same length have the same clue. Clues that differ only in case, spacing or invisible characters are the same, and a clue, title or name that has nothing to see is blank.
- If what someone agreed to has changed, nothing is done, and they're told why and have to press again. A new title is no change, and nor is one that was undone, but a word that was removed and added again is a new word. "Delete" is also refused if testing has started, closed or reopened since the press.

**Testers and reports**
- The compiler sees the email address of whoever asks to test, and can remove anyone whose report isn't final, which discards that report. They can close testing and reopen it.
- A tester's answer has to fill its squares exactly. A report can be made final with any number of blanks, but the page first has the tester add or clear any answer that they've only typed.
- A tester's name and note are shown to everyone who sees the results. The note stays on their device, for them alone, until it's handed in or they discard it, through "Not yet", a reload or a sign-out.

**Results**
- A wrong answer counts as never solved. The compiler can count one that's in a final report as right, and can undo that. It then counts for every tester who wrote it, whoever's report is set aside.
- A word that a tester never solved shows the letters that they had by the end, which aren't help or part of its average. A replay shows a blank dead end only at the last step. It shows a wrong answer from its own step, and gives it letters as the crossing words are solved.
- An answer has at most one mark, which stays through a move or a correction and goes when it's taken out. A mark counts only on a right or accepted answer, though a word's panel gives every one. "Knew it" makes the word an opener for that tester, whose letters still show and count in the average, but add to no arrow and no "Letters given". The word still helps later ones. "Letters only" leaves the word solved with help, and counts for nothing if they had no letters. "With no letters" counts just the solvers who had none.
- A blank word *filled itself in* if right or accepted crossing answers gave every one of its letters. It counts as if it had been reported last and marked "Letters only". A replay shows it with the last of those crossings, with no step of its own.
- If "Letters only" counts for at least half of a word's solvers, and for one or more, the word has a sign in the network for all testers, whatever its color. "Clues to rewrite" lists those words, with the most such testers first and ties in the puzzle's order, and isn't shown if there are none.
- The results open "As testers said". The switch changes only that person's page and download, keeps the chosen tester, step and word, and isn't saved. "By order alone" has no columns for marks.
- A report can be set aside or counted again whether testing is open or closed. It's still final, so its tester sees it and the results, its note is shown, and the compiler's list counts it as handed in. If every final report is set aside, the results say so and draw no network.

**Copies**
- A copy has the puzzle's words and crossings, and none of its testers.
- Its table and download have "Last round" just after "Verdict", which looks back one copy and no further. There's no such column if the original was a draft when it was copied, has been deleted or has no report that counts, or if the copy is older than the column.
- A word has its old color if it came with the copy and its answer is now spelled alike, and any other says "New". The column sorts as "Verdict" does, with "New" last in both directions, and isn't searched.

**Screens**
- Someone's list of puzzles has those that they're waiting to test first, and then the newest.
- The searches take a letter's forms as answers do, and ignore case, accents and extra spaces. "Find a clue" looks for what's typed as a phrase, and the tables look for each word of it.
- Clues and a report's rows run right to left in both languages, whatever a clue starts with, and the rows' clues line up.
- An answer of up to twelve letters keeps to one line in a report at 390 pixels wide, and in the list of words at 1280.
- The results table doesn't scroll sideways at 1280 pixels, whatever its answers and clues. Nothing in it is cut off, and each sort arrow is nearest its own heading.
- On a phone, the four explanations of marks, filled-in words and the sign start folded away.
- A press in a shortlist scrolls that word's answer and clue into view, clear of the bar at the top, unless they're in view already.
- A reset link or an invitation to an account still works after a change of language.
