# Notes

## Open questions about the spec
None.

## Rules that must always hold
1. A correct step is never marked wrong, whichever of the course's splits I chose.
2. A step never passes unless it keeps all the earlier keys and adds exactly the stated one.
3. A step never passes if its keys are out of order, a box is too full or too empty, its leaves are at different depths, or it splits in a way that the course doesn't allow.
4. An unclear line is reported as a drawing problem. It's never guessed at, and never counted as a mistake in the algorithm.
5. The tree that I'm offered for my first faulty step is right: if I copy it in, the step passes, unless its key was already there.
6. A readable step that lacks a key of the last readable drawing before it, or a key stated since, is always a mistake.
7. If all my steps are right, making some of my drawings unreadable never earns me a mistake.
8. A student's file that's refused never keeps the others from being graded.
9. With an assignment, my file exits with 0 exactly when it's readable, starts from the assigned tree and inserts just the assigned keys, in order, each correctly, whichever allowed splits I chose.
10. Every assigned key is counted exactly once, so the counts other than extra add up to the number assigned.
11. A remark in plain words, such as my name, changes nothing in my report but its line numbers.
12. No name in the gradebook has `=`, `+`, `-` or `@` as its first character, apart from the lone `-` for standard input.
13. A line whose last word is `insert`, with a number after it, is never silently skipped outside a comment. It's a heading or a drawing problem.
14. My gradebook row shows a correct start, every assigned key correct and 0 under `extra_not_correct` only if every drawing in my file is correct.

## Other rules
- A course has four settings: the most and the fewest keys in a box, when a box splits, and which key moves up. They come from the command line, so a student's file can't change them.
- B+ trees aren't accepted. Each key appears once, and a split moves its key up without leaving a copy.
- A step that inserts a key that the drawing just before it already has is a mistake, and the tree that's offered is the unchanged one.
- Each step is judged from the student's own previous drawing. So a step that puts back a lost or mistyped key is a mistake too, and one that goes on without it is correct.
- A wrong key or split that's carried on isn't counted again. A fault in the tree itself, such as an overfull box, is a mistake in every drawing that has it.
- After a drawing that's unreadable or isn't a B-tree, a step's splits can't be checked. If nothing else is wrong, it's "partly checked". The one exception is a first step after an unreadable start, which is "correct" if it would be from the assigned tree.
- After an unreadable or missing drawing, or under a heading with no key, each missing key but the step's own gets one note that it "should be in the tree by now". These come last, in rising order.
- A step with an unclear drawing counts as faulty, so it can get the correct next tree. The first mistake in the algorithm then gets one too.
- A correct next tree needs a readable B-tree before it and a stated key. If the first faulty step lacks those, the next faulty step that has them gets it.
- The correct next tree follows the student's allowed splits, going by how high each key is drawn. So it may not keep one if the drawing's depth is wrong.
- A box with the wrong number of lines down is a mistake. The right number, with two from one gap, is a drawing problem.
- Two pieces of a line only join if each is the nearest thing to the other.
- Two lines are taken to cross if underscores run through a stroke, or if they close in and then part within a column of each other's next piece, as `\ /` does over `/ \`. Lines that run side by side aren't.
- Underscores may leave a frame from any of its three rows. They start in the gap at that end.
- Passing keys to a neighbor in place of a split is a mistake.
- A drawing is read in three stages: boxes, lines, and then how they connect. Only the first stage that has problems is reported.
- Depth goes by lines, not by rows on the page. The root is at depth 0, and leaves are compared with the leftmost one.
- A line with the word `insert` is a heading, as in `Step 2: Insert 30`. The first drawing may have the heading `start`.
- But if the text before `insert` begins like a line or a frame, or has brackets with no letter in them, the line is a row of a drawing, and its words are a drawing problem. So is one with a piece of a line after its last letter, as `insert -> / \` does, or that has any part of a drawing after an `insert` that touches a parenthesis, as `(insert 30) [10 30]` does. `insert 30 [10 30]` is a heading with no key.
- Any white space may come before a remark, even a tab. A `start` that comes after a row or a step isn't a heading, so it's a remark.
- Brackets with a letter between them, as in `Question 4 [5 pts]`, aren't a box, so they never make a row of a remark. Nor is a line above the heading `start` ever taken for a labeled row, though `Start: 10 20` is an unreadable start there too, if nothing is drawn under the heading.
- `Nothing splits on this insert.` is a remark, and `I insert it here.` is a heading with no key.
- Where README.md tells a remark from other lines by a digit, it may be of any script, so `tree.insert(２０)` is a drawing problem.
- The drawing under a mistyped heading that's skipped joins the start or the step before. Two trees there are a drawing problem, but a lone one is graded in that place.
- In a heading, colons and parentheses count as spaces. One full stop after the key is ignored, even in `insert(30).`, but `insert 3.5` has no key.
- A `#` between the word `step`, in any case, and a digit doesn't begin a comment, unless the line's comment has already begun. Any white space may come before that `#`, and none after it. `footstep` and `1step` aren't that word.
- A heading without exactly one key, a step with no drawing and a file with no steps count as drawing problems.
- Keys fit in 64 bits, and a comma or an underscore always separates two keys.
- Files are read as UTF-8, with LF or CR LF line endings. A byte that isn't UTF-8 is only a drawing problem, unless it's zero. A file that's too large is refused for that, whatever is in it.
- A drawing of more than 64 levels, which can't be a B-tree, is a drawing problem.
- An early split needs boxes of at least 3 keys. With `--split either`, the minimum is that of an early split, so `-k 4` lets a box have one key, and `-k 4 --min-keys 2` and `-k 2` are refused.
- An option is wrong the second time even with the same value, and so is a flag. `--help` is answered as soon as it's met, whatever follows it.
- With several files, the exit code is the first of 2, 1, 3, 4 and 0 that applies to any. A file with no steps gets 3 with an assignment too, and an extra step's drawing counts like any other.
- An assignment with several faults is refused for the first in the file. The line that's given is the heading's, that of a drawing's first problem, or the first of a start that isn't a B-tree. `--assignment -` is a wrong option.
- A `start` heading with nothing under it leaves the starting tree out, so the assigned one stands in for it, as the last readable drawing too. `[]` is a drawing of the empty tree.
- The assigned tree doesn't stand in for an unreadable start. It can make the first step correct, but its keys aren't due, and no tree is offered from it.
- Steps are matched to assigned keys by their headings alone, which changes no step's verdict, notes, number or offered tree.
- The gradebook has its header even if every student's file is refused, and nothing is printed if the assignment is.
