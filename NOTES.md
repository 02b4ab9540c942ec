# Notes

## Open questions about the spec
None.

## Rules that must always hold
These are about a file as it's read. "Limits" in README.md lists where that isn't what the student meant, as with `1,000`, a second `start`, or `Start: 10 20, insert 30`.

1. A correct step is never marked wrong, whichever of the course's splits I chose.
2. A step never passes unless it keeps all the earlier keys and adds exactly the stated one. Nor does it if its keys are out of order, a box is too full or too empty, its leaves are at different depths, or it splits in a way that the course doesn't allow.
3. A readable step that lacks a key of the last readable drawing before it, or a key stated since, is always a mistake.
4. An unclear line is reported as a drawing problem. It's never guessed at, and never counted as a mistake in the algorithm. If all my steps are right, making some of my drawings unreadable never earns me a mistake.
5. The tree that I'm offered for my first faulty step is right: if I copy it in, the step passes, unless its key was already there.
6. A remark in plain words, such as my name, changes nothing in my report but its line numbers. A number with a bracket, as in `Step 1 was easy :]`, isn't plain words.
7. A line whose last word is `insert`, with a number after it, is never silently skipped outside a comment. It's a heading or a drawing problem.
8. A student's file that's refused never keeps the others from being graded.
9. With an assignment, my file exits with 0 exactly when it's readable, starts from the assigned tree and inserts just the assigned keys, in order, each correctly, whichever allowed splits I chose.
10. Every assigned key is counted exactly once, so the counts other than extra add up to the number assigned.
11. My gradebook row shows a correct start, every assigned key correct and 0 under `extra_not_correct` only if every drawing in my file is correct.
12. No name in the gradebook has `=`, `+`, `-` or `@` as its first character, apart from the lone `-` for standard input.

## Other rules

### Grading
- Each key appears once, and a split moves its key up without leaving a copy, so B+ trees aren't accepted. Passing keys to a neighbor in place of a split is a mistake.
- A step that inserts a key that the drawing just before it already has is a mistake.
- A wrong key or split that's carried on isn't counted again, and a step that puts back a lost or mistyped key is a mistake too. A fault in the tree itself, such as an overfull box, is a mistake in every drawing that has it.
- After an unreadable or missing drawing, or under a heading with no key, each missing key but the step's own gets one note that it "should be in the tree by now". These come last, in rising order.
- Depth goes by lines, not by rows on the page. The root is at depth 0, and leaves are compared with the leftmost one.
- A step with a drawing problem counts as faulty, so it can get the correct next tree. For a readable step, that tree follows the student's allowed splits as far as the heights of the drawn keys show them, so it may not keep one if the depth is wrong.

### Drawings
- A drawing is read in three stages: boxes, lines, and then how they connect. Only the first stage that has problems is reported.
- A box with the wrong number of lines down is a mistake. The right number, with two from one gap, is a drawing problem.
- Two pieces of a line only join if each is the nearest thing to the other.
- Two lines are taken to cross if underscores run through a stroke, or if they close in and then part within a column of each other's next piece, as `\ /` does over `/ \`.
- Underscores may leave a frame from any of its three rows. They start in the gap at that end.

### Headings, remarks and comments
- In a heading, colons and parentheses count as spaces. One full stop after the key is ignored, even in `insert(30).`, but `insert 3.5` has no key. Nor have `insert 30 [10 30]` and `I insert it here.`, while `Nothing splits on this insert.` is a remark.
- A line with the word `insert` is a row of a drawing, whose words are a drawing problem, in three cases. The text before `insert` begins like a line or a frame, or has brackets with no letter in them. Or a piece of a line comes after the last letter, as in `insert -> / \`. Or any part of a drawing comes after an `insert` that touches a parenthesis, as in `(insert 30) [10 30]`.
- Brackets with a letter between them, as in `Question 4 [5 pts]`, aren't a box, so they never make a row of a remark.
- A line above the heading `start` is never taken for a labeled row. `Start: 10 20` is an unreadable start there too, if nothing is drawn under the heading.
- In the rules for a garbled heading, a labeled start and a crossing, a digit may be of any script, so `tree.insert(２０)` is a drawing problem.
- In `Step #1`, the word may be in any case, but `footstep` and `1step` aren't that word. Any white space may come before the `#`, and none after it. It doesn't end a comment that has already begun.

### Options and files
- The course's settings come only from the command line, so a student's file can't change them.
- An early split needs boxes of at least 3 keys. With `--split either`, the minimum is that of an early split, so `-k 4` lets a box have one key, and `-k 4 --min-keys 2` and `-k 2` are refused.
- An option is wrong the second time even with the same value, and so is a flag. `--assignment -` is a wrong option. `--help` is answered as soon as it's met, whatever follows it.
- Files are read as UTF-8, with LF or CR LF line endings. A byte that isn't UTF-8 is at most a drawing problem. A file that's too large is refused for that, whatever is in it.

### Assignments
- An assignment with several faults is refused for the first in the file. The line that's given is the heading's, that of a drawing's first problem, or the first of a start that isn't a B-tree.
- A `start` heading with nothing under it leaves the starting tree out, so the assigned one stands in for it, as the last readable drawing too. `[]` is a drawing of the empty tree. After an unreadable start, the assigned tree's keys aren't due, and no tree is offered from it.
- Steps are matched to assigned keys by their headings alone. That changes no step's verdict, notes, number or offered tree, and an extra step's drawing counts toward the exit code like any other.
- The gradebook has its header even if every student's file is refused, and nothing is printed if the assignment is.
