# Reviews

## 2027-01-08, of 640429b
Two bugs, both in telling remarks from other lines. Inputs are written as for `printf`, and the option is `-k 2` unless another is given.

### Bugs, worst first
**1. A heading whose `insert` touches punctuation is skipped without a word, so a wrong step passes and a right one is a mistake.**

| Input | What the program did |
|-|-|
| `First,insert 10\n[99]\nThen insert 20\n[20 99]\n` | Calls `[99]` a correct start, prints `1 of 1 step correct`, and exits with 0. With a space after the comma, step 1 is a mistake. |
| `Step 1.Insert 20\n[10 20]\n`, against the assignment `[10]\ninsert 20\n` | Calls the right tree a mistake in the start, counts 20 as missing, and exits with 1. So do `Step 1—insert 20`, `Step 1：insert 20`, `tree.insert(20)` and `Insert-20`. |

The right answer is a drawing problem on that line and exit code 3, as all of these got before remarks (fa77a86), or else to read the line as a heading. The ticket says that "every line with the word `insert`" stays as it was, and README.md that no such line is a remark. NOTES.md does limit that word to one between spaces, colons and parentheses, but the result breaks its rules 1 and 2. The report doesn't print the line, so nobody can see why.

**2. A remark that has no box with a new key in it can still cost a right step.** Put one of these after `[10]\ninsert 20\n[10 20]\n`:
- `Step 1 was easy :]`
- `Keys in (0, 20] fit here.`
- `Date [2027-01-08]`

Or grade `[05]\ninsert 10\n[05 10]\nThe box [5 10] has room.\n`.

The right answer is `1 of 1 step correct` and exit code 0, by the ticket and rule 11. README.md's exception needs "a box with a key that the rest of the drawing lacks". The first two have no box, the date isn't a key, and the last drawing has both 5 and 10. The program printed `0 of 1 step correct, 1 with a drawing problem`, and exited with 3.

### For the owner to decide
These follow from the ticket, README.md, NOTES.md or the shell's customs, but each could hurt a user.

1. **A student's file name can change the whole class's grading.** With `--assignment ../set --csv *.txt`, a file named `--assignment=ann.txt` is taken for an option, and silently replaces the teacher's. Then ann.txt, which has only `insert 5\n[5]\n`, got full marks and exit code 0. With `*`, a file named `--promote=any` made a forbidden split pass. Writing `--` before the names prevents it, but neither README.md nor `--help` says so.
2. **A sentence with the word `insert` is a step.** In `[10]\ninsert 20\nIt only splits when we insert 30.\n[10 20]\n`, step 1 has no drawing, and the right tree is a mistake for lacking 30. The title `Homework 3: B-tree insert` is a faulty step too. The ticket asks for this, but it's the word that students' explanations are likeliest to use.
3. **A remark that quotes a key that isn't drawn is a drawing problem** (the first open question). That can hide a mistake: `[10]\ninsert 20\n[10]\nThe box is now [10 20].` exits with 3, and doesn't say that 20 is missing. `See the textbook [1].` and `Next, [10 20 30] will split.` each cost a right step. At the top, `Ann Lee [20271234]` and `Keys: [30, 40]` spoil the start.
4. **A labeled start that isn't a clean box vanishes.** `Start: |10|\ninsert 20\n[10 20]\n` is graded from the empty tree, so the right step is a mistake. So it is with `Start: 10`, or `Start: [1O]` with a letter O. Without its label, `[1O]` is a drawing problem and earns no mistake, as rule 7 asks.
5. **A mistyped first heading does more harm than the second open question says.** If the start is left out, the tree under `Inserting 20` or `Question #1: insert 20` becomes the start, with the results of bug 1.
6. **After an unreadable drawing, steps with the wrong keys can count as correct.** Against `[10]\ninsert 20\ninsert 30\n`, the file `?\ninsert 20\n[20]\ninsert 30\n[20 30]\n` drops 10 and avoids the split. It gets one correct, one partly checked and no mistake, with exit code 3.
7. **The gradebook only guards a name's first character.** `a;=1+1;.txt` and ` =1.txt` are printed bare. A spreadsheet that splits at semicolons or trims spaces might run them. None was at hand to try.

### Tried, with nothing wrong
- About 12,000 random steps against a separate model, with `-k` from 2 to 7, all the other settings, negative and 64-bit keys, and a plain remark on a random line. Every verdict agreed, and every offered tree passed when it was copied in.
- About 10,000 right drawings with one stroke redrawn at random, up to two columns away. None became a mistake.
- 1,500 random gradebook rows against a brute-force matching, with repeated, keyless, wrong and unreadable steps.
- 8,000 files of random scraps, with no crash, and 20 repetitive files at the size limit, each under 1 s and 400 MB.
- A byte order mark, CR LF, names in other alphabets, files cut short, homework pasted twice, a report piped back in, and the largest `-k`.
- Links, a folder and a broken link among good files, `-` twice, and file names with quotes, line breaks or bytes that aren't UTF-8.
