# Reviews

## 2027-01-08, of 640429b
Two bugs, both in telling remarks from other lines. Inputs are written as for `printf`, and the option is `-k 2` unless another is given.

### Bugs, worst first
**1. A heading whose `insert` touches punctuation is skipped without a word, so a wrong step passes and a right one is a mistake.**

| Input | What the program did |
|-|-|
| `First,insert 10\n[99]\nThen insert 20\n[20 99]\n` | Calls `[99]` a correct start, prints `1 of 1 step correct`, and exits with 0. With a space after the comma, step 1 is a mistake. |
| `Step 1.Insert 20\n[10 20]\n`, against the assignment `[10]\ninsert 20\n` | Calls the right tree a mistake in the start, counts 20 as missing, and exits with 1. So do `Step 1—insert 20`, `Step 1：insert 20`, `tree.insert(20)` and `Insert-20`. |

The right answer is a drawing problem on that line and exit code 3, as all of these got before remarks (fa77a86), or else to read the line as a heading. The ticket says that "every line with the word `insert`" stays as it was, and README.md that no such line is a remark. NOTES.md does limit that word to one between spaces, colons and parentheses, but the result breaks its rules 1 and 2. The report doesn't print the line, so nobody can see why.

**2. A remark that has no box with a new key in it can still cost a right step.** Put one of these after `[10]\ninsert 20\n[10 20]\n`:
- `Step 1 was easy :]`
- `Keys in (0, 20] fit here.`
- `Date [2027-01-08]`

Or grade `[05]\ninsert 10\n[05 10]\nThe box [5 10] has room.\n`.

The right answer is `1 of 1 step correct` and exit code 0, by the ticket and rule 11. README.md's exception needs "a box with a key that the rest of the drawing lacks". The first two have no box, the date isn't a key, and the last drawing has both 5 and 10. The program printed `0 of 1 step correct, 1 with a drawing problem`, and exited with 3.

### For the owner to decide
These follow from the ticket, README.md, NOTES.md or the shell's customs, but each could hurt a user.

1. **A student's file name can change the whole class's grading.** With `--assignment ../set --csv *.txt`, a file named `--assignment=ann.txt` is taken for an option, and silently replaces the teacher's. Then ann.txt, which has only `insert 5\n[5]\n`, got full marks and exit code 0. With `*`, a file named `--promote=any` made a forbidden split pass. Writing `--` before the names prevents it, but neither README.md nor `--help` says so.
2. **A sentence with the word `insert` is a step.** In `[10]\ninsert 20\nIt only splits when we insert 30.\n[10 20]\n`, step 1 has no drawing, and the right tree is a mistake for lacking 30. The title `Homework 3: B-tree insert` is a faulty step too. The ticket asks for this, but it's the word that students' explanations are likeliest to use.
3. **A remark that quotes a key that isn't drawn is a drawing problem** (the first open question). That can hide a mistake: `[10]\ninsert 20\n[10]\nThe box is now [10 20].` exits with 3, and doesn't say that 20 is missing. `See the textbook [1].` and `Next, [10 20 30] will split.` each cost a right step. At the top, `Ann Lee [20271234]` and `Keys: [30, 40]` spoil the start.
4. **A labeled start that isn't a clean box vanishes.** `Start: |10|\ninsert 20\n[10 20]\n` is graded from the empty tree, so the right step is a mistake. So it is with `Start: 10`, or `Start: [1O]` with a letter O. Without its label, `[1O]` is a drawing problem and earns no mistake, as rule 7 asks.
5. **A mistyped first heading does more harm than the second open question says.** If the start is left out, the tree under `Inserting 20` or `Question #1: insert 20` becomes the start, with the results of bug 1.
6. **After an unreadable drawing, steps with the wrong keys can count as correct.** Against `[10]\ninsert 20\ninsert 30\n`, the file `?\ninsert 20\n[20]\ninsert 30\n[20 30]\n` drops 10 and avoids the split. It gets one correct, one partly checked and no mistake, with exit code 3.
7. **The gradebook only guards a name's first character.** `a;=1+1;.txt` and ` =1.txt` are printed bare. A spreadsheet that splits at semicolons or trims spaces might run them. None was at hand to try.

### Tried, with nothing wrong
- About 12,000 random steps against a separate model, with `-k` from 2 to 7, all the other settings, negative and 64-bit keys, and a plain remark on a random line. Every verdict agreed, and every offered tree passed when it was copied in.
- About 10,000 right drawings with one stroke redrawn at random, up to two columns away. None became a mistake.
- 1,500 random gradebook rows against a brute-force matching, with repeated, keyless, wrong and unreadable steps.
- 8,000 files of random scraps, with no crash, and 20 repetitive files at the size limit, each under 1 s and 400 MB.
- A byte order mark, CR LF, names in other alphabets, files cut short, homework pasted twice, a report piped back in, and the largest `-k`.
- Links, a folder and a broken link among good files, `-` twice, and file names with quotes, line breaks or bytes that aren't UTF-8.

## 2027-01-08, a second review, of 9d7f6d1
The code is the same as above, so those findings stand, and aren't repeated. There are four more bugs, all on uncommon input. Inputs are again written as for `printf`, with `-k 2` unless other options are given.

### Bugs, worst first
**1. Lines that cross at an `X` are read as if they didn't cross, so a wrong step passes and a right one is a mistake.** After `[10 20]\ninsert 30\n`:

       [20]          [20]
       \ /           \ /
        X             X
    [10] [30]     [30] [10]

The first hangs 30 to the left of 20, but is called correct, with exit code 0. The second shows the right tree, but gets "30 hangs to the left of 20" and exit code 1. Neither report prints the `X`.

Both should be a drawing problem, with exit code 3, as they are with `*` for the `X`. README.md says so of a line that crosses another, and so do SPEC.md and rule 4 of an unclear one. The ticket's words do make `X` a remark, but NOTES.md's first open question keeps a line that "holds part of the drawing".

**2. A row of lines with words on both sides, one of them `insert`, makes a right step a mistake.** After `[10 20]\ninsert 30\n`:

           [20]
      <20  /  \  >20, insert here
        [10]  [30]

The right answer is one step with a drawing problem, and exit code 3, as it is without `<20`, or with `goes` for `insert`. README.md says that "words beside a row never make a right step a mistake", and see rules 1 and 4. The program graded `[20]` alone as step 1, said that 10 is gone and 30 isn't there, made a step 2 of the leaves, and exited with 1. It does the same if the row is `insert -> /  \  split`.

**3. A line that looks blank can make a remark cost a right step.** The input is `[10]\ninsert 20\n[10 20]\nAnn Lee | CS 101\n\xc2\xa0\n`, whose last line is a no-break space, as in text pasted from a web page.

The right answer is `1 of 1 step correct` and exit code 0, by rule 11. README.md's exception for a stroke is only "inside the drawing", and this is below it. The program called the step a drawing problem, and exited with 3. The file passes without the remark, or with a plain space on the last line.

**4. The offered tree can undo a split that the student chose and the course allows.** NOTES.md says that it "keeps whichever of the student's choices of split were allowed". The verdicts are right, and the offered trees would pass.

| Options and input | The right offer | What was offered |
|-|-|-|
| `-k 4 --split early`, with `[10 20 30 40]\ninsert 25\n     [30]\n     /  \\\n  [20]  [40]\n  /  \\\n[10] [25]\n`, where the root's split is allowed and only the second one is wrong | `[30]` over `[10 20 25]` and `[40]` | `[20]` over `[10]` and `[25 30 40]` |
| `-k 3`, with `[20    40    60]\n/    /    /    /\n[10] [30] [50] [70 80 90]\ninsert 99\n     [60]\n     /  \\\n[20 40] [90]\n`, where both splits are allowed and the leaves are left out | `[60]` over `[20 40]` and `[90]`, with their leaves | `[40]` over `[20]` and `[60 80]`, with their leaves |

### For the owner to decide
1. **A student can dodge every split, and still get a clean row in the gradebook.** Against `[10 20]\ninsert 30\n`, the file `insert\n[]\ninsert 30\n[30]\n` throws the tree away in an extra step. Its row is `-,1,1,0,0,0,0,0,1,correct`, with full marks and no mistake, just like that of a student who did the step and one more, both correctly. `--brief` says `1 of 1 assigned step correct, 1 extra`. Only the full report shows the mistake, since a class shares one exit code.
2. **A second exercise in a file is graded as part of the first.** In `[10]\ninsert 20\n[10 20]\nstart\ninsert 5\n[5]\n`, the `start` is skipped without a word, and the last step is a mistake for losing 10 and 20. NOTES.md says that it's a remark, but README.md and the ticket say that the heading `start` isn't one.
3. **A heading that's numbered `#1` is a comment, in the assignment too.** `[10 20]\n#1 insert 30\n#2 insert 40\ninsert 50\n` is accepted as assigning only 50. As homework, `#1 insert 10\n[99]\ninsert 20\n[20 99]\n` exits with 0.
4. **A thousands comma makes a right step a mistake,** as in `[999]\ninsert 1000\n[999 1,000]\n`. The report writes its own counts with such commas.
5. **Some crossings look like two lines side by side,** which is a gap that README.md names. `[10 20]\ninsert 30\n [20]\n \\  \\\n   \\\\\n    \\\\\n    \\  \\\n [30]  [10]\n` is a mistake, though it's right if the lines are taken as straight.
6. **Characters that a student can't see still cost a step.** A line with only an ideographic space or an em space is a drawing problem under a drawing, though it's skipped above one. A right-to-left mark before a name, or `Élodie` saved in Latin-1, spoils the start, and so the first step is only partly checked.

### Tried, with nothing else wrong
- About 10,000 random wrong steps, in trees of up to 150 keys with 1 to 19 digits mixed, under all the settings. The mistakes that were listed, and their lines and columns, agreed with a separate model, and every offered tree passed when it was copied in. The student's splits were always kept after one lost, mistyped or doubled key, or a reversed leaf. They could be lost at a wrong depth, as in bug 4, or with two lost keys and `--split either`.
- Twelve new kinds of file near the size limit, such as a split of 150,000 keys, a root with 38,001 children and 47,000 frames. Each took under 1 s and 100 MB.
- 5,000 files in one run with only 40 open at a time, a full disk, closed standard streams and empty paths.
- Names in the gradebook with tabs, carriage returns, Unicode line breaks and terminal controls. None began a row or a cell with `=`.
- Faulty assignments and their reasons, keys such as `+020`, `-0`, `0x14` and `1_000`, form feeds, and lines that end in a lone CR.
