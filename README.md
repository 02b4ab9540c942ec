# treegrade

Grades students' text drawings of B-tree insertions. It traces each line to the gap where it begins, rebuilds the tree, and checks each step against the one before, accepting every split that the course allows. It prints the drawings with their faults marked, and a correct next tree for the first faulty step.

    stet build -o tmp/treegrade
    tmp/treegrade --max-keys 2 examples/homework.txt

Part of that report:

    Step 3, insert 50 (line 14): mistake
      15 |    [20]
      16 |    /  \
      17 | [10]  [30 40 50]
         |       ^^^^^^^^^^
      Mistake at line 17, column 7: this box has 3 keys, but can hold at most 2.

      A correct next tree:
           __[20 40]_
          /     |    \
        [10]  [30]  [50]
      [30 40 50] splits, and 40 moves up.

`^` marks a mistake in the algorithm, and `?` a drawing problem. Name several files to grade a class, with `--brief` for one line each, or none to read standard input. The exit code is 0 if all is correct, 1 for a mistake, 3 for drawing problems alone, and 2 for a wrong option or a file that can't be read.

**Write `--` before students' file names,** as in `treegrade -k 2 --assignment ../set.txt --csv -- *`. Otherwise a name such as `--promote=any` can be taken for an option. Giving an option twice, in any spelling, is a wrong option, and so is naming `-`, which is standard input, twice. Then nothing is graded.

A file is refused if it's larger than 1,000,000 bytes, or has a zero byte in it, as photos, word-processor files and UTF-16 text do. That goes for standard input too. Like a file that can't be read, a refused one gets one line on standard error and no report, the other files are still graded, and the exit code is 2.

## The course's settings

| Option | Meaning |
|-|-|
| `-k N`, `--max-keys N` | The most keys in a box. Required. A B-tree with up to m children has N = m − 1. |
| `--min-keys N` | The fewest keys in a box below the root. By default, the smaller half of an even split. |
| `--split` | `overflow` (the default): a box splits once it has a key too many. `early`: each full box splits on the way down. `either`: each step may use either method. |
| `--promote` | Which key moves up. `middle` (the default): the middle one, or either of two. `lower` or `upper`: that one of two. `any`: any key that leaves both halves their minimum. |

## Writing a file

Draw the starting tree, or nothing for an empty one. Then for each step write `insert KEY` on a line of its own, and draw the tree after it. A heading may also be written like `Step #1: insert 30`, `(insert 30)`, `insert(30)` or `Insert 30.` A `#` begins a comment, unless it's between the word `step` and a digit.

       __[20 40]__
      /     |     \
    [10]  [30]  [50 60]

    insert 70
            +----+
            | 40 |
            +----+
           /      \
       [20]        [60]
       /  \        /  \
    [10]  [30]  [50]  [70]

- **Boxes** are in brackets, or in a frame of `+-|` or box-drawing characters. Keys are whole numbers, separated by spaces, commas or bars. An empty slot is blank or `_`.
- **Lines** are made of `/`, `|` and `\`, and run sideways along `_`. Use spaces, not tabs. Each piece has to be within one column of the next.
- **A line starts in a gap:** under the space between two keys, or at either end of the box. A slanting line may be under a key's edge, if just one gap is next to it.
- A line that starts under a key, breaks off, forks, crosses another or is equally near two boxes is a drawing problem.

A line that begins with a letter, of any alphabet and after any spaces, is a **remark**, as `Name: Ann Lee` and `No split is needed.` are. It's skipped like a comment wherever it stands, and the other lines keep their numbers. These aren't remarks:
- The heading `start`, and any line with the word `insert` between spaces, colons or parentheses.
- Any other line whose last run of letters is `insert`, in any case, with a digit after it, as in `First,insert 10`, `tree.insert(20)` or `Insert-20`. Comments don't count. That's a drawing problem.
- Words on a line that begins with anything else, as in `2. No split` or `[10] no split`.
- A row of a drawing with a label in front, as in `Start: [10 20]`. That's a drawing problem, since the tree would be misread without it, and so is `Homework [3]`. A line is taken for one if it has a box with a key that the rest of the drawing lacks, or a frame's border, or if it's inside the drawing and has a `/`, `|` or `\` that doesn't follow a letter or a digit. So `The box [10 20 30] splits.` is a remark under a tree that has those keys.
- Where no starting tree is otherwise drawn, a line above the first step that begins with `start`, in any case, and has a digit before any further letter, as `Start: 10 20` does. That's an unreadable start. `Start with an empty tree of order 3.` is a remark.
- Between two rows of a drawing that aren't blank, a line with no digit, and no letter but `X` or `x`. Lines may cross there, so each such letter is a drawing problem.

Any other mistyped heading that begins with a letter is a remark, with no warning. **Each of these limits can cause a wrong verdict:**
- `Inserting 20`, `Add 20` and `Question #1: insert 20` aren't headings, and `#1 insert 20` is a comment, even in an assignment.
- `Tree: 10 20` is skipped, and so is a labeled row that only repeats keys.
- A sentence with the word `insert` begins a step, even inside a drawing.

A readable step that follows an unreadable or missing drawing, or whose heading has no key, still has to hold every key of the last readable drawing, and every key stated since. Its splits, and any extra or restated keys, stay unchecked.

## Grading against an assignment

With `--assignment FILE`, each file is also compared with what was set. The assignment is written like homework: a starting tree, or nothing for an empty one, and a heading for each key. Readable drawings under its headings are ignored, so a worked solution serves. A remark in it needs a `#`.

    [10 20]
    insert 30
    insert 40
    insert 50

It's refused wherever homework would be, or if it has an unreadable drawing, a start that isn't a B-tree under the settings, no steps, a heading with no key, or a key that's repeated or in its starting tree. Then one line on standard error says why, nothing is graded, and the exit code is 2.

A student may leave out the starting tree. A different one is a mistake, and the steps are still judged from it. After an unreadable one, the first step is correct if it would be from the assigned tree.

As many steps as possible are matched to the assigned keys, keeping the order of both, and the earliest steps win a tie. A matched key counts under its step's verdict. Any other is *out of order* if a step states it, and the first such step is its own, or else it's *missing*. The remaining steps are *extra*. Without `--brief`, these are listed above the summary:

    Out of order: insert 30, at step 2 (line 6).
    Missing: insert 50.
    Extra: step 3 (line 10).
    ann.txt: 1 of 3 assigned steps correct, 1 out of order, 1 missing, 1 extra

If any extra steps have a verdict other than correct, the summary says how many, as in `2 extra (1 not correct)`. An exit code that would be 0 is 4 if any file has something out of order, missing or extra.

`--csv` needs an assignment, and prints only a gradebook, with a row for each file that's graded. `start` is `correct` (also if it's left out), `mistake` or `drawing problem`. `extra_not_correct` counts the extra steps that have any verdict but correct. A file's name that begins with `=`, `+`, `-` or `@` gets `./` in front, so that a spreadsheet doesn't take it for a formula. Standard input is still `-`.

    file,assigned,correct,mistake,drawing_problem,partly_checked,out_of_order,missing,extra,start,extra_not_correct
    ann.txt,3,1,0,0,0,1,1,1,correct,0

## What's proved, and what's tested

The proofs of grading begin with the headings and trees that were read from a file, and end at the verdicts, the offered trees and the exit code. Telling headings, remarks and drawings apart, reading the drawings and printing the report are only tested. So a step whose heading is taken for a remark is never checked as a step.

The proofs rest on the definitions of a B-tree in src/definition.stet, and of an allowed insertion in src/allowed.stet and `Course.allows`. With an assignment, its tree counts as the drawing of a start that's left out.

Proved, for any trees and settings:
- **Every allowed split is accepted, and no other.** After a B-tree, a readable step with a stated key is correct if the course's insertion can give its tree, and is otherwise a mistake.
- A step is only called correct if it keeps all the keys of the drawing before (or of the assigned tree, after an unreadable start) and adds exactly the stated one, its keys are in order, every box is within the course's limits with one child for each gap, and its leaves are at one depth.
- The starting tree is correct exactly when it's a readable B-tree, and the assigned one if there's an assignment. Any other readable start is a mistake.
- A readable step is always a mistake if it lacks its stated key, a key of the last readable drawing before it, or a key stated since.
- A step is "partly checked" exactly when it states a key, shows a B-tree, and one of these holds:
  - The drawing before it is unreadable or missing, and the step lacks none of the keys that the rule above asks for. (But a first step that follows from the assigned tree is correct.)
  - The drawing before it is readable but isn't a B-tree, and the only change to the keys is that the stated one is added.
- A drawing that's found unreadable gets a drawing problem, and no mistake. Every step that's found in the file gets a verdict.
- Making some drawings of a correct file unreadable never earns a mistake, as long as its headings and its other drawings are read as before.
- Of the faulty steps that have a stated key and follow a readable B-tree, the first is offered a tree, and so is the first that's a mistake. No other step is.
- An offered tree comes from the previous one by the course's insertion, so it's a B-tree with the right keys, and it would pass. If the key was already there, it's the previous tree.
- Once the command line is parsed, its settings are the ones that are used, and are refused only if no split could meet them. With `--split either`, an early split has to be able to.
- An assignment is only accepted if its start is a readable B-tree, and its headings give one or more keys, none repeated or in that tree. If it's refused, there's no report, and the exit code is 2.
- As many steps as possible are matched to the assigned keys, keeping the order of both, and the earliest steps win a tie. Any other key is out of order at the first step that states it, or missing if none does. The steps that are left are extra. That each key and step then goes under the right count is only tested.
- **Every assigned key is counted exactly once:** the counts other than extra add up to the number assigned. Nothing is out of order, missing or extra exactly when the steps state just the assigned keys, in order.
- **A file is only counted as having a correct start, every assigned key correct and 0 under `extra_not_correct` if every drawing that was found in it is correct.** Printing those counts in its row is only tested.
- **No name in the gradebook begins with `=`, `+`, `-` or `@`,** even inside quotes, apart from the lone `-`. A line break in a name is replaced, so that the rest can't begin a row of its own, but that isn't proved.
- A student's file that can't be read, is larger than 1,000,000 bytes or has a zero byte is refused, and isn't graded or reported on. Every other file is graded, whichever were refused, unless the assignment is refused or writing a report fails.
- Standard input is opened at most once in a run, unless it's also named by a path such as /dev/stdin.
- With settings that are accepted, the exit code is 2 if a file is refused or writing the report fails. Otherwise it's 1 if any drawing is a mistake, 0 if every file has a step and all its drawings are correct, and else 3. With an assignment, that 0 is 4 unless every file's steps state just the assigned keys, in order. (A closed pipe stops the program before that, with 141.)

Only tested:
- **Reading the drawings, including which lines count as unclear.** Generated drawings in a student's style, with frames, any separators, uneven spacing and long, bent lines, have to be read as the tree that they show. Smudged ones, and every small scribble in a few places, have to be read or refused just as a separate, slow model says. Straight lines that cross have to be refused, unless they look just like two that run side by side. An `X` between two rows has to be refused just as a `*` is.
- That the definition of an allowed insertion is the one that courses mean. The grader is compared with a second model that lists every allowed tree, on generated runs with capacities of 2 to 6 and any settings.
- Dividing a file at its headings, so that words on one side of a row never make a right step a mistake. Words on both sides can, if one of them is `insert`.
- **That a line whose last word is `insert`, with a number after it, is a heading or a drawing problem.** Such lines are tried with any punctuation, anywhere in generated files.
- **That a remark in plain words changes nothing but line numbers,** and that labels in front of a right step's rows make it a drawing problem, never a mistake. Both are tried on generated files.
- That keys after the label `start` are an unreadable start, however they're punctuated, unless another is drawn.
- Parsing the command line, that no option can be given twice, that each name opens its own file, the exit code for a wrong option, and the line that a refused file gets.
- That a sound assignment is accepted, that one with an unreadable drawing under a heading is refused, and the reason that's given.
- The list above the summary, and the gradebook's text.
- That an offered tree keeps the allowed splits of a faulty drawing, and that it's printed so as to pass when it's copied in.
- Which mistakes are listed for a step, and the report's words, marks and summary, including its sentence about each split.
- That no file crashes the program, and its speed on very large ones.
