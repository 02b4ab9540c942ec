# treegrade

treegrade grades database homework in which students draw a B-tree, in plain text, after each insertion. It traces each line to the gap between keys where it begins, rebuilds the tree, and checks each step against the one before, accepting every split that the course allows. It prints the drawings with their faults marked, and a correct next tree for the first faulty step. For a whole class, it prints a gradebook.

The grading of trees is proved, while the reading of drawings is only tested. [What's proved](#whats-proved) has the details, and [Limits](#limits) lists the ways that a file can be misread.

## Grading one file

Build the program in this folder with `stet build -o tmp/treegrade`. Then give it the most keys that a box may hold, and a student's file.

```console
$ tmp/treegrade --max-keys 2 examples/homework.txt
Start (line 1): correct
  2 | [10]

Step 1, insert 20 (line 4): correct
  5 | [10 20]

Step 2, insert 30 (line 7): mistake
  8 | [10 20 30]
    | ^^^^^^^^^^
  Mistake at line 8, column 1: this box has 3 keys, but can hold at most 2.

  A correct next tree:
       [20]
      /    \
    [10]  [30]
  [10 20 30] splits, and 20 moves up.

examples/homework.txt: 1 of 2 steps correct, 1 with a mistake
```

Each step is judged from the student's own previous drawing, and gets one of four verdicts.

| Verdict | Meaning |
|-|-|
| correct | The course's insertion can give this tree. |
| mistake | The algorithm was done wrong. The report marks the place with `^`. |
| drawing problem | The drawing is unclear or missing, or its heading doesn't give exactly one key. The report marks an unclear place with `?`. |
| partly checked | Nothing was found wrong, but the drawing before isn't a readable B-tree, so the splits can't be checked. |

You can name several files, or none to read standard input. With `--brief`, each file gets only its last line, the summary.

## Grading a class

Write the assignment like homework, with a starting tree, or nothing for an empty one, and a heading for each key. Readable drawings under its headings are ignored, so a worked solution serves. A remark in it needs a `#`. This is examples/assignment.txt:

```
# Homework 3, with at most two keys in a box.
[10 20]
insert 30
insert 40
insert 50
```

`--assignment` compares each file with what was set. `--csv`, which needs an assignment, prints only a gradebook, with a row for each file that's graded.

```console
$ tmp/treegrade -k 2 --assignment examples/assignment.txt --csv -- examples/class/*
file,assigned,correct,mistake,drawing_problem,partly_checked,out_of_order,missing,extra,start,extra_not_correct
examples/class/ann.txt,3,3,0,0,0,0,0,0,correct,0
examples/class/bo.txt,3,2,1,0,0,0,0,0,correct,0
examples/class/cy.txt,3,1,0,0,0,1,1,1,correct,0
```

**Write `--` before students' file names.** Otherwise a name such as `--promote=any` can be taken for an option.

As many steps as possible are matched to the assigned keys, keeping the order of both, and the earliest steps win a tie. A matched key counts under its step's verdict. Any other is *out of order* if a step states it, and the first such step is its own, or else it's *missing*. The remaining steps are *extra*, and `extra_not_correct` counts those that have any verdict but correct.

`start` is `correct`, `mistake` or `drawing problem`. A student may leave out the starting tree, which counts as correct. A different one is a mistake, and the steps are still judged from it. After an unreadable one, the first step is correct if it would be from the assigned tree.

A file's name that begins with `=`, `+`, `-` or `@` gets `./` in front, so that a spreadsheet doesn't take it for a formula. Standard input is `-`.

Without `--csv` or `--brief`, what wasn't matched is listed above the summary. If any extra steps aren't correct, the summary says how many, as in `2 extra (1 not correct)`.

```console
$ tmp/treegrade -k 2 --assignment examples/assignment.txt examples/class/cy.txt | tail -n 4
Out of order: insert 30, at step 2 (line 8).
Missing: insert 50.
Extra: step 3 (line 13).
examples/class/cy.txt: 1 of 3 assigned steps correct, 1 out of order, 1 missing, 1 extra
```

## The course's settings

| Option | Meaning |
|-|-|
| `-k N`, `--max-keys N` | This is the most keys in a box, and is required. A B-tree with up to m children has N = m − 1. |
| `--min-keys N` | This is the fewest keys in a box below the root. By default, it's the smaller half of an even split. |
| `--split` | With `overflow`, the default, a box splits once it has a key too many. With `early`, each full box splits on the way down. With `either`, each step may use either method. |
| `--promote` | With `middle`, the default, the middle key moves up, or either of two. With `lower` or `upper`, it has to be that one of two. With `any`, it may be any key that leaves both halves their minimum. |

## Exit codes and refused files

A run exits with the first of these codes that applies to any of its files.

| Code | Meaning |
|-|-|
| 2 | An option is wrong, a file is refused, or the report can't be written. |
| 1 | There's a mistake. |
| 3 | There's a drawing problem, or a file has no steps. |
| 4 | With an assignment, something is out of order, missing or extra. |
| 0 | All is correct. |

Giving an option twice, in any spelling, is a wrong option, and so is naming `-`, which is standard input, twice. After a wrong option, nothing is graded.

A file is refused if it can't be read, is larger than 1,000,000 bytes, or has a zero byte in it, as photos, word-processor files and UTF-16 text do. That goes for standard input too. It gets one line on standard error and no report, and the other files are still graded.

An assignment is refused wherever homework would be. It's also refused if it has an unreadable drawing, a start that isn't a B-tree under the settings, no steps, a heading with no key, or a key that's repeated or in its starting tree. Then one line on standard error says why, and nothing is graded.

## Writing a file

Draw the starting tree, or nothing for an empty one. It may have the heading `start`. Then for each step write `insert KEY` on a line of its own, and draw the tree after it. A heading may also be written like `Step #1: insert 30`, `(insert 30)`, `insert(30)` or `Insert 30.` A `#` begins a comment, unless it's between the word `step` and a digit.

```
   __[20 40]__
  /     |     \
[10]  [30]  [50 60]

insert 70
        +----+
        | 40 |
        +----+
       /      \
   [20]        [60]
   /  \        /  \
[10]  [30]  [50]  [70]
```

- **Boxes** are in brackets, or in a frame of `+-|` or box-drawing characters. Keys are whole numbers, separated by spaces, commas or bars. An empty slot is blank or `_`.
- **Lines** are made of `/`, `|` and `\`, and run sideways along `_`. Use spaces, not tabs. Each piece has to be within one column of the next.
- **A line starts in a gap,** which is under the space between two keys, or at either end of the box. A slanting line may be under a key's edge, if just one gap is next to it.
- A line that starts under a key, breaks off, forks, crosses another or is equally near two boxes is a drawing problem.

### Remarks

A line that begins with a letter, of any alphabet and after any white space, is a **remark**, as `Name: Ann Lee` and `No split is needed.` are. It's skipped like a comment wherever it stands, and the other lines keep their numbers. Words on a line that begins with anything else, as in `2. No split` or `[10] no split`, are a drawing problem unless they make a heading.

A heading isn't a remark, and nor is any other line with the word `insert` between spaces, colons or parentheses. Four more kinds of line are drawing problems and not remarks, since the work could be misread without them:
- **A garbled heading** has `insert`, in any case, as its last run of letters, with a digit after it. `First,insert 10`, `tree.insert(20)` and `Insert-20` are examples. Comments don't count.
- **A labeled row,** such as `Start: [10 20]`, has a box with a key that the rest of the drawing lacks, or a frame's border. Inside the drawing, it's enough to have a `/`, `|` or `\` that doesn't follow a letter or a digit. So `The box [10 20 30] splits.` is a remark under a tree that has those keys.
- **A labeled start,** such as `Start: 10 20`, is above the first step, begins with `start`, in any case, and has a digit before any further letter. It's an unreadable start, unless a starting tree is otherwise drawn. `Start with an empty tree of order 3.` is a remark.
- **A crossing** is between two rows of a drawing that aren't blank, and has no digit, and no letter but `X` or `x`. Each such letter is marked.

## Limits

**These can cause a wrong verdict, with no warning.**
- A file holds one exercise. A second `start`, after a row or a step, is a remark, so what follows it is graded as part of the first.
- `Start: 10 20, insert 30` is a heading, and its start is lost. So `[30]` passes under it.
- `Tree: 10 20` is skipped as a remark, and so is a row with a label that only repeats keys.
- `Inserting 20`, `Add 20` and `Question #1: insert 20` are remarks, as is any mistyped heading that begins with a letter and fits none of the kinds above. `#1 insert 20` is a comment, even in an assignment. The drawing under such a line joins the start or the step before. Two trees there are a drawing problem, but a lone one is graded in that place.
- A sentence with the word `insert` begins a step, even inside a drawing. So can a row with words on both sides, if one of them is `insert`.
- `1,000` is two keys, since a comma or an underscore in a box always separates keys.
- Lines that cross are read as running side by side, if they look just the same.

**These are drawing problems, even if the work is right.**
- A remark with a number and a bracket can be taken for a labeled row. Under a right drawing, `Step 1 was easy :]`, `Date [2027-01-08]` and `Homework [3]` all are.
- A remark has to quote keys as they're written in the drawing, so `The box [5 10] has room.` is a drawing problem under `[05 10]`.
- A character that can't be seen can spoil a drawing, as a lone em space under it does, or a right-to-left mark before a name. So can a remark whose first letter isn't saved as UTF-8.
- A key has to fit in 64 bits, and a drawing can have at most 64 levels.

**These don't affect a verdict.**
- An offered tree may not keep the student's allowed split if the drawing's depth is wrong, or with `--split either` if it has lost several keys. The offered tree is still correct.
- The gradebook guards only a name's first character. `a;=1+1;.txt` is printed as it is, and a spreadsheet that splits cells at semicolons might run part of it.

## What's proved

The proofs hold for any trees and settings. They begin with the headings and trees that were read from a file, and end at the verdicts, the offered trees, the counts and the exit code. So they say nothing about a step whose heading is taken for a remark.

They rest on the definitions of a B-tree in src/definition.stet, and of an allowed insertion in src/allowed.stet and `Course.allows`. With an assignment, its tree counts as the drawing of a start that's left out.

### The main promises

1. **Every allowed split is accepted, and no other.** After a B-tree, a readable step with a stated key is correct if the course's insertion can give its tree, and is otherwise a mistake.
2. **A step is only called correct if it's a B-tree with the right keys.** It keeps all the keys of the drawing before (or of the assigned tree, after an unreadable start), and adds exactly the stated one. Its keys are in order, every box is within the course's limits with one child for each gap, and its leaves are at one depth.
3. **A drawing that's found unreadable gets a drawing problem, and no mistake.** Making some drawings of a correct file unreadable never earns a mistake, as long as its headings and its other drawings are read as before.
4. **An offered tree would pass.** It comes from the previous one by the course's insertion, so it's a B-tree with the right keys. The exception is a key that was already there, for which it's the previous tree.

### The other verdicts

Every step that's found in the file gets a verdict. The starting tree is correct exactly when it's a readable B-tree, and the assigned one if there's an assignment. Any other readable start is a mistake. A readable step is always a mistake if it lacks its stated key, a key of the last readable drawing before it, or a key stated since.

A step is partly checked exactly when it states a key, shows a B-tree, and one of these holds:
- The drawing before it is unreadable or missing, and the step lacks none of those keys. (But a first step that follows from the assigned tree is correct.)
- The drawing before it is readable but isn't a B-tree, and the only change to the keys is that the stated one is added.

Of the faulty steps that have a stated key and follow a readable B-tree, the first is offered a tree, and so is the first that's a mistake. No other step is.

### Assignments and the gradebook

- **Every assigned key is counted exactly once,** so the counts other than extra add up to the number assigned. Nothing is out of order, missing or extra exactly when the steps state just the assigned keys, in order.
- **No faulty drawing hides behind clean counts.** A file is only counted as having a correct start, every assigned key correct and 0 under `extra_not_correct` if every drawing that was found in it is correct.
- Steps are matched to the assigned keys as [Grading a class](#grading-a-class) says.
- No name in the gradebook begins with `=`, `+`, `-` or `@`, even inside quotes, apart from the lone `-`.
- An assignment is only accepted if its start is a readable B-tree, and its headings give one or more keys, none repeated or in that tree. If it's refused, there's no report, and the exit code is 2.

### Settings, files and exit codes

- Once the command line is parsed, its settings are the ones that are used, and are refused only if no split could meet them. With `--split either`, an early split has to be able to.
- A student's file that can't be read, is larger than 1,000,000 bytes or has a zero byte isn't graded or reported on. Every other file is graded, unless the assignment is refused or writing a report fails.
- Standard input is opened at most once in a run, unless it's also named by a path such as /dev/stdin.
- With settings that are accepted, the exit code is 2 if a file is refused or writing the report fails. Otherwise it's 1 if any drawing is a mistake, 0 if every file has a step and all its drawings are correct, and else 3. With an assignment, that 0 is 4 unless every file's steps state just the assigned keys, in order. (A closed pipe stops the program before that, with 141.)

## What's only tested

**Reading the drawings is only tested, including which lines count as unclear.** Generated drawings in a student's style, with frames, any separators, uneven spacing and long, bent lines, have to be read as the tree that they show. Smudged ones, and every small scribble in a few places, have to be read or refused just as a separate, slow model says. Straight lines that cross have to be refused, unless they look just like two that run side by side. An `X` between two rows has to be refused just as a `*` is.

**So is telling headings, remarks and rows apart.** On generated files, the tests check these rules:
- A remark in plain words changes nothing but line numbers.
- A line whose last word is `insert`, with a number after it, is a heading or a drawing problem, however it's punctuated.
- Words on one side of a row never make a right step a mistake, and labels in front of its rows make it a drawing problem.
- Keys after the label `start` are an unreadable start, however they're punctuated, unless another is drawn.

**No proof can show that the definition of an allowed insertion is the one that courses mean.** The grader is compared with a second model that lists every allowed tree, on generated runs with capacities of 2 to 6 and any settings.

**What's printed is only tested.** That covers which mistakes are listed for a step, the report's words, marks and summary, and the gradebook's text, including that each key and step goes under the right count. An offered tree has to be printed so as to pass when it's copied in, and has to keep the splits of a drawing that lost one key from a leaf. A line break in a name is replaced, so that the rest can't begin a row of the gradebook, but that isn't proved either.

**The rest of the command is only tested.** The tests check that the command line is parsed, that no option can be given twice, the exit code for a wrong option, that each name opens its own file, and the line that a refused file gets. They check that a sound assignment is accepted, that one with an unreadable drawing under a heading is refused, and the reason that's given. They also look for a file that crashes the program, and run it on very large ones.

## Working on the code

`stet test` runs the tests. Before a change lands, `stet prove --thorough` and `stet test --thorough --scripts` have to pass. The scripts in test/ run the built program, also on the examples above. SPEC.md is the owner's brief, and NOTES.md has the rules that must always hold and the finer points.

| Job | Modules in src/ |
|-|-|
| Running the command | main, command_line, input, exit_codes |
| Dividing a file into steps | sheet, prose |
| Reading a drawing | drawing, page, lines, problems |
| Grading the steps | grading, step, shape, insertion, course, tree |
| Comparing them with an assignment | assignment, tally, matching, rising |
| Writing the report | report, notes, layout |
| Defining what's right, and proving it | definition, allowed, grading_spec, proofs/ |

A .tests file is named for its module, or for a topic that spans several: headings, remarks, gradebook or limits. The files model.tests and reader_model.tests are the slow models, sketch.tests draws trees as a student might, and helpers.tests, homework.tests and tool.tests have the other shared helpers.
