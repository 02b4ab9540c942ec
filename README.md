# treegrade

Grades students' text drawings of B-tree insertions. It traces each line to the gap where it begins, rebuilds the tree, and checks each step against the one before, accepting every split that the course allows. It prints the drawings with their faults marked, and a correct next tree for the first faulty step.

    stet build -o tmp/treegrade
    tmp/treegrade --max-keys 2 examples/homework.txt

Part of that report:

    Step 3, insert 50 (line 14): mistake
      15 |    [20]
      16 |    /  \
      17 | [10]  [30 40 50]
         |       ^^^^^^^^^^
      Mistake at line 17, column 7: this box has 3 keys, but can hold at most 2.

      A correct next tree:
           __[20 40]_
          /     |    \
        [10]  [30]  [50]
      [30 40 50] splits, and 40 moves up.

`^` marks a mistake in the algorithm, and `?` a drawing problem. Name several files to grade a class, with `--brief` for one line each, or none to read standard input. The exit code is 0 if all is correct, 1 for a mistake, 3 for drawing problems alone, and 2 for a wrong option or a file that can't be read.

## The course's settings

| Option | Meaning |
|-|-|
| `-k N`, `--max-keys N` | The most keys in a box. Required. A B-tree with up to m children has N = m − 1. |
| `--min-keys N` | The fewest keys in a box below the root. By default, the smaller half of an even split. |
| `--split` | `overflow` (the default): a box splits once it has a key too many. `early`: each full box splits on the way down. `either`: each step may use either method. |
| `--promote` | Which key moves up. `middle` (the default): the middle one, or either of two. `lower` or `upper`: that one of two. `any`: any key that leaves both halves their minimum. |

## Writing a file

Draw the starting tree, or nothing for an empty one. Then for each step write `insert KEY` and draw the tree after it. `#` begins a comment.

       __[20 40]__
      /     |     \
    [10]  [30]  [50 60]

    insert 70
            +----+
            | 40 |
            +----+
           /      \
       [20]        [60]
       /  \        /  \
    [10]  [30]  [50]  [70]

- **Boxes** are in brackets, or in a frame of `+-|` or box-drawing characters. Keys are whole numbers, separated by spaces, commas or bars. An empty slot is blank or `_`.
- **Lines** are made of `/`, `|` and `\`, and run sideways along `_`. Use spaces, not tabs. Each piece has to be within one column of the next.
- **A line starts in a gap:** under the space between two keys, or at either end of the box. A slanting line may be under a key's edge, if just one gap is next to it.
- A line that starts under a key, breaks off, forks, crosses another or is equally near two boxes is a drawing problem.

## What's proved, and what's tested

Proved, about the trees that were read from the drawings:
- A step is only called correct if it keeps all the earlier keys and adds exactly the stated one, its keys are in order, every box is within the course's limits with one child for each gap, and its leaves are at one depth.
- The checks of order, capacity, depth and keys find nothing wrong with a step that meets all of that.
- A drawing that's found unreadable gets a drawing problem, and no mistake.
- Any tree that's offered as a correction is a B-tree with just the earlier keys and the stated one, and each of its splits moves up a key that the course allows.

Only tested:
- That exactly the allowed splits are accepted. This is compared with a separate model that lists every allowed tree, on generated runs with capacities of 2 to 6 and any settings.
- Reading the file and its drawings, including which lines count as unclear.
- Which step gets a correction, that it's printed so as to read back the same, and the report's words and exit codes.
