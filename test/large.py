#!/usr/bin/env python3
"""Runs the built program, $PROGRAM, on files of up to the limit of 1,000,000 bytes."""
import os
import subprocess


def grade(text, max_keys, expected_code, *options):
    command = [os.environ["PROGRAM"], "--max-keys", str(max_keys), *options]
    run = subprocess.run(command, input=text, capture_output=True, text=True, timeout=50)
    assert run.returncode == expected_code, (run.returncode, run.stderr, run.stdout[-300:])
    return run.stdout


def full_tree(height):
    """Draws a tree with two keys in every box, so that any insertion splits every level."""
    rows = [[] for _ in range(2 * height + 1)]
    next_key = 1_000_000

    def key():
        nonlocal next_key
        next_key += 1
        return next_key

    def draw(level):
        width = 20 * 3 ** (height - level)
        if level == height:
            rows[-1].append(f"[{key()} {key()}]".center(width))
            return
        draw(level + 1)
        first = key()
        draw(level + 1)
        second = key()
        draw(level + 1)
        third = width // 3
        rows[2 * level].append(f"[{first}  {second}]".center(2 * third - 2, "_").center(width))
        rows[2 * level + 1].append(("/".ljust(third) + "|".ljust(third - 1) + "\\").center(width))

    draw(0)
    return "".join("".join(row) + "\n" for row in rows)


# A tree of 6,560 keys, and one of 2,186, which leaves room to copy its correction back in.
for height in [7, 6]:
    before = full_tree(height) + "insert 1\n"
    report = grade(before, 2, 3)
    offered = report.split("A correct next tree:\n")[1].splitlines()
    assert sum("splits" in line for line in offered) == height + 1
grade(before + "\n".join(line for line in offered if line.startswith("    ")), 2, 0)

# Very many steps.
steps = (f"insert {n}\n{list(range(n + 1))}\n" for n in range(650))
assert grade("".join(steps), 1000, 0).endswith("650 of 650 steps correct\n")
assert "30,000 of 60,000 steps correct" in grade("insert 1\n[1]\ninsert 1\n[]\n" * 30_000, 2, 1)

# Very many keys that are overdue, after very many missing drawings.
steps = (f"insert {n}\n" for n in range(40_000, 80_000))
report = grade(f"{list(range(40_000))}\n{''.join(steps)}insert\n[]", 40_000, 1)
assert report.count("by now") == 80_000

# A heading that's all step numbers.
grade("Step #1 " * 124_000 + "(insert 1)\n[1]", 2, 0)

# Very many remarks, very long ones, and very many that are rows with a label.
for remarks in ["a\n" * 499_000, "é" * 499_000, "a " + "[1] " * 249_000, "a [1] /\n" * 124_000]:
    assert grade(f"insert 1\n[1]\n{remarks}", 2, 0).count("\n") == 4
grade(f"{list(range(70_000))}\nSo {list(range(70_000))}\ninsert 1", 70_000, 3)
grade("insert 1\n[1]\nAnn\n" * 58_000, 2, 1)
assert grade("a [1]\nb /\n" * 100_000, 2, 3).count("Drawing problem at") == 199_999

# Very many lines of each kind that begins with a letter and isn't a remark, and very long ones.
assert grade("insert1\n" * 125_000, 2, 3).count("Drawing problem at") == 125_000
assert grade("start1\n" * 142_000, 2, 3).count("Drawing problem at") == 142_000
assert grade("[1]\n" + "X\n" * 499_000 + "[2]", 2, 3).count("Drawing problem at") == 499_000
for line in ["insert" + "." * 999_000 + "1", "start" + "." * 999_000 + "1"]:
    assert grade(line, 2, 3).count("Drawing problem at") == 1

# Very many findings on one row, of each kind.
assert grade(str(list(range(100_000, 0, -1))), 100_000, 1).count("Mistake at") == 99_999
for piece in ["[", "+ ", "/ ", "[1]"]:
    assert grade(piece * 100_000, 2, 3).count("Drawing problem at") >= 99_999
grade("+-+ " * 83_000 + "\n" + "|1| " * 83_000 + "\n" + "+-" * 166_000, 2, 3)
grade("/\\" * 500_000, 2, 3)

# A very long line, and a very deep tree.
grade("[2]\n" + "| |\n" * 100_000 + "|  \\\n[1] [3]\ninsert 4\n [2]\n / \\\n[1] [3 4]", 2, 0)
assert "too many levels" in grade("[1]\n|\n" * 100_000 + "[1]", 2, 3)
grade(("[1]\n|\n" * 63 + "[1]\ninsert 2\n") * 2, 2, 1)

# Very many mistakes, as deep as they can be.
assert grade("[1]\n|\n" * 63 + str([1] * 100_000), 100_000, 1).count("comes after") == 99_999


def grade_against(assignment, text, max_keys, expected_code, *options):
    with open("set.txt", "w") as file:
        file.write(assignment)
    return grade(text, max_keys, expected_code, "--assignment", "set.txt", *options)


def headings(keys):
    return "".join(f"insert {key}\n" for key in keys)


# As many assigned keys as fit, stated in order, backward, in swapped pairs, and one over and over.
count = 77_000
for keys, counts in [
    (range(count), f"{count},0,0,0,0,correct,0"),
    (reversed(range(count)), f"1,0,{count - 1},0,0,correct,0"),
    ((key ^ 1 for key in range(count)), f"{count // 2},0,{count // 2},0,0,correct,0"),
    ([5] * 111_000, f"1,0,0,{count - 1},110999,correct,110999"),
]:
    text = headings(keys)
    gradebook = grade_against(headings(range(count)), text, 2, 3, "--csv")
    assert gradebook.endswith(f"\n-,{count},0,0,{counts}\n"), gradebook
    assert f"0 of {count:,} assigned steps" in grade_against(headings(range(count)), text, 2, 3)

# A very large assigned tree, which is left out or unreadable, before very many steps.
assignment = f"{list(range(1, 135_000))}\ninsert 0\n"
text = "insert 0\n" * 50_000 + "insert 0\n[0]\n" * 40_000
assert grade_against(assignment, text, 200_000, 1).count("by now") == 134_999
assert "by now" not in grade_against(assignment, "?\n" + text, 200_000, 1)
grade_against(assignment, f"?\ninsert 0\n{list(range(135_000))}", 200_000, 3)
grade_against(assignment, f"insert 0\n{list(range(135_000))}", 200_000, 0)
