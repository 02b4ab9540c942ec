import ./helpers { course_of, tree_of }

fn flaws_in(text: Str, max_keys: Int = 2) -> List<Flaw> {
  flaws(tree_of(text), course_of(max_keys))
}

fn only(route: [Int], defect: Defect) -> List<Flaw> { [Flaw { route: copy route, defect }] }

test "a B-tree has no flaws" {
  expect flaws_in(each("", "5", "-5 5", "20 (10) (30 40)", "4 (2 (1) (3)) (6 (5) (7))")).is_empty()
}

test "keys rise within a box" {
  expect flaws_in(each("2 1", "2 2")) == only([], :unsorted(1))
}

test "keys lie between those above them" {
  expect flaws_in("20 (10 20) (30)") == only([0], :too_large(1, 20))
  expect flaws_in("20 40 (10) (20) (50)") == only([1], :too_small(0, 20))
  expect flaws_in("40 (20 (10) (45)) (60 (50) (70))") == only([0, 1], :too_large(0, 40))
}

test "only the root may have fewer keys than the minimum" {
  expect flaws_in("1 2 3") == only([], :overfull)
  expect flaws_in("3 (1 2) (4 5)", max_keys: 4).is_empty()
  expect flaws_in("3 (1 2) (4)", max_keys: 4) == only([1], :underfull(2))
  expect flaws_in("(1)") == only([], :underfull(1))
}

test "a box has no children, or one for each gap" {
  expect flaws_in(each("20 (10)", "20 (10) (15) (30)")) == only([], :wrong_child_count)
}

test "leaves are all at one depth" {
  expect flaws_in("4 (2 (1) (3)) (5)") == only([1], :uneven_leaf(2))
  expect flaws_in("2 (1) (4 (3) (5))")
    == only([1, 0], :uneven_leaf(1)) + only([1, 1], :uneven_leaf(1))
}
