// Answers that README.md gives under "Limits". They aren't wanted, so if a change mends one, take
// it out of both places.
import ./grading { grade }
import ./helpers { course_of, tree_of }
import ./homework { graded_against, verdicts }
import ./report { gradebook_row }

test "bare keys in a heading's label are lost" {
  expect verdicts("Start: 10 20, insert 30\n[30]") == "correct correct"
}

test "a second exercise is graded as part of the first" {
  expect verdicts("[10]\ninsert 20\n[10 20]\nstart\ninsert 5\n[5]") == "correct correct mistake*"
}

test "a thousands comma makes two keys" {
  expect grade("[1,000]", course_of(2))[0].reading is :clear(drawn) and drawn.tree.keys == [1, 0]
}

test "some harmless lines under a right drawing are drawing problems" {
  line = each("Step 1 was easy :]", "Date [2027-01-08]", "\u{2003}", "The box [5 10] has room.")
  expect verdicts("[05]\ninsert 10\n[05 10]\n{line}") == "correct drawing_problem*"
}

test "the tree that's offered for a drawing of the wrong depth may undo an allowed split" {
  drawn = "     [30]\n     /  \\\n  [20]  [40]\n  /  \\\n[10] [25]"
  results = grade("[10 20 30 40]\ninsert 25\n{drawn}", course_of(4, :early))
  expect results[1].correction?.tree == tree_of("20 (10) (25 30 40)")
}

test "the gradebook guards only a name's first character" {
  name = each("a;=1+1;.txt", " =1.txt")
  (results, counted) = graded_against("insert 1", "")
  expect gradebook_row(name, results, counted).starts_with("{name},")
}
