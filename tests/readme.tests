// The short examples in README.md. test/readme.sh runs its samples.
import ./notation { after, parse, show }

test "each example in the README is right" {
  expect after("a B C d", "BC", :indent) == "a(B C) d"
  expect after("a(b C d)", "C", :outdent(:stay)) == "a(b d) C"
  expect after("a(b C d)", "C", :outdent(:adopt)) == "a(b) C(d)"
  expect after("a B c D", "BD", :move_up) == "B a D c"
  expect after("A b C d", "AC", :move_down) == "b A d C"
  expect after("A b(c) D", "AD", :move_to(:last_in("b"))) == "b(c A D)"
  expect after("A B c D", "ABD", :group(["x", "y"])) == "x(A B) c y(D)"
  expect after("a(b C) d E", "CE", :group_together("x")) == "a(b x(C E)) d"
  expect after("a(B) c D", "BD", :group_together("x"), 1) == "a c x(B D)"
  expect after("A(b c) d", "A", :dissolve) == "b c d"
}

test "two copies that replay the same edits in different orders can differ" {
  tree = parse("a b c d")
  (mine, my_edits) = tree.apply_with_edits(["b"], :move_to(:top))
  (yours, your_edits) = tree.apply_with_edits(["d"], :move_to(:top))
  expect show(mine.outline.replay(your_edits)) == "d b a c"
  expect show(yours.outline.replay(my_edits)) == "b d a c"
}
