import ./notation { after }

fn indent(tree: Str, selection: Str) -> Text { after(tree, selection, :indent) }

test indent {
  "", ""             => ""
  "a b c d e", "bce" => "a(b c) d(e)"
  "a(b) c(d)", "c"   => "a(b c(d))"

  // A node that's selected with its ancestor moves only once.
  "a b(c d)", "bd"   => "a(b(c d))"

  // One run can go into a node while another moves inside it.
  "a(b c) d", "cd"   => "a(b(c) d)"

  // A blocked run doesn't hold up the others.
  "a b c d", "abd"   => "a b c(d) | ab: no_previous_sibling"
  "a. b c d", "bd"   => "a. b c(d) | b: takes_no_children"
}

test "the depth limit counts a run's deepest descendant" {
  expect after("a b c(d) e f", "bcf", :indent, 1) == "a b c(d) e(f) | bc: too_deep"
  expect after("a b c(d) e f", "bcf", :indent, 2) == "a(b c(d)) e(f)"
  expect after("a b", "b", :indent, 0) == "a b | b: too_deep"
}

test "a node that's past the limit doesn't hold up other runs" {
  expect after("a(b(c)) d", "d", :indent, 1) == "a(b(c) d)"
}
