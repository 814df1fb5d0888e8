import ./notation { after, ids, parse, show }

fn dissolve(tree: Str, selection: Str) -> Text { after(tree, selection, :dissolve) }

test dissolve {
  "a(b(c) d.) e(f) g", "ae" => "b(c) d. f g"
  "a(b(c) d) e", "b"        => "a(c d) e"
  "a", "a"                  => ""

  // Only the topmost selected node is dissolved.
  "a(b(c))", "ab"           => "b(c)"

  "a(b) c. d e(f)", "ace"   => "a(b) c. d f | ac: not_a_container"
}

test "dissolving new groups gives back the old outline" {
  grouped = parse("a(b. c d) e").apply(ids("bde"), :group(ids("XYZ")))
  dissolved = grouped.outline.apply(grouped.added, :dissolve)
  expect show(dissolved.outline) == "a(b. c d) e"
  expect dissolved.removed == ["X", "Y", "Z"]
}
