import ./notation { after }

fn leaving(tree: Str, selection: Str) -> Text { after(tree, selection, :outdent(:stay)) }
fn adopting(tree: Str, selection: Str) -> Text { after(tree, selection, :outdent(:adopt)) }

test leaving {
  "a(b c(d) e) f", "c"  => "a(b e) c(d) f"
  "a(b c. d e f)", "ce" => "a(b d f) c. e"
  "a(b(c)) d", "bcd"    => "a b(c) d | d: at_top_level"

  // Both parents end at the same row, and each run follows its own.
  "a(b c(d e))", "bd"   => "a(c(e) d) b"
}

test adopting {
  "a(b c(d) e) f", "c" => "a(b) c(d e) f"
  "a(b c d e f)", "ce" => "a(b) c(d) e(f)"
  "a(b) c", "bc"       => "a b c | c: at_top_level"
  "a(b c(d e))", "bd"  => "a b(c d(e))"

  // Only the run's last node adopts, and only if there's anything to adopt.
  "a(b. c d)", "bc"    => "a b. c(d)"
  "a(b c.)", "c"       => "a(b) c."
  "a(b. c d e)", "bd"  => "a(b. c) d(e) | b: takes_no_children"

  // If b moved, d would become its child.
  "a(b c d. e)", "bd"  => "a(b c d. e) | b: would_adopt_blocked_run | d: takes_no_children"
}

test "a run that's past the limit can still be outdented" {
  expect after("a(b(c(d) e))", "c", :outdent(:stay), 0) == "a(b(e) c(d))"
  expect after("a(b(c(d) e))", "c", :outdent(:adopt), 0) == "a(b c(d e))"
}
