import ./notation { after }

fn up(tree: Str, selection: Str) -> Text { after(tree, selection, :move_up) }
fn down(tree: Str, selection: Str) -> Text { after(tree, selection, :move_down) }

test up {
  "a(b) c(d) e f g", "ceg" => "c(d) e a(b) g f"
  "a b c", "ac"            => "a c b | a: no_previous_sibling"

  // A run never leaves its parent.
  "a b(c)", "c"            => "a b(c) | c: no_previous_sibling"

  // One run can pass a node while another moves inside it.
  "a(b c) d", "cd"         => "d a(c b)"
}

test down {
  "a b c(d) e f", "abe" => "c(d) a b f e"
  "a b c", "ac"         => "b a c | c: no_next_sibling"
  "a(b) c", "b"         => "a(b) c | b: no_next_sibling"
  "a b(c d)", "ac"      => "b(d c) a"
}
