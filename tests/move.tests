import outline { Place }
import ./notation { after }

fn up(tree: Str, selection: Str) -> Text { after(tree, selection, :move_up) }
fn down(tree: Str, selection: Str) -> Text { after(tree, selection, :move_down) }

test up {
  "a(b) c(d) e f g", "ceg" => "c(d) e a(b) g f"
  "a b c", "ac"            => "a c b | a: no_previous_sibling"

  // A run never leaves its parent.
  "a b(c)", "c"            => "a b(c) | c: no_previous_sibling"

  // One run can pass a node while another moves inside it.
  "a(b c) d", "cd"         => "d a(c b)"
}

test down {
  "a b c(d) e f", "abe" => "c(d) a b f e"
  "a b c", "ac"         => "b a c | c: no_next_sibling"
  "a(b) c", "b"         => "a(b) c | b: no_next_sibling"
  "a b(c d)", "ac"      => "b(d c) a"
}

fn to(tree: Str, selection: Str, place: Place<Text>) -> Text {
  after(tree, selection, :move_to(place))
}

test to {
  "a(b c(d)) e(f) g", "gc", :before("f") => "a(b) e(c(d) g f)"
  "a(b c(d)) e(f) g", "gc", :after("e")  => "a(b) e(f) c(d) g"
  "a(b) c d", "d", :first_in("a")        => "a(d b) c"
  "a(b) c d", "d", :last_in("a")         => "a(b d) c"
  "a(b) c d", "bd", :top                 => "b d a c"
  "a(b) c d", "b", :bottom               => "a c d b"

  // Dropping a selection beside one of its own nodes gathers it there.
  "a b c d e f", "acdf", :after("c")     => "b a c d f e"

  "a(b) c d", "ad", :last_in("b")        => "a(b(d)) c | a: inside_itself"
  "a(b)", "a", :before("b")              => "a(b) | a: inside_itself"
  "a. b", "b", :last_in("a")             => "a. b | b: takes_no_children"
}

test "only the runs that fit under the limit are moved" {
  expect after("a b(c) d e", "be", :move_to(:last_in("a")), 1) == "a(e) b(c) d | b: too_deep"
}

test "a place has to be in the outline, even if nothing is selected" {
  expect to("a b", each("", "a"), :after("x")) fails :unknown_node("x")
}

test "an unknown node in the selection is reported before an unknown place" {
  expect to("a b", "z", :before("y")) fails :unknown_node("z")
}
