import outline { Outline, Row }
import ./notation { show }

fn row(id: Str, depth: Size) -> Row<Text> { Row { id, depth } }

test "rows nest by their depths" {
  tree = Outline.from_rows([row("a", 0), row("b", 1), row("c", 2), row("d", 0)])
  expect show(tree) == "a(b(c)) d"
  expect tree.ids() == ["a", "b", "c", "d"]
}

test "an outline may be empty" { expect Outline<Text>.from_rows([]).ids() == [] }

test "an id can't be used twice" {
  expect Outline.from_rows([row("a", 0), row("b", 1), row("a", 0)]) fails :duplicate_id("a")
}

test "a row can't skip a level" {
  expect Outline.from_rows([row("a", 1)]) fails :missing_parent("a")
  expect Outline.from_rows([row("a", 0), row("b", 2)]) fails :missing_parent("b")
}

test "a node that can't take children can't start with any" {
  leaf = Row<Text> { id: "a", depth: 0, takes_children: false }
  expect Outline.from_rows([leaf, row("b", 1)]) fails :parent_takes_no_children("b")
}
