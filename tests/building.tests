import outline { BadOutline, Node, Outline, Row }
import ./notation { show }

fn row(id: Str, depth: Size) -> Row<Text> { Row { id, depth } }

test "rows nest by their depths" {
  tree = Outline.from_rows([row("a", 0), row("b", 1), row("c", 2), row("d", 0)])
  expect show(tree) == "a(b(c)) d"
  expect tree.ids() == ["a", "b", "c", "d"]
}

test "an outline may be empty" { expect Outline<Text>.from_rows([]).ids() == [] }

test "an id can't be used twice" {
  expect Outline.from_rows([row("a", 0), row("b", 1), row("a", 0)]) fails :duplicate_id("a")
}

test "a row can't skip a level" {
  expect Outline.from_rows([row("a", 1)]) fails :missing_parent("a")
  expect Outline.from_rows([row("a", 0), row("b", 2)]) fails :missing_parent("b")
}

test "a node that can't take children can't start with any" {
  leaf = Row<Text> { id: "a", depth: 0, takes_children: false }
  expect Outline.from_rows([leaf, row("b", 1)]) fails :parent_takes_no_children("b")
}

fn node(id: Str, parent: Text?) -> Node<Text> { Node { id, parent } }

test "nodes may come in any order, and are returned in reading order" {
  tree = Outline.from_nodes([node("c", "a"), node("a", none), node("d", none), node("b", "a")])
  expect show(tree) == "a(c b) d"
  expect tree.nodes() == [node("a", none), node("c", "a"), node("b", "a"), node("d", none)]
}

test "nodes that don't make a tree are refused" {
  expect Outline.from_nodes([node("a", none), node("a", "a")]) fails :duplicate_id("a")
  expect Outline.from_nodes([node("a", "x")]) fails :missing_parent("a")
  expect Outline.from_nodes([node("a", "a")]) fails :cycle("a")
  expect Outline.from_nodes([node("a", none), node("b", "c"), node("c", "b")]) fails :cycle("b")

  leaf = Node<Text> { id: "a", takes_children: false }
  expect Outline.from_nodes([node("b", "a"), leaf]) fails :parent_takes_no_children("b")
}

test "a cycle is blamed on a node that's in it, and not on a good one under it" {
  nodes = [node("note", "folder"), node("folder", "folder")]
  expect Outline.from_nodes(nodes) fails :cycle("folder")
}

test "each fault has its own message" {
  expect "{BadOutline<Text>.duplicate_id("a")}" == "two nodes have the same id"
  expect "{BadOutline<Text>.missing_parent("a")}" == "a node's parent is missing"
  expect "{BadOutline<Text>.parent_takes_no_children("a")}" == "a node's parent can't take children"
  expect "{BadOutline<Text>.cycle("a")}" == "a node is its own ancestor"
}

data LayerId { page: Int, number: Int }

test "an id may be a record of the caller's own" {
  first = LayerId { page: 1, number: 1 }
  second = LayerId { page: 2, number: 1 }
  tree = Outline<LayerId>.from_nodes([Node { id: first }, Node { id: second }])
  expect tree.apply([second], :indent).outline.nodes()[1] == Node { id: second, parent: first }
}
