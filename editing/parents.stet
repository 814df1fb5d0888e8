// Converts between rows and nodes that name their parents.
import ../outline { BadOutline, Node, Row }
import ./links { link_rows }
import ./shape { is_nested, describes }

// Puts the nodes in reading order. This uses a stack of its own, so any depth is safe.
pub fn to_rows<Id: Key + Copy + Owned>(nodes: [Node<Id>]) -> List<Row<Id>> fails BadOutline<Id> {
  var positions = Map<Id, Size>()
  for at, node in nodes {
    if positions.has(node.id) { fail :duplicate_id(node.id) }
    positions[node.id] = at
  }

  var top_level = List<Size>(), children = List.filled(nodes.size, List<Size>())
  for at, node in nodes {
    if node.parent is some(id) {
      parent = positions.get(id) else fail :missing_parent(node.id)
      children[parent].push(at)
    } else {
      top_level.push(at)
    }
  }

  var rows = List<Row<Id>>(), is_listed = List.filled(nodes.size, false)
  var pending = List<(Size, Size)>()
  for at in reverse top_level { pending.push((at, 0)) }
  while pending.pop() is some((at, depth)) {
    rows.push(Row { id: nodes[at].id, depth, takes_children: nodes[at].takes_children })
    is_listed[at] = true
    for child in reverse children[at] { pending.push((child, depth + 1)) }
  }

  // Every parent exists, so a node that wasn't reached has ancestors that go round in a circle.
  if is_listed.find(false) is some(at) { fail :cycle(nodes[at].id) }
  rows
}

pub fn to_nodes<Id: Key + Copy + Owned>(rows: [Row<Id>]) -> List<Node<Id>> {
  proved require is_nested(rows)
  claim result.size == rows.size and every at, node in result { describes(node, rows, at) }

  links = link_rows(rows)
  List.filled_by(rows.size, at => Node {
    id: rows[at].id,
    parent: links[at].parent.map(parent => rows[parent].id),
    takes_children: rows[at].takes_children,
  })
}
