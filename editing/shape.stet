// The terms in which the claims speak of a list of rows. None of this is ever run, and none of it
// calls the code that it judges. Rows are named by their positions, and -1 stands for the top
// level.
import ../outline { Node, Row }

// The number of rows that have this id.
pub spec fn copies<Id: Key + Copy + Owned>(rows: [Row<Id>], id: Id) -> Int {
  rows.count(row => row.id == id)
}

pub spec fn has_no_repeats<Id: Key + Copy + Owned>(rows: [Row<Id>]) -> Bool {
  every later in 0..rows.size {
    every earlier in 0..later { rows[earlier].id != rows[later].id }
  }
}

// No row skips a level, or is the child of one that can't take children.
pub spec fn is_nested<Id: Key + Copy + Owned>(rows: [Row<Id>]) -> Bool {
  every at in 0..rows.size { has_room(rows, at, rows[at].depth) }
}

pub spec fn skips_no_level<Id: Key + Copy + Owned>(rows: [Row<Id>]) -> Bool {
  every at, row in rows {
    row.depth <= if at == 0 { 0 } else { rows[at - 1].depth + 1 }
  }
}

// A row of this depth could come next, after the rows above the gap.
pub spec fn has_room<Id: Key + Copy + Owned>(rows: [Row<Id>], gap: Int, depth: Int) -> Bool {
  if gap <= 0 or gap > rows.size { return gap == 0 and depth == 0 }
  depth <= rows[gap - 1].depth
    or (depth == rows[gap - 1].depth + 1 and rows[gap - 1].takes_children)
}

// The nearest row above that's shallower.
pub spec fn parent_of<Id: Key + Copy + Owned>(rows: [Row<Id>], at: Int) -> Int {
  if 0 <= at < rows.size { last_shallower(rows, at, rows[at].depth) } else { -1 }
}

// The nearest row above that isn't deeper, if that's at the same depth.
pub spec fn previous_sibling_of<Id: Key + Copy + Owned>(rows: [Row<Id>], at: Int) -> Int {
  if not 0 <= at < rows.size { return -1 }
  above = last_shallower(rows, at, rows[at].depth + 1)
  if above >= 0 and rows[above].depth == rows[at].depth { above } else { -1 }
}

// The position just past the row's last descendant.
pub spec fn end_of<Id: Key + Copy + Owned>(rows: [Row<Id>], at: Int) -> Int {
  if 0 <= at < rows.size { next_shallower(rows, at + 1, rows[at].depth + 1) } else { rows.size }
}

// The last row above the gap that's shallower than this depth. It's the parent that a row of this
// depth would have there.
pub spec fn last_shallower<Id: Key + Copy + Owned>(rows: [Row<Id>], gap: Int, depth: Int) -> Int {
  claim result == -1 or (0 <= result < gap <= rows.size and rows[result].depth < depth)
  claim if gap <= rows.size {
    every at in result + 1..gap { rows[at].depth >= depth }
  }

  if gap <= 0 or gap > rows.size { return -1 }
  if rows[gap - 1].depth < depth { gap - 1 } else { last_shallower(rows, gap - 1, depth) }
}

// The first row below the gap that's shallower than this depth, or else the end of the list.
pub spec fn next_shallower<Id: Key + Copy + Owned>(rows: [Row<Id>], gap: Int, depth: Int) -> Int {
  claim result == rows.size or (0 <= gap <= result < rows.size and rows[result].depth < depth)
  claim if gap >= 0 {
    every at in gap..result { rows[at].depth >= depth }
  }

  decreases rows.size - gap

  if gap < 0 or gap >= rows.size { return rows.size }
  if rows[gap].depth < depth { gap } else { next_shallower(rows, gap + 1, depth) }
}

// The top level always does.
pub spec fn takes_children_at<Id: Key + Copy + Owned>(rows: [Row<Id>], at: Int) -> Bool {
  if 0 <= at < rows.size { rows[at].takes_children } else { true }
}

// The row that has this id, or -1 if there's none.
pub spec fn position_of<Id: Key + Copy + Owned>(rows: [Row<Id>], id: Id) -> Int {
  claim result == -1 or (0 <= result < rows.size and rows[result].id == id)
  claim every at, row in rows {
    if row.id == id { 0 <= result <= at }
  }

  rows.find_where(row => row.id == id) else -1
}

// Each of the ids has a row, and they're listed from top to bottom.
pub spec fn are_in_reading_order<Id: Key + Copy + Owned>(ids: [Id], rows: [Row<Id>]) -> Bool {
  every later, id in ids {
    position_of(rows, id) >= 0
      and every earlier in 0..later { position_of(rows, ids[earlier]) < position_of(rows, id) }
  }
}

// The id at this position, or none for the top level.
pub spec fn id_at<Id: Key + Copy + Owned>(rows: [Row<Id>], at: Int) -> Id? {
  if 0 <= at < rows.size { rows[at].id } else { none }
}

// The node says all that there is to say of the row at this position.
pub spec fn describes<Id: Key + Copy + Owned>(node: Node<Id>, rows: [Row<Id>], at: Int) -> Bool {
  0 <= at < rows.size
    and node.id == rows[at].id
    and node.takes_children == rows[at].takes_children
    and node.parent == id_at(rows, parent_of(rows, at))
}

// Wherever there's room for a row, it has a parent one level up that takes children.
pub proof fn room_has_a_parent<Id: Key + Copy + Owned>(rows: [Row<Id>], gap: Int, depth: Int) {
  require is_nested(rows), has_room(rows, gap, depth), depth > 0

  spec parent = last_shallower(rows, gap, depth)
  claim parent >= 0 and rows[parent].depth == depth - 1 and rows[parent].takes_children
}

// A row that's added at the end changes no parent above it.
pub proof fn ignores_later_row<Id: Key + Copy + Owned>(
  rows: [Row<Id>],
  row: Row<Id>,
  gap: Int,
  depth: Int,
) {
  require gap <= rows.size
  claim last_shallower(rows + [row], gap, depth) == last_shallower(rows, gap, depth)
}

// No row is deeper than there are rows above it, so adding to a depth can't overflow.
pub spec fn is_shallow<Id: Key + Copy + Owned>(rows: [Row<Id>]) -> Bool {
  every at, row in rows { row.depth <= at }
}

pub proof fn nested_is_shallow<Id: Key + Copy + Owned>(rows: [Row<Id>]) {
  require is_nested(rows)
  claim is_shallow(rows)
}
