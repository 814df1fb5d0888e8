// The terms in which the claims speak of a list of rows. None of this is ever run, and none of it
// calls the code that it judges. Rows are named by their positions, and -1 stands for the top
// level.
import ../outline { Row }

// The number of rows that have this id.
pub spec fn copies<Id: Key + Copy + Owned>(rows: [Row<Id>], id: Id) -> Int {
  rows.count(row => row.id == id)
}

pub spec fn has_no_repeats<Id: Key + Copy + Owned>(rows: [Row<Id>]) -> Bool {
  every later in 0..rows.size {
    every earlier in 0..later { rows[earlier].id != rows[later].id }
  }
}

// No row skips a level, or is the child of one that can't take children.
pub spec fn is_nested<Id: Key + Copy + Owned>(rows: [Row<Id>]) -> Bool {
  every at in 0..rows.size { has_room(rows, at, rows[at].depth) }
}

// A row of this depth could come next, after the rows above the gap.
pub spec fn has_room<Id: Key + Copy + Owned>(rows: [Row<Id>], gap: Int, depth: Int) -> Bool {
  if gap <= 0 or gap > rows.size { return gap == 0 and depth == 0 }
  depth <= rows[gap - 1].depth
    or (depth == rows[gap - 1].depth + 1 and rows[gap - 1].takes_children)
}
