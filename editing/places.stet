// The terms in which the claims speak of a Place. None of this is ever run. Rows are named by their
// positions, and -1 stands for the top level.
import ../outline { Place, Row }
import ./shape { copies, end_of, parent_of, position_of }

// The node that marks the place, if it has one, is among the rows.
pub spec fn has_place<Id: Key + Copy + Owned>(rows: [Row<Id>], place: Place<Id>) -> Bool {
  match place {
    :before(id) | :after(id) | :first_in(id) | :last_in(id) => copies(rows, id) > 0
    :top | :bottom => true
  }
}

// The row that the place is directly under.
pub spec fn place_parent<Id: Key + Copy + Owned>(rows: [Row<Id>], place: Place<Id>) -> Int {
  match place {
    :before(id) | :after(id) => parent_of(rows, position_of(rows, id))
    :first_in(id) | :last_in(id) => position_of(rows, id)
    :top | :bottom => -1
  }
}

// The row that the place is just above.
pub spec fn place_gap<Id: Key + Copy + Owned>(rows: [Row<Id>], place: Place<Id>) -> Int {
  match place {
    :before(id) => position_of(rows, id)
    :first_in(id) => position_of(rows, id) + 1
    :after(id) | :last_in(id) => end_of(rows, position_of(rows, id))
    :top => 0
    :bottom => rows.size
  }
}
