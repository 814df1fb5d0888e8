// Carries out the moves that the rules allowed. They come in reading order, and never overlap.
import ../outline { Row, copies }
import ./rules { Move, never_overlap }

// Gives each run its new depth, and leaves every row where it is.
pub fn shifted<Id: Key + Copy + Owned>(rows: [Row<Id>], moves: [Move]) -> List<Row<Id>> {
  claim result.map(row => row.id) == rows.map(row => row.id)

  var out = copy rows
  for move in moves {
    invariant out.size == rows.size and every i, row in rows { out[i].id == row.id }

    for at in move.run.start..move.run.end {
      invariant out.size == rows.size and every i, row in rows { out[i].id == row.id }

      out[at].depth = rows[at].depth - move.run.depth + move.depth
    }
  }

  out
}

// Gives each run its new depth, and carries it to its gap.
pub fn relocated<Id: Key + Copy + Owned>(rows: [Row<Id>], moves: [Move]) -> List<Row<Id>> {
  claim every id: Id { copies(result, id) == copies(rows, id) }

  // A row that stays is in its own gap, after any runs that arrive there.
  var ranks = List.filled_by(rows.size, at => Rank { gap: at, tie: 1 })
  for move in moves {
    // Where several subtrees end at one gap, the deepest run has to come first to stay inside its
    // own. Runs of one depth keep their order, since the sort is stable.
    for at in move.run.start..move.run.end { ranks[at] = Rank { gap: move.gap, tie: -move.depth } }
  }

  var ranked = List<(Rank, Row<Id>)>()
  for at, row in take shifted(rows, moves) { ranked.push((ranks[at], row)) }
  ranked.sort_by(pair => (pair.0.gap, pair.0.tie))
  ranked.map(pair => pair.1)
}

data Rank { gap: Size, tie: Int }

// Gives each run its new depth, and puts a new row above it, with the next of the ids.
pub fn grouped<Id: Key + Copy + Owned>(rows: [Row<Id>], moves: [Move], ids: [Id]) -> List<Row<Id>> {
  proved require ids.size == moves.size
  claim every id: Id { copies(result, id) == copies(rows, id) + ids.count_of(id) }

  deeper = shifted(rows, moves)
  var out = List<Row<Id>>(), done: Size = 0
  for index, move in moves {
    invariant done <= rows.size
    invariant every id: Id {
      copies(out, id) == copies(deeper[..done], id) + ids[..index].count_of(id)
    }

    out.extend(deeper[done..move.run.start])
    out.push(Row { id: ids[index], depth: move.run.depth })
    done = move.run.start
  }

  out.extend(deeper[done..])
  out
}

// Drops each run's members, and lifts their descendants by a level. Their ids go in removed.
pub fn dissolved<Id: Key + Copy + Owned>(
  rows: [Row<Id>],
  moves: [Move],
  edit removed: List<Id>,
) -> List<Row<Id>> {
  proved require removed.is_empty()
  proved require every move in moves { move.run.is_in(rows) }
  claim every id: Id {
    copies(result, id) + removed.count_of(id) == copies(rows, id)
  }

  claim every id in removed {
    any move in moves { move.run.has_member(rows, id) }
  }

  var out = List<Row<Id>>(), done: Size = 0
  for move in moves {
    invariant done <= rows.size
    invariant every id: Id {
      copies(out, id) + removed.count_of(id) == copies(rows[..done], id)
    }

    invariant every id in removed {
      any other in moves { other.run.has_member(rows, id) }
    }

    out.extend(rows[done..move.run.start])
    for at in move.run.start..move.run.end {
      invariant every id: Id {
        copies(out, id) + removed.count_of(id) == copies(rows[..at], id)
      }

      invariant every id in removed {
        any other in moves { other.run.has_member(rows, id) }
      }

      row = rows[at]
      if row.depth == move.run.depth {
        removed.push(row.id)
      } else {
        out.push(Row { ..row, depth: row.depth - 1 })
      }
    }

    done = move.run.end
  }

  out.extend(rows[done..])
  out
}
