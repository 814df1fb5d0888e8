// Carries out the moves that the rules allowed. They come in reading order, and never overlap.
import ../outline { Row }
import ./rules { Move, never_overlap }
import ./shape { copies }

// Gives each run its new depth, and leaves every row where it is.
pub fn shifted<Id: Key + Copy + Owned>(rows: [Row<Id>], moves: [Move]) -> List<Row<Id>> {
  proved require every move in moves { move.run.is_in(rows) }
  claim result.map(row => row.id) == rows.map(row => row.id)
  claim every id: Id { copies(result, id) == copies(rows, id) }
  claim result.size == rows.size
    and every at in 0..rows.size { is_shifted(result[at], at, rows, moves) }
  claim every limit: Size {
    if all_fit(moves, rows, limit) { all_honor(result, limit, rows) }
  }

  claim if never_overlap(moves) {
    every move in moves { is_done(move, result, rows) }
  }

  var out = copy rows
  for move in moves {
    for at in move.run.start..move.run.end {
      out[at].depth = rows[at].depth - move.run.depth + move.depth
    }
  }

  out
}

// Gives each run its new depth, and carries it to its gap.
pub fn relocated<Id: Key + Copy + Owned>(rows: [Row<Id>], moves: [Move]) -> List<Row<Id>> {
  proved require every move in moves { move.run.is_in(rows) }
  claim every id: Id { copies(result, id) == copies(rows, id) }
  claim every limit: Size {
    if all_fit(moves, rows, limit) { all_honor(result, limit, rows) }
  }

  // A row that stays is in its own gap, after any runs that arrive there.
  var ranks = List.filled_by(rows.size, at => Rank { gap: at, tie: 1 })
  for move in moves {
    // Where several subtrees end at one gap, the deepest run has to come first to stay inside its
    // own. Runs of one depth keep their order, since the sort is stable.
    for at in move.run.start..move.run.end { ranks[at] = Rank { gap: move.gap, tie: -move.depth } }
  }

  sorted_by_rank(shifted(rows, moves), ranks)
}

fn sorted_by_rank<Id: Key + Copy + Owned>(
  take rows: List<Row<Id>>,
  ranks: [Rank],
) -> List<Row<Id>> {
  require ranks.size == rows.size
  claim is_permutation(result, old rows)
  claim every id: Id { copies(result, id) == copies(old rows, id) }

  var ranked = List<(Rank, Row<Id>)>()
  for at, row in take rows {
    invariant identical(ranked.map(pair => pair.1), (old rows)[..at])

    ranked.push((ranks[at], row))
  }

  ranked.sort_by(pair => (pair.0.gap, pair.0.tie))
  ranked.map(pair => pair.1)
}

// Rows are sorted by their gap, and then by tie.
data Rank { gap: Size, tie: Int }

// Gives each run its new depth, and puts a new row above it, with the next of the ids.
pub fn grouped<Id: Key + Copy + Owned>(rows: [Row<Id>], moves: [Move], ids: [Id]) -> List<Row<Id>> {
  proved require ids.size == moves.size and never_overlap(moves)
  proved require every move in moves { move.run.is_in(rows) and move.depth == move.run.depth + 1 }
  claim every id: Id { copies(result, id) == copies(rows, id) + ids.count_of(id) }
  claim every limit: Size {
    if all_fit(moves, rows, limit) { all_honor(result, limit, rows) }
  }

  deeper = shifted(rows, moves)
  var out = List<Row<Id>>(), done: Size = 0
  for index, move in moves {
    invariant every id: Id {
      copies(out, id) == copies(deeper[..done], id) + ids[..index].count_of(id)
    }

    out.extend(deeper[done..move.run.start])
    out.push(Row { id: ids[index], depth: move.run.depth })
    done = move.run.start
  }

  out.extend(deeper[done..])
  out
}

// Drops each run's members, and lifts their descendants by a level. Their ids go in removed.
pub fn dissolved<Id: Key + Copy + Owned>(
  rows: [Row<Id>],
  moves: [Move],
  edit removed: List<Id>,
) -> List<Row<Id>> {
  proved require removed.is_empty() and never_overlap(moves)
  proved require every move in moves { move.run.is_in(rows) }
  claim all_honor(result, 0, rows)  // No row goes deeper.
  claim every id: Id {
    copies(result, id) + removed.count_of(id) == copies(rows, id)
  }

  claim every id in removed {
    any move in moves { move.run.has_member(rows, id) }
  }

  var out = List<Row<Id>>(), done: Size = 0
  for move in moves {
    invariant every id: Id {
      copies(out, id) + removed.count_of(id) == copies(rows[..done], id)
    }

    invariant all_honor(out, 0, rows)

    out.extend(rows[done..move.run.start])
    for at in move.run.start..move.run.end {
      invariant every id: Id {
        copies(out, id) + removed.count_of(id) == copies(rows[..at], id)
      }

      row = rows[at]
      if row.depth == move.run.depth {
        removed.push(row.id)
      } else {
        out.push(Row { ..row, depth: row.depth - 1 })
      }
    }

    done = move.run.end
  }

  out.extend(rows[done..])
  out
}

// The claims above are written in these terms.

// The row is the old one at this position, at its old depth or the one that a move gives it.
spec fn is_shifted<Id: Key + Copy + Owned>(
  row: Row<Id>,
  at: Int,
  rows: [Row<Id>],
  moves: [Move],
) -> Bool {
  0 <= at < rows.size
    and row.id == rows[at].id
    and (row.depth == rows[at].depth or any move in moves {
      move.run.start <= at < move.run.end
        and row.depth == rows[at].depth - move.run.depth + move.depth
    })
}

// The move's rows have their new depths.
spec fn is_done<Id: Key + Copy + Owned>(move: Move, new_rows: [Row<Id>], rows: [Row<Id>]) -> Bool {
  every at in move.run.start..move.run.end {
    at < min(rows.size, new_rows.size)
      and new_rows[at].depth == rows[at].depth - move.run.depth + move.depth
  }
}

spec fn all_fit<Id: Key + Copy + Owned>(moves: [Move], rows: [Row<Id>], limit: Size) -> Bool {
  every move in moves { move.fits(rows, limit) }
}

spec fn all_honor<Id: Key + Copy + Owned>(
  new_rows: [Row<Id>],
  limit: Size,
  rows: [Row<Id>],
) -> Bool {
  every row in new_rows { row.honors(limit, rows) }
}
