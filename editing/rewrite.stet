// Carries out the moves that the rules allowed. They come in reading order, and never overlap.
import ../outline { Command, Row }
import ./faults { are_new, new_ids_of }
import ./promises { all_honor, nodes_add_up }
import ./request { Turn }
import ./rules { Move, never_overlap, share_a_group }
import ./shape {
  are_in_reading_order, copies, has_no_repeats, is_nested, is_shallow, nested_is_shallow,
  position_of,
}

// The new rows, with the ids that they've gained and lost.
pub data Rewritten<Id: Key + Copy + Owned> {
  rows: List<Row<Id>>,
  added: List<Id> = [],
  removed: List<Id> = [],
}

pub fn carry_out<Id: Key + Copy + Owned>(
  rows: [Row<Id>],
  moves: [Move],
  command: Command<Id>,
) -> Rewritten<Id> {
  proved require is_nested(rows) and has_no_repeats(rows) and are_in(moves, rows)
  proved require are_new(new_ids_of(command), rows) and suit_groups(moves, command)
  claim are_rewritten(result.rows, rows, moves, command, result.added)
  claim nodes_add_up(rows, result.rows, result.added, result.removed)
  claim result.added.is_prefix_of(new_ids_of(command))
  claim result.removed.is_empty() or command is :dissolve
  claim are_members(result.removed, rows, moves) and are_in_reading_order(result.removed, rows)
  claim every limit: Size {
    if all_fit(moves, rows, limit) { all_honor(result.rows, limit, rows) }
  }

  // This is why adding to a depth can't overflow.
  proof nested_is_shallow(rows)
  match command {
    :indent | :outdent(:adopt) => Rewritten { rows: shifted(rows, moves) }
    :outdent(:stay) | :move_up | :move_down | :move_to(_) => Rewritten {
      rows: relocated(rows, moves),
    }
    :group(new_ids) => {
      added = new_ids[..moves.size]
      Rewritten { rows: grouped(rows, moves, added), added }
    }
    :group_together(id) => Rewritten {
      rows: gathered(rows, moves, id),
      added: if moves.is_empty() { [] } else { [id] },
    }
    :dissolve => {
      var removed = List<Id>()
      kept = dissolved(rows, moves, edit removed)
      Rewritten { rows: kept, removed }
    }
  }
}

// Gives each run its new depth, and leaves every row where it is.
fn shifted<Id: Key + Copy + Owned>(rows: [Row<Id>], moves: [Move]) -> List<Row<Id>> {
  proved require are_in(moves, rows) and is_shallow(rows)
  claim are_shifted(result, rows, moves)
  claim result.map(row => row.id) == rows.map(row => row.id)
  claim every id: Id { copies(result, id) == copies(rows, id) }
  claim every limit: Size {
    if all_fit(moves, rows, limit) { all_honor(result, limit, rows) }
  }

  var out = copy rows
  for move in moves {
    for at in move.run.start..move.run.end {
      out[at].depth = rows[at].depth - move.run.depth + move.depth
    }
  }

  out
}

// Gives each run its new depth, and carries it to its gap.
fn relocated<Id: Key + Copy + Owned>(rows: [Row<Id>], moves: [Move]) -> List<Row<Id>> {
  proved require are_in(moves, rows) and is_shallow(rows) and has_no_repeats(rows)
  claim result.size == rows.size
  claim are_relocated(result, rows, moves)
  claim every id: Id { copies(result, id) == copies(rows, id) }
  claim every limit: Size {
    if all_fit(moves, rows, limit) { all_honor(result, limit, rows) }
  }

  // A row that stays is in its own gap, after any runs that arrive there.
  var ranks = List.filled_by(rows.size, at => Rank { gap: at, tie: 1 })
  for index, move in moves {
    invariant ranks.size == rows.size and every at, rank in ranks {
      if index < moves.size and at >= moves[index].run.start {
        rank == Rank { gap: at, tie: 1 }
      } else {
        rank.turn(at) == turn_of(moves, at)
      }
    }

    // Where several subtrees end at one gap, the deepest run has to come first to stay inside its
    // own. Runs of one depth keep their order, since the sort is stable.
    for at in move.run.start..move.run.end { ranks[at] = Rank { gap: move.gap, tie: -move.depth } }
  }

  sorted_by_rank(shifted(rows, moves), ranks)
}

fn sorted_by_rank<Id: Key + Copy + Owned>(
  take rows: List<Row<Id>>,
  ranks: [Rank],
) -> List<Row<Id>> {
  require ranks.size == rows.size
  proved require has_no_repeats(rows)
  claim is_permutation(result, old rows)
  claim every later in 0..result.size {
    every earlier in 0..later {
      one = position_of(old rows, result[earlier].id)
      other = position_of(old rows, result[later].id)
      one >= 0 and other >= 0 and ranks[one].turn(one).precedes(ranks[other].turn(other))
    }
  }

  claim every id: Id { copies(result, id) == copies(old rows, id) }

  var ranked = List<(Rank, Row<Id>)>()
  for at, row in take rows {
    invariant identical(ranked.map(pair => pair.1), (old rows)[..at])
    invariant ranked.size == at and every done, pair in ranked {
      pair.0 == ranks[done] and identical(pair.1, (old rows)[done])
    }

    ranked.push((ranks[at], row))
  }

  prove every at, pair in ranked { position_of(old rows, pair.1.id) == at }
  ranked.sort_by(pair => (pair.0.gap, pair.0.tie))

  // The sort is stable, so rows of one rank are still in their old order.
  prove every later in 0..ranked.size {
    every earlier in 0..later {
      if ranked[earlier].0 == ranked[later].0 {
        position_of(old rows, ranked[earlier].1.id) < position_of(old rows, ranked[later].1.id)
      }
    }
  }

  ranked.map(pair => pair.1)
}

// Rows are sorted by their gap, and then by tie.
data Rank { gap: Size, tie: Int }

// Gives each run its new depth, and puts a new row above it, with the next of the ids.
fn grouped<Id: Key + Copy + Owned>(rows: [Row<Id>], moves: [Move], ids: [Id]) -> List<Row<Id>> {
  proved require are_in(moves, rows) and is_shallow(rows) and has_no_repeats(rows)
  proved require ids.size == moves.size and every id in ids { position_of(rows, id) < 0 }
  proved require every move in moves { move.depth == move.run.depth + 1 }
  claim are_grouped(result, rows, moves, ids)
  claim every id: Id { copies(result, id) == copies(rows, id) + ids.count_of(id) }
  claim every limit: Size {
    if all_fit(moves, rows, limit) { all_honor(result, limit, rows) }
  }

  deeper = shifted(rows, moves)
  prove every at, row in deeper { position_of(rows, row.id) == at }
  var out = List<Row<Id>>(), done: Size = 0
  for index, move in moves {
    invariant every id: Id {
      copies(out, id) == copies(deeper[..done], id) + ids[..index].count_of(id)
    }

    invariant out.size == done + index
      and done == if index == 0 { 0 } else { moves[index - 1].run.start }

    // No row comes from further down than this.
    invariant every row in out { position_of(rows, row.id) < done }

    // The old rows so far are in order, and between them are only the groups.
    invariant are_in_old_order(out, rows) and are_old_or_groups(out, rows, moves, index)
    invariant every earlier in 0..index {
      at = moves[earlier].run.start + earlier
      at < out.size
        and out[at] == Row { id: ids[earlier], depth: moves[earlier].run.depth }
        and (earlier == index - 1
          or (at + 1 < out.size and out[at + 1].id == rows[moves[earlier].run.start].id))
    }

    out.extend(deeper[done..move.run.start])
    out.push(Row { id: ids[index], depth: move.run.depth })
    done = move.run.start
  }

  out.extend(deeper[done..])
  out
}

// Carries the runs to the gap that they share, and puts one new row above them, if there are any.
fn gathered<Id: Key + Copy + Owned>(rows: [Row<Id>], moves: [Move], id: Id) -> List<Row<Id>> {
  proved require are_in(moves, rows) and is_shallow(rows) and has_no_repeats(rows)
  proved require position_of(rows, id) < 0 and share_a_group(moves)
  claim are_gathered(result, rows, moves, id)
  claim every other: Id {
    copies(result, other) == copies(rows, other) + Int(other == id and not moves.is_empty())
  }

  claim every limit: Size {
    if all_fit(moves, rows, limit) { all_honor(result, limit, rows) }
  }

  var out = relocated(rows, moves)
  first = moves.first() else return out

  // Runs may have come from above the gap, so it needn't be at the position that it had.
  top = rows[first.run.start].id
  at = out.find_where(row => row.id == top) else panic("no row is lost")
  out.insert(at, Row { id, depth: first.depth - 1 })
  out
}

// Drops each run's members, and lifts their descendants by a level. Their ids go in removed.
fn dissolved<Id: Key + Copy + Owned>(
  rows: [Row<Id>],
  moves: [Move],
  edit removed: List<Id>,
) -> List<Row<Id>> {
  proved require removed.is_empty() and are_in(moves, rows) and has_no_repeats(rows)
  claim are_dissolved(result, rows, moves)
  claim all_honor(result, 0, rows)  // No row goes deeper.
  claim every id: Id {
    copies(result, id) + removed.count_of(id) == copies(rows, id)
  }

  claim are_members(removed, rows, moves)
  claim are_in_reading_order(removed, rows)

  // No id is repeated, so an id tells where its row was.
  prove every at, row in rows { position_of(rows, row.id) == at }
  var out = List<Row<Id>>(), done: Size = 0
  for index, move in moves {
    invariant done == if index == 0 { 0 } else { moves[index - 1].run.end }

    // The rows that are kept stay in order.
    invariant are_in_old_order(out, rows)
    invariant every row in out {
      position_of(rows, row.id) < done and is_lifted(row, rows, moves)
    }

    invariant every id: Id {
      copies(out, id) + removed.count_of(id) == copies(rows[..done], id)
    }

    // The prover can work this out for most types of id, but a caller's release needs it for all.
    invariant are_members(removed, rows, moves)
      and are_in_reading_order(removed, rows)
      and every id in removed { position_of(rows, id) < done }

    out.extend(rows[done..move.run.start])
    for at in move.run.start..move.run.end {
      // Rows are only ever taken from further down the old list.
      invariant are_in_old_order(out, rows)
      invariant every row in out {
        position_of(rows, row.id) < at and is_lifted(row, rows, moves)
      }

      invariant every id: Id {
        copies(out, id) + removed.count_of(id) == copies(rows[..at], id)
      }

      // This is here for the same reason.
      invariant are_members(removed, rows, moves)
        and are_in_reading_order(removed, rows)
        and every id in removed { position_of(rows, id) < at }

      row = rows[at]
      if row.depth == move.run.depth {
        removed.push(row.id)
      } else {
        out.push(Row { ..row, depth: row.depth - 1 })
      }
    }

    done = move.run.end
  }

  out.extend(rows[done..])
  out
}

// The claims above are written in these terms.

// The new rows are what this command's rewrite gives, with these ids for its groups.
pub spec fn are_rewritten<Id: Key + Copy + Owned>(
  new_rows: [Row<Id>],
  rows: [Row<Id>],
  moves: [Move],
  command: Command<Id>,
  added: [Id],
) -> Bool {
  match command {
    :indent | :outdent(:adopt) => are_shifted(new_rows, rows, moves)
    :outdent(:stay) | :move_up | :move_down | :move_to(_) => are_relocated(new_rows, rows, moves)
    :group(_) => are_grouped(new_rows, rows, moves, added)
    :group_together(id) =>
      are_gathered(new_rows, rows, moves, id) and added.size == Int(not moves.is_empty())
    :dissolve => are_dissolved(new_rows, rows, moves)
  }
}

// Each group that the command makes has an id, and takes the place of one of its runs.
spec fn suit_groups<Id: Key + Copy + Owned>(moves: [Move], command: Command<Id>) -> Bool {
  match command {
    :group(ids) => moves.size <= ids.size
      and every move in moves { move.depth == move.run.depth + 1 }
    :group_together(_) => share_a_group(moves)
    else => true
  }
}

pub spec fn are_shifted<Id: Key + Copy + Owned>(
  new_rows: [Row<Id>],
  rows: [Row<Id>],
  moves: [Move],
) -> Bool {
  new_rows.size == rows.size and every at, row in new_rows { is_shifted(row, rows, moves, at) }
}

pub spec fn are_relocated<Id: Key + Copy + Owned>(
  new_rows: [Row<Id>],
  rows: [Row<Id>],
  moves: [Move],
) -> Bool {
  (every row in new_rows { is_shifted(row, rows, moves, position_of(rows, row.id)) })
    and every later in 0..new_rows.size {
      every earlier in 0..later {
        one = position_of(rows, new_rows[earlier].id)
        other = position_of(rows, new_rows[later].id)
        turn_of(moves, one).precedes(turn_of(moves, other))
      }
    }
}

pub spec fn are_grouped<Id: Key + Copy + Owned>(
  new_rows: [Row<Id>],
  rows: [Row<Id>],
  moves: [Move],
  ids: [Id],
) -> Bool {
  ids.size == moves.size
    and are_in_old_order(new_rows, rows)
    and are_old_or_groups(new_rows, rows, moves, moves.size)
    and every index, move in moves {
      at = move.run.start + index
      at + 1 < new_rows.size
        and move.run.start < rows.size
        and new_rows[at] == Row { id: ids[index], depth: move.run.depth }
        and new_rows[at + 1].id == rows[move.run.start].id
    }
}

pub spec fn are_gathered<Id: Key + Copy + Owned>(
  new_rows: [Row<Id>],
  rows: [Row<Id>],
  moves: [Move],
  id: Id,
) -> Bool {
  first = moves.first() else return are_relocated(new_rows, rows, moves)
  group_at = position_of(new_rows, id)
  new_rows.get(group_at) is some(group)
    and group.depth == first.depth - 1
    and group.takes_children
    and group_at + 1 < new_rows.size
    and position_of(rows, new_rows[group_at + 1].id) == first.run.start
    and (every at, row in new_rows {
      at == group_at or is_shifted(row, rows, moves, position_of(rows, row.id))
    })
    and every later in 0..new_rows.size {
      every earlier in 0..later {
        one = turn_of(moves, position_of(rows, new_rows[earlier].id))
        other = turn_of(moves, position_of(rows, new_rows[later].id))
        earlier == group_at or later == group_at or one.precedes(other)
      }
    }
}

pub spec fn are_dissolved<Id: Key + Copy + Owned>(
  new_rows: [Row<Id>],
  rows: [Row<Id>],
  moves: [Move],
) -> Bool {
  are_in_old_order(new_rows, rows) and every row in new_rows { is_lifted(row, rows, moves) }
}

// Each id is that of a member of one of the moves' runs.
pub spec fn are_members<Id: Key + Copy + Owned>(ids: [Id], rows: [Row<Id>], moves: [Move]) -> Bool {
  every id in ids {
    any move in moves { move.run.has_member(rows, id) }
  }
}

// The moves' runs are in the list, in reading order.
pub spec fn are_in<Id: Key + Copy + Owned>(moves: [Move], rows: [Row<Id>]) -> Bool {
  never_overlap(moves) and every move in moves { move.run.is_in(rows) and move.depth <= rows.size }
}

// The move whose run holds this row.
pub spec fn move_at(moves: [Move], at: Int) -> Move? {
  claim if result is some(move) { moves.has(move) and move.run.start <= at < move.run.end }
  claim every move in moves {
    if never_overlap(moves) and move.run.start <= at < move.run.end { result == move }
  }

  moves.first_where(move => move.run.start <= at < move.run.end)
}

// The row is the old one at this position, at the depth that the moves give it.
pub spec fn is_shifted<Id: Key + Copy + Owned>(
  row: Row<Id>,
  rows: [Row<Id>],
  moves: [Move],
  at: Int,
) -> Bool {
  levels = if move_at(moves, at) is some(move) { move.depth - move.run.depth } else { 0 }
  0 <= at < rows.size
    and row.id == rows[at].id
    and row.takes_children == rows[at].takes_children
    and row.depth == rows[at].depth + levels
}

pub spec fn turn_of(moves: [Move], at: Int) -> Turn {
  if move_at(moves, at) is some(move) {
    Turn { gap: move.gap, tie: -move.depth, at }
  } else {
    Turn { gap: at, tie: 1, at }
  }
}

spec fn Rank.turn(self, at: Int) -> Turn { Turn { gap: @gap, tie: @tie, at } }

// Leaving aside any that are new, the rows are in the order that they had.
pub spec fn are_in_old_order<Id: Key + Copy + Owned>(new_rows: [Row<Id>], rows: [Row<Id>]) -> Bool {
  every later in 0..new_rows.size {
    was = position_of(rows, new_rows[later].id)
    was < 0 or every earlier in 0..later { position_of(rows, new_rows[earlier].id) < was }
  }
}

// Each row is an old one at its new depth, or the group for one of the first few moves.
spec fn are_old_or_groups<Id: Key + Copy + Owned>(
  new_rows: [Row<Id>],
  rows: [Row<Id>],
  moves: [Move],
  count: Int,
) -> Bool {
  every at, row in new_rows {
    is_shifted(row, rows, moves, position_of(rows, row.id))
      or any index in 0..min(count, moves.size) { at == moves[index].run.start + index }
  }
}

// The row is an old one that wasn't dissolved, and it's a level higher if an ancestor was.
spec fn is_lifted<Id: Key + Copy + Owned>(row: Row<Id>, rows: [Row<Id>], moves: [Move]) -> Bool {
  at = position_of(rows, row.id)
  if at < 0 or row.takes_children != rows[at].takes_children { return false }
  move = move_at(moves, at) else return row.depth == rows[at].depth
  rows[at].depth > move.run.depth and row.depth == rows[at].depth - 1
}

spec fn all_fit<Id: Key + Copy + Owned>(moves: [Move], rows: [Row<Id>], limit: Size) -> Bool {
  every move in moves { move.fits(rows, limit) }
}
