// Works out a command's edits, from the rows before and after it.
import ../outline { Edit, Row }
import ../proofs/naming { Renaming }
import ../proofs/progress { Progress }
import ./draft { Draft, find_spots }
import ./numbering { Numbering, edit_is_below, name_edits, rows_are_below }
import ./promises { edits_take_turns, keeps_parent, kinds_are_kept }
import ./rules { Move }
import ./shape { has_no_repeats, is_nested, parent_of, position_of }
import ./stage { node_of, stage_after }

// The work is done by number, and the edits are then given their ids back.
pub fn find_edits<Id: Key + Copy + Owned>(
  before: [Row<Id>],
  after: [Row<Id>],
  moves: [Move],
) -> List<Edit<Id>> {
  proved require is_nested(before) and is_nested(after)
  proved require every move in moves { move.run.end <= before.size }

  // This is a condition and not a requirement, so that no guard depends on it, and a caller's
  // release needn't prove it again.
  claim if is_rearranged(before, after, moves) { are_the_edits(result, before, after, moves) }

  var numbering = Numbering<Id>.new()
  numbered_before = numbering.number_rows(before)
  numbered_after = numbering.number_rows(after)
  ids = numbering.ids
  proof naming.shape_is_kept(numbered_before, before, ids)
  proof naming.shape_is_kept(numbered_after, after, ids)
  numbered_edits = find_numbered_edits(numbered_before, numbered_after, moves, ids.size)
  edits = name_edits(numbered_edits, ids)
  prove if is_rearranged(before, after, moves) { are_the_edits(edits, before, after, moves) } by {
    spec names = Renaming {
      before: numbered_before,
      after: numbered_after,
      named_before: before,
      named_after: after,
      ids,
    }

    naming.rearranging_is_kept(names, moves)
    naming.edits_are_kept(names, moves, numbered_edits, edits)
  }

  edits
}

// Each edit is carried out on a draft, which tells what spot the next one's node leaves. None has
// to be checked first, so the time doesn't depend on the outline's depth.
fn find_numbered_edits(
  before: [Row<Size>],
  after: [Row<Size>],
  moves: [Move],
  count: Size,
) -> List<Edit<Size>> {
  proved require is_nested(before) and rows_are_below(before, count)
  proved require is_nested(after) and rows_are_below(after, count)
  proved require every move in moves { move.run.end <= before.size }
  claim every change in result { edit_is_below(change, count) }
  claim if is_rearranged(before, after, moves) { are_the_edits(result, before, after, moves) }

  is_member = mark_members(before, moves, count)
  var draft = Draft.new(before, count), edits = List<Edit<Size>>()
  var is_kept = List.filled(count, false)
  proof if is_rearranged(before, after, moves) {
    progress.starts_well(Progress { before, after, moves, edits, placed: 0, passed: 0 })
  }

  for at, to in find_spots(after) {
    spec now = Progress { before, after, moves, edits, placed: at, passed: 0 }

    invariant draft.count() == count
      and draft.is_right()
      and draft.stage == stage_after(before, edits)
    invariant is_kept.size == count
      and every node in 0..count { is_kept[node] == (0 <= position_of(after, node) < at) }
    invariant if is_rearranged(before, after, moves) { now.is_sound() }

    row = after[at]
    proof if is_rearranged(before, after, moves) { progress.waits_for_turn(now, row.id) }
    is_kept[row.id] = true
    var change = Edit<Size>.insert(row.id, row.takes_children, to)
    if draft.has(row.id) {
      // Besides the runs' members, only adopted siblings and the children of dissolved nodes get
      // a new parent. Any other node reaches its spot as those around it move.
      from = draft.spot(row.id)
      if from == to or (from.parent == to.parent and not is_member[row.id]) {
        proof if is_rearranged(before, after, moves) { progress.skips_well(now) }
        continue
      }

      change = :move(row.id, from, to)
    }

    proof if is_rearranged(before, after, moves) { progress.places_well(now, change) }
    draft.perform(change)
    edits.push(change)
  }

  for at, row in before {
    spec now = Progress { before, after, moves, edits, placed: after.size, passed: at }

    invariant draft.count() == count
      and draft.is_right()
      and draft.stage == stage_after(before, edits)
    invariant if is_rearranged(before, after, moves) { now.is_sound() }

    if is_kept[row.id] {
      proof if is_rearranged(before, after, moves) { progress.keeps_well(now) }
      continue
    }

    change = Edit<Size>.remove(row.id, row.takes_children, draft.spot(row.id))
    proof if is_rearranged(before, after, moves) {
      progress.waits_for_turn(now, row.id)
      progress.removes_well(now, change)
    }

    draft.perform(change)
    edits.push(change)
  }

  proof if is_rearranged(before, after, moves) {
    progress.ends_well(Progress {
      before,
      after,
      moves,
      edits,
      placed: after.size,
      passed: before.size,
    })
  }

  edits
}

// Says for each number whether that node is a member of a run that moved.
fn mark_members(rows: [Row<Size>], moves: [Move], count: Size) -> List<Bool> {
  proved require rows_are_below(rows, count) and every move in moves { move.run.end <= rows.size }
  claim result.size == count
  claim if has_no_repeats(rows) {
    every at, row in rows { result[row.id] == is_moved_member(rows, moves, at) }
  }

  var is_member = List.filled(count, false)
  for move in moves {
    for at in move.run.start..move.run.end {
      if rows[at].depth == move.run.depth { is_member[rows[at].id] = true }
    }
  }

  is_member
}

// The claims above are written in these terms.

// The edits fit, and lead to the new rows. Each node has one at most, and none that stays has any.
pub spec fn are_the_edits<Id: Key + Copy + Owned>(
  edits: [Edit<Id>],
  before: [Row<Id>],
  after: [Row<Id>],
  moves: [Move],
) -> Bool {
  stage_after(before, edits).is_reached()
    and stage_after(before, edits).is_shown_by(after)
    and edits_take_turns(before, after, edits)
    and every change in edits { not stays(before, after, moves, node_of(change)) }
}

// This is all that the edits need of a command. Siblings that stay keep their order, and a node
// isn't removed along with its parent.
pub spec fn is_rearranged<Id: Key + Copy + Owned>(
  before: [Row<Id>],
  after: [Row<Id>],
  moves: [Move],
) -> Bool {
  is_nested(before)
    and has_no_repeats(before)
    and is_nested(after)
    and has_no_repeats(after)
    and kinds_are_kept(before, after)
    and (every at, row in before {
      position_of(after, row.id) >= 0
        or parent_of(before, at) < 0
        or position_of(after, before[parent_of(before, at)].id) >= 0
    })
    and every at, row in before {
      every earlier in 0..at {
        if parent_of(before, earlier) == parent_of(before, at)
            and stays(before, after, moves, before[earlier].id)
            and stays(before, after, moves, row.id) {
          position_of(after, before[earlier].id) < position_of(after, row.id)
        }
      }
    }
}

// The node keeps its parent, and isn't a member of a run that moved.
pub spec fn stays<Id: Key + Copy + Owned>(
  before: [Row<Id>],
  after: [Row<Id>],
  moves: [Move],
  id: Id,
) -> Bool {
  keeps_parent(before, after, id) and not is_moved_member(before, moves, position_of(before, id))
}

pub spec fn is_moved_member<Id: Key + Copy + Owned>(
  rows: [Row<Id>],
  moves: [Move],
  at: Int,
) -> Bool {
  row = rows.get(at) else return false
  any move in moves {
    move.run.start <= at < move.run.end and row.depth == move.run.depth
  }
}
