// Works out a command's edits, from the rows before and after it, whose ids have been numbered.
import ../outline { Edit, Row }
import ./draft { Draft, find_spots }
import ./numbering { edit_is_below, rows_are_below }
import ./rules { Move }
import ./shape { is_nested }

// Each edit is carried out on a draft, which tells what spot the next one's node leaves. None has
// to be checked first, so the time doesn't depend on the outline's depth.
pub fn find_edits(
  before: [Row<Size>],
  after: [Row<Size>],
  moves: [Move],
  count: Size,
) -> List<Edit<Size>> {
  proved require is_nested(before) and rows_are_below(before, count)
  proved require is_nested(after) and rows_are_below(after, count)
  proved require every move in moves { move.run.end <= before.size }
  claim every change in result { edit_is_below(change, count) }

  is_member = mark_members(before, moves, count)
  var draft = Draft.new(before, count), edits = List<Edit<Size>>()
  var is_kept = List.filled(count, false)
  for at, to in find_spots(after) {
    row = after[at]
    is_kept[row.id] = true
    var change = Edit<Size>.insert(row.id, row.takes_children, to)
    if draft.has(row.id) {
      // Besides the runs' members, only adopted siblings and the children of dissolved nodes get
      // a new parent. Any other node reaches its spot as those around it move.
      from = draft.spot(row.id)
      if from == to or (from.parent == to.parent and not is_member[row.id]) { continue }
      change = :move(row.id, from, to)
    }

    draft.perform(change)
    edits.push(change)
  }

  for row in before {
    if is_kept[row.id] { continue }
    change = Edit<Size>.remove(row.id, row.takes_children, draft.spot(row.id))
    draft.perform(change)
    edits.push(change)
  }

  edits
}

// Says for each number whether that node is a member of a run that moved.
fn mark_members(rows: [Row<Size>], moves: [Move], count: Size) -> List<Bool> {
  proved require rows_are_below(rows, count) and every move in moves { move.run.end <= rows.size }
  claim result.size == count

  var is_member = List.filled(count, false)
  for move in moves {
    for at in move.run.start..move.run.end {
      if rows[at].depth == move.run.depth { is_member[rows[at].id] = true }
    }
  }

  is_member
}
