// Carries out a list of edits on an outline whose ids have been numbered.
import ../outline { Edit, Misfit, Row }
import ./draft { Draft }

pub data BadEdit { position: Size, reason: Misfit }

// Every number is less than count.
pub fn replayed(rows: [Row<Size>], edits: [Edit<Size>], count: Size) -> List<Row<Size>>
    fails BadEdit {
  var draft = Draft.new(rows, count)
  for position, change in edits {
    if draft.misfit(change) is some(reason) { fail BadEdit { position, reason } }
    draft.perform(change)
  }

  draft.rows()
}

// Returns the position of the first row that's past the limit, and is new or deeper than it was.
pub fn find_too_deep(before: [Row<Size>], after: [Row<Size>], count: Size, limit: Size) -> Size? {
  var deepest_allowed = List.filled(count, limit)
  for row in before { deepest_allowed[row.id] = max(limit, row.depth) }
  after.find_where(row => row.depth > deepest_allowed[row.id])
}
