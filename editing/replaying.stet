// Carries out a list of edits on an outline whose ids have been numbered.
import ../outline { Edit, Misfit, Row }
import ./draft { Draft }
import ./numbering { edit_is_below, rows_are_below }
import ./shape { has_no_repeats, is_nested }
import ./stage { is_first_misfit, stage_after }

pub data BadEdit { position: Size, reason: Misfit }

// Every number is less than count.
pub fn replayed(rows: [Row<Size>], edits: [Edit<Size>], count: Size) -> List<Row<Size>>
    fails BadEdit {
  proved require is_nested(rows) and has_no_repeats(rows) and rows_are_below(rows, count)
  proved require every change in edits { edit_is_below(change, count) }
  claim if fails bad { is_first_misfit(rows, edits, bad.position, bad.reason) }
  claim if succeeds {
    stage_after(rows, edits).is_reached() and stage_after(rows, edits).is_shown_by(result)
  }

  claim if succeeds {
    is_nested(result) and has_no_repeats(result) and rows_are_below(result, count)
  }

  var draft = Draft.new(rows, count)
  for position, change in edits {
    invariant draft.stage == stage_after(rows, edits[..position])

    if draft.misfit(change) is some(reason) { fail BadEdit { position, reason } }
    draft.perform(change)
  }

  draft.rows()
}
