// Carries out a list of edits on an outline's rows.
import ../outline { BadReplay, Edit, Misfit, Row }
import ../proofs/fitting
import ../proofs/naming
import ./draft { Draft }
import ./numbering { Numbering, edit_is_below, name_rows, rows_are_below }
import ./shape { has_no_repeats, is_nested }
import ./stage { is_first_misfit, stage_after }

// The work is done by number, and the new rows are then given their ids back.
pub fn replayed<Id: Key + Copy + Owned>(rows: [Row<Id>], edits: [Edit<Id>]) -> List<Row<Id>>
    fails BadReplay<Id> {
  proved require is_nested(rows) and has_no_repeats(rows)

  spec last = stage_after(rows, edits)
  claim if succeeds { last.is_reached() and last.is_shown_by(result) }
  claim if succeeds { is_nested(result) and has_no_repeats(result) }
  claim if fails fault {
    not last.is_reached()
      and fault is :does_not_fit(position, reason)
      and is_first_misfit(rows, edits, position, reason)
  }

  var numbering = Numbering<Id>.new()
  before = numbering.number_rows(rows)
  numbered_edits = numbering.number_edits(edits)
  ids = numbering.ids
  proof naming.shape_is_kept(before, rows, ids)
  after = replayed_by_number(before, numbered_edits, ids.size) catch bad {
    proof naming.misfit_is_kept(before, numbered_edits, rows, edits, ids, bad.position, bad.reason)
    proof if last.is_reached() { fitting.earlier_is_reached(rows, edits, bad.position + 1) }
    fail :does_not_fit(bad.position, bad.reason)
  }

  named = name_rows(after, ids)
  proof naming.shape_is_kept(after, named, ids)
  proof naming.result_is_kept(before, numbered_edits, after, rows, edits, named, ids)
  named
}

data BadEdit { position: Size, reason: Misfit }

// Every number is less than count.
fn replayed_by_number(rows: [Row<Size>], edits: [Edit<Size>], count: Size) -> List<Row<Size>>
    fails BadEdit {
  proved require is_nested(rows) and has_no_repeats(rows) and rows_are_below(rows, count)
  proved require every change in edits { edit_is_below(change, count) }
  claim if fails bad { is_first_misfit(rows, edits, bad.position, bad.reason) }
  claim if succeeds {
    stage_after(rows, edits).is_reached() and stage_after(rows, edits).is_shown_by(result)
  }

  claim if succeeds {
    is_nested(result) and has_no_repeats(result) and rows_are_below(result, count)
  }

  var draft = Draft.new(rows, count)
  for position, change in edits {
    invariant draft.stage == stage_after(rows, edits[..position])

    if draft.misfit(change) is some(reason) { fail BadEdit { position, reason } }
    draft.perform(change)
  }

  draft.rows()
}
