// Shows that reversed edits fit, and take an outline back through the stages that it came by.
import ../editing/shape { has_no_repeats, is_nested, parent_of, position_of }
import ../editing/stage {
  Stage, Steps, are_reversed, node_of, opposite, spot_left, spot_of, stage_after,
}
import ../outline { Edit, Outline, Row }
import ./fitting { has_good_parents, is_sound, level }

spec fn have_same_placements<Id: Key + Copy + Owned>(one: Stage<Id>, other: Stage<Id>) -> Bool {
  every id: Id { one.placement(id) == other.placement(id) }
}

// The reversed edits fit, and the only outline that they can lead to is the first one.
pub proof fn leads_only_back<Id: Key + Copy + Owned>(
  before: [Row<Id>],
  edits: [Edit<Id>],
  after: [Row<Id>],
  undo: [Edit<Id>],
) {
  require stage_after(before, edits).is_reached(), stage_after(before, edits).is_shown_by(after)
  require is_nested(before), has_no_repeats(before), is_nested(after), has_no_repeats(after)
  require are_reversed(undo, edits)

  spec last = stage_after(after, undo)
  claim last.is_reached()
  claim every other: Outline<Id> {
    if last.is_shown_by(other.rows) { other.rows == before }
  }

  goes_back(before, edits, after, undo, edits.size)
  prove every other: Outline<Id> {
    if last.is_shown_by(other.rows) { other.rows == before }
  } by {
    only_one_outline(last, other.rows, before)
  }
}

// The first few of the reversed edits undo the last few of the others.
proof fn goes_back<Id: Key + Copy + Owned>(
  before: [Row<Id>],
  edits: [Edit<Id>],
  after: [Row<Id>],
  undo: [Edit<Id>],
  count: Int,
) {
  require stage_after(before, edits).is_reached(), stage_after(before, edits).is_shown_by(after)
  require is_nested(after),
    has_no_repeats(after),
    are_reversed(undo, edits),
    0 <= count <= edits.size

  spec left = edits.size - count
  claim stage_after(after, undo[..count]).is_reached()
    and stage_after(before, edits[..left]).is_reached()
  claim have_same_placements(stage_after(after, undo[..count]), stage_after(before, edits[..left]))

  decreases count

  if count > 0 {
    goes_back(before, edits, after, undo, count - 1)
    spec earlier = stage_after(before, edits[..left])
    spec now = stage_after(after, undo[..count - 1])
    fitting.reached_is_sound(earlier)
    opposite_fits(earlier, edits[left], now)
    opposite_undoes(earlier, edits[left], now)
  }
}

proof fn opposite_fits<Id: Key + Copy + Owned>(
  earlier: Stage<Id>,
  change: Edit<Id>,
  now: Stage<Id>,
) {
  require is_sound(earlier),
    earlier.misfit(change) is none,
    have_same_placements(now, :after(earlier, change))
  claim now.misfit(opposite(change)) is none

  spec node = node_of(change)
  if spot_left(change)?.parent is some(parent) {
    prove every steps: Steps { now.ancestor(parent, steps.count) != some(node) } by {
      ancestors_stay_above(earlier, change, now, parent, steps.count)
    }
  }
}

// Nothing above the node's old parent has moved.
proof fn ancestors_stay_above<Id: Key + Copy + Owned>(
  earlier: Stage<Id>,
  change: Edit<Id>,
  now: Stage<Id>,
  parent: Id,
  steps: Int,
) {
  require has_good_parents(earlier), have_same_placements(now, :after(earlier, change))
  require earlier.parent(node_of(change)) == some(parent)
  claim if now.ancestor(parent, steps) is some(id) {
    level(earlier, id) < level(earlier, node_of(change))
  }

  decreases steps

  if steps > 0 {
    ancestors_stay_above(earlier, change, now, parent, steps - 1)
  }
}

proof fn opposite_undoes<Id: Key + Copy + Owned>(
  earlier: Stage<Id>,
  change: Edit<Id>,
  now: Stage<Id>,
) {
  require is_sound(earlier),
    earlier.misfit(change) is none,
    have_same_placements(now, :after(earlier, change))
  claim have_same_placements(:after(now, opposite(change)), earlier)
}

// The placements of its nodes leave only one possible outline.
pub proof fn only_one_outline<Id: Key + Copy + Owned>(
  stage: Stage<Id>,
  rows: [Row<Id>],
  other: [Row<Id>],
) {
  require is_nested(rows), has_no_repeats(rows), stage.is_shown_by(rows)
  require is_nested(other), has_no_repeats(other), stage.is_shown_by(other)
  claim rows == other

  rows_agree(stage, rows, other, min(rows.size, other.size))
  prove if rows.size > other.size { stage.has(rows[other.size].id) }
  prove if other.size > rows.size { stage.has(other[rows.size].id) }
}

proof fn rows_agree<Id: Key + Copy + Owned>(
  stage: Stage<Id>,
  rows: [Row<Id>],
  other: [Row<Id>],
  count: Int,
) {
  require is_nested(rows), has_no_repeats(rows), stage.is_shown_by(rows)
  require is_nested(other), has_no_repeats(other), stage.is_shown_by(other)
  require 0 <= count <= min(rows.size, other.size)
  claim every at in 0..count { rows[at] == other[at] }
  decreases count

  if count > 0 {
    rows_agree(stage, rows, other, count - 1)

    // If the next rows differed, each would have to be deeper than the other.
    only_a_deeper_row_comes_first(stage, rows, other, count - 1)
    only_a_deeper_row_comes_first(stage, other, rows, count - 1)
  }
}

proof fn only_a_deeper_row_comes_first<Id: Key + Copy + Owned>(
  stage: Stage<Id>,
  rows: [Row<Id>],
  other: [Row<Id>],
  at: Int,
) {
  require is_nested(rows), has_no_repeats(rows), stage.is_shown_by(rows)
  require is_nested(other), has_no_repeats(other), stage.is_shown_by(other)
  require 0 <= at < min(rows.size, other.size),
    every earlier in 0..at { rows[earlier] == other[earlier] }
  claim other[at] == rows[at] or other[at].depth > rows[at].depth

  spec there = position_of(other, rows[at].id)
  prove there >= at and spot_of(other, there) == spot_of(rows, at)
  prove parent_of(other, there) == parent_of(rows, at)
}
