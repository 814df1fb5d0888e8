// Makes outlines, selections and places for the tests that try many of them.
import outline { Outline, Place, Row }
import random

// Returns the deepest that a row could be, if it came after these.
fn deepest_next(rows: [Row<Text>]) -> Size {
  last = rows.last() else return 0
  last.depth + Int(last.takes_children)
}

pub fn all_outlines(size: Size) -> List<List<Row<Text>>> {
  if size == 0 { return [[]] }
  var outlines = List<List<Row<Text>>>()
  for rows in all_outlines(size - 1) {
    for depth in 0..=deepest_next(rows) {
      for takes_children in [true, false] {
        outlines.push(rows + [Row { id: "{size}", depth, takes_children }])
      }
    }
  }

  outlines
}

pub fn all_selections(ids: [Text]) -> List<List<Text>> {
  [first, ..] = ids else return [[]]
  others = all_selections(ids[1..])
  others + others.map(selection => selection + [first])
}

pub fn all_places(ids: [Text]) -> List<Place<Text>> {
  var all: List<Place<Text>> = [:top, :bottom]
  for id in ids {
    all.extend([:before(id), :after(id), :first_in(id), :last_in(id)])
  }

  all
}

pub fn larger_outline(edit rng: random.Rng) -> Outline<Text> {
  var rows = List<Row<Text>>()
  for number in 1..=5 + rng.below(12) {
    depth = max(deepest_next(rows) - rng.below(3), 0)
    rows.push(Row { id: "{number}", depth, takes_children: rng.below(5) > 0 })
  }

  Outline.from_rows(rows) catch _ { panic("a test's outline is well formed") }
}

// Long lists of siblings, many of which can't take children, are where runs hold each other back.
pub fn crowded_outline(edit rng: random.Rng) -> Outline<Text> {
  var rows: List<Row<Text>> = [Row { id: "0", depth: 0 }]
  for number in 1..=8 + rng.below(12) {
    step = rng.choice([-1, 0, 0, 0, 0, 0, 0, 1]) else panic("there are steps")
    depth = min(max(rows[number - 1].depth + step, 1), deepest_next(rows))
    rows.push(Row { id: "{number}", depth, takes_children: rng.below(2) == 0 })
  }

  Outline.from_rows(rows) catch _ { panic("a test's outline is well formed") }
}
