// Replays edits that may or may not fit. Each answer has to match the model's, and whatever
// succeeds has to be an outline that the reversed edits take back to the start.
import outline { Edit, Misfit, Outline, Spot }
import random
import ./checks { check_undo }
import ./generators { all_outlines, crowded_outline }
import ./model { Model }

fn check(tree: Outline<Text>, edits: [Edit<Text>], depth_limit: Size?) {
  var model = Model.new(tree.rows, depth_limit)
  model.replay(edits) catch expected {
    expect tree.replay(edits, depth_limit) fails refusal and refusal == expected
    return
  }

  after = tree.replay(edits, depth_limit)
  expect after.rows == model.rows()
  expect Outline.from_rows(after.rows) succeeds
  check_undo(tree, edits, after, depth_limit)

  inserted: List<Text> =
    edits.filter_map(change => if change is :insert(id, ..) { id } else { none })
  removed: List<Text> =
    edits.filter_map(change => if change is :remove(id, ..) { id } else { none })
  expect (after.ids() + removed).sorted() == (tree.ids() + inserted).sorted()
}

fn all_spots(ids: [Text]) -> List<Spot<Text>> {
  choices: List<Text?> = [none] + ids.map(id => some(id))
  choices.flat_map(parent => choices.map(previous => Spot { parent, previous }))
}

fn all_edits(ids: [Text]) -> List<Edit<Text>> {
  var edits = List<Edit<Text>>()
  spots = all_spots(ids)
  for id in ids {
    for spot in spots {
      for takes_children in [true, false] {
        edits.extend([:insert(id, takes_children, spot), :remove(id, takes_children, spot)])
      }

      for to in spots { edits.push(:move(id, spot, to)) }
    }
  }

  edits
}

test "every edit is carried out or truly refused, on every outline of up to four nodes" {
  set_time_limit(120s)
  for rows in all_outlines(each(0..5)) {
    tree = Outline.from_rows(rows)
    model = Model.new(rows, none)
    for change in all_edits(tree.ids() + ["x"]) {
      check(tree, [change], none)
      if model.misfits(change).is_empty() {
        for limit in 0..rows.size { check(tree, [change], limit) }
      }
    }
  }
}

// Most of an edit's parts are right, so that a list gets a long way before one doesn't fit.
fn likely_edit(edit rng: random.Rng, model: Model) -> Edit<Text> {
  rows = model.rows()
  var to = Spot<Text> {}
  if rng.choice(rows) is some(row) {
    to = match rng.below(8) {
      0 => Spot { previous: row.id }
      1..=3 => Spot { parent: row.id }
      else => Spot { ..model.spot(row.id), previous: row.id }
    }
  }

  // These ids may be new, present or removed.
  any_id = "{rng.below(24)}"
  row = rng.choice(rows) else return :insert(any_id, true, to)
  match rng.below(8) {
    0 | 1 => :insert(any_id, rng.below(4) > 0, to)
    2 => :remove(row.id, row.takes_children, model.spot(row.id))
    3 => :move(any_id, model.spot(row.id), to)
    else => :move(row.id, model.spot(row.id), to)
  }
}

// The seed is fixed, so that the counts can't fall short by chance.
test "long lists of edits match the model, and every reason comes up often" {
  var rng = random.new(1), times = Map<Misfit, Int>()
  for _ in 0..200 {
    tree = crowded_outline(edit rng)
    var model = Model.new(tree.rows, none), edits = List<Edit<Text>>()
    for _ in 0..50 {
      change = likely_edit(edit rng, model)
      check(tree, edits + [change], Size.of(rng.below(8) - 2))
      if model.misfits(change).first() is some(reason) {
        times.increment(reason)
      } else {
        model.perform(change)
        edits.push(change)
      }
    }
  }

  for reason in Misfit.all { expect (times.get(reason) else 0) >= 100 }
}
