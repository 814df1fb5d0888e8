// Shows that what's true of some rows and edits by number is true of them by id.
import ../editing/changes { are_the_edits, is_rearranged, stays }
import ../editing/numbering {
  are_named_edits, are_named_rows, is_name_or_none, is_named_edit, is_named_spot, is_numbering,
}
import ../editing/promises { edit_turn }
import ../editing/rules { Move }
import ../editing/shape { has_no_repeats, is_nested, parent_of, position_of }
import ../editing/stage { Stage, Steps, is_first_misfit, node_of, spot_reached, stage_after }
import ../outline { Edit, Misfit, Row }

// A stage by number, and the same stage by id.
pub spec data Twins<Id: Key + Copy + Owned> {
  numbered: Stage<Size>,
  named: Stage<Id>,
  ids: List<Id>,
}

spec fn Twins.agree(self) -> Bool {
  is_numbering(@ids)
    and (every node, id in @ids { @agree_on(node, id) })
    and (every node: Size {
      if @numbered.has(node) { node < @ids.size }
    })
    and every id: Id {
      if @named.has(id) { @ids.has(id) }
    }
}

spec fn Twins.agree_on(self, node: Size, id: Id) -> Bool {
  placement = @numbered.placement(node) else return not @named.has(id)
  @named.placement(id) is some(named)
    and is_named_spot(placement.spot, named.spot, @ids)
    and placement.takes_children == named.takes_children
}

spec fn Twins.after(self, change: Edit<Size>, named: Edit<Id>) -> Twins<Id> {
  Twins { numbered: :after(@numbered, change), named: :after(@named, named), ids: @ids }
}

pub proof fn shape_is_kept<Id: Key + Copy + Owned>(rows: [Row<Size>], named: [Row<Id>], ids: [Id]) {
  require is_numbering(ids), are_named_rows(rows, named, ids)
  claim is_nested(rows) == is_nested(named) and has_no_repeats(rows) == has_no_repeats(named)
}

// The edits fit by id just when they fit by number, and lead to the same outline.
pub proof fn result_is_kept<Id: Key + Copy + Owned>(
  rows: [Row<Size>],
  edits: [Edit<Size>],
  after: [Row<Size>],
  named_rows: [Row<Id>],
  named_edits: [Edit<Id>],
  named_after: [Row<Id>],
  ids: [Id],
) {
  require is_numbering(ids), are_named_rows(rows, named_rows, ids)
  require are_named_edits(edits, named_edits, ids), are_named_rows(after, named_after, ids)

  spec numbered = stage_after(rows, edits)
  spec named = stage_after(named_rows, named_edits)
  claim if numbered.is_reached() and numbered.is_shown_by(after) {
    named.is_reached() and named.is_shown_by(named_after)
  }

  stages_agree(rows, edits, named_rows, named_edits, ids)
  starts_agree(after, named_after, ids)
  if numbered.is_shown_by(after) {
    placements_carry_over(
      Twins { numbered, named, ids },
      Twins { numbered: :start(after), named: :start(named_after), ids },
    )
  }
}

proof fn placements_carry_over<Id: Key + Copy + Owned>(one: Twins<Id>, other: Twins<Id>) {
  require one.agree(), other.agree(), identical(one.ids, other.ids)
  require every node: Size {
    one.numbered.placement(node) == other.numbered.placement(node)
  }

  claim every id: Id { one.named.placement(id) == other.named.placement(id) }
}

pub proof fn misfit_is_kept<Id: Key + Copy + Owned>(
  rows: [Row<Size>],
  edits: [Edit<Size>],
  named_rows: [Row<Id>],
  named_edits: [Edit<Id>],
  ids: [Id],
  position: Int,
  reason: Misfit,
) {
  require is_numbering(ids), are_named_rows(rows, named_rows, ids)
  require are_named_edits(edits, named_edits, ids), is_first_misfit(rows, edits, position, reason)
  claim is_first_misfit(named_rows, named_edits, position, reason)

  spec numbered = stage_after(rows, edits[..position])
  spec named = stage_after(named_rows, named_edits[..position])
  stages_agree(rows, edits[..position], named_rows, named_edits[..position], ids)
  misfits_agree(Twins { numbered, named, ids }, edits[position], named_edits[position])
}

proof fn stages_agree<Id: Key + Copy + Owned>(
  rows: [Row<Size>],
  edits: [Edit<Size>],
  named_rows: [Row<Id>],
  named_edits: [Edit<Id>],
  ids: [Id],
) {
  require is_numbering(ids), are_named_rows(rows, named_rows, ids)
  require are_named_edits(edits, named_edits, ids)

  spec twins = Twins {
    numbered: stage_after(rows, edits),
    named: stage_after(named_rows, named_edits),
    ids,
  }

  claim twins.agree() and twins.numbered.is_reached() == twins.named.is_reached()

  decreases edits.size

  if edits.is_empty() {
    starts_agree(rows, named_rows, ids)
  } else {
    spec last = edits.size - 1
    spec earlier = Twins {
      numbered: stage_after(rows, edits[..last]),
      named: stage_after(named_rows, named_edits[..last]),
      ids,
    }

    stages_agree(rows, edits[..last], named_rows, named_edits[..last], ids)
    misfits_agree(earlier, edits[last], named_edits[last])
    effects_agree(earlier, edits[last], named_edits[last])
  }
}

proof fn starts_agree<Id: Key + Copy + Owned>(rows: [Row<Size>], named: [Row<Id>], ids: [Id]) {
  spec twins = Twins { numbered: :start(rows), named: :start(named), ids }

  require is_numbering(ids), are_named_rows(rows, named, ids)

  claim twins.agree()
}

proof fn effects_agree<Id: Key + Copy + Owned>(
  twins: Twins<Id>,
  change: Edit<Size>,
  named: Edit<Id>,
) {
  require twins.agree(), is_named_edit(change, named, twins.ids)
  claim twins.after(change, named).agree()

  prove every node, id in twins.ids { twins.after(change, named).agree_on(node, id) } by {
    prove twins.agree_on(node, id)
  }
}

proof fn misfits_agree<Id: Key + Copy + Owned>(
  twins: Twins<Id>,
  change: Edit<Size>,
  named: Edit<Id>,
) {
  require twins.agree(), is_named_edit(change, named, twins.ids)
  claim twins.numbered.misfit(change) == twins.named.misfit(named)

  spec node = node_of(change)
  children_agree(twins, node)
  if spot_reached(change)?.parent is some(parent) { withins_agree(twins, parent, node) }
  prove twins.numbered.is_out_of_date(change) == twins.named.is_out_of_date(named)
}

proof fn children_agree<Id: Key + Copy + Owned>(twins: Twins<Id>, node: Size) {
  require twins.agree(), node < twins.ids.size
  claim twins.numbered.has_children(node) == twins.named.has_children(twins.ids[node])
}

proof fn withins_agree<Id: Key + Copy + Owned>(twins: Twins<Id>, start: Size, node: Size) {
  require twins.agree(), start < twins.ids.size, node < twins.ids.size
  claim twins.numbered.is_within(start, node)
    == twins.named.is_within(twins.ids[start], twins.ids[node])

  prove every steps: Steps {
    (twins.numbered.ancestor(start, steps.count) == some(node))
      == (twins.named.ancestor(twins.ids[start], steps.count) == some(twins.ids[node]))
  } by {
    ancestors_agree(twins, start, steps.count)
  }
}

proof fn ancestors_agree<Id: Key + Copy + Owned>(twins: Twins<Id>, start: Size, steps: Int) {
  require twins.agree(), start < twins.ids.size
  claim is_name_or_none(
    twins.numbered.ancestor(start, steps),
    twins.named.ancestor(twins.ids[start], steps),
    twins.ids,
  )
  decreases steps

  if steps > 0 { ancestors_agree(twins, start, steps - 1) }
}

// The old rows and the new ones, by number and by id.
pub spec data Renaming<Id: Key + Copy + Owned> {
  before: List<Row<Size>>,
  after: List<Row<Size>>,
  named_before: List<Row<Id>>,
  named_after: List<Row<Id>>,
  ids: List<Id>,
}

pub spec fn Renaming.is_faithful(self) -> Bool {
  is_numbering(@ids)
    and are_named_rows(@before, @named_before, @ids)
    and are_named_rows(@after, @named_after, @ids)
}

pub proof fn rearranging_is_kept<Id: Key + Copy + Owned>(names: Renaming<Id>, moves: [Move]) {
  require names.is_faithful(), is_rearranged(names.named_before, names.named_after, moves)
  claim is_rearranged(names.before, names.after, moves)

  shape_is_kept(names.before, names.named_before, names.ids)
  prove every at, row in names.before {
    id = names.named_before[at].id
    parent_of(names.before, at) == parent_of(names.named_before, at)
      and position_of(names.after, row.id) == position_of(names.named_after, id)
      and stays(names.before, names.after, moves, row.id)
        == stays(names.named_before, names.named_after, moves, id)
  } by {
    nodes_agree(names, moves, row.id)
  }
}

pub proof fn edits_are_kept<Id: Key + Copy + Owned>(
  names: Renaming<Id>,
  moves: [Move],
  edits: [Edit<Size>],
  named: [Edit<Id>],
) {
  require names.is_faithful(), are_named_edits(edits, named, names.ids)
  require are_the_edits(edits, names.before, names.after, moves)
  claim are_the_edits(named, names.named_before, names.named_after, moves)

  result_is_kept(
    names.before, edits, names.after, names.named_before, named, names.named_after, names.ids,
  )
  prove every at, change in named {
    node = node_of(edits[at])
    edit_turn(names.named_before, names.named_after, node_of(change))
        == edit_turn(names.before, names.after, node)
      and not stays(names.named_before, names.named_after, moves, node_of(change))
  } by {
    nodes_agree(names, moves, node_of(edits[at]))
  }
}

proof fn nodes_agree<Id: Key + Copy + Owned>(names: Renaming<Id>, moves: [Move], node: Size) {
  require names.is_faithful(), node < names.ids.size

  spec id = names.ids[node]
  claim position_of(names.before, node) == position_of(names.named_before, id)
  claim position_of(names.after, node) == position_of(names.named_after, id)
  claim stays(names.before, names.after, moves, node)
    == stays(names.named_before, names.named_after, moves, id)
}
