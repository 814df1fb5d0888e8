// What each edit should do, and when it doesn't fit, as README.md tells it. This is only for the
// claims. It's never run, and mustn't share code with the draft that it judges.
import ../outline { Edit, Misfit, Row, Spot }
import ./shape { has_no_repeats, id_at, is_nested, parent_of, position_of, previous_sibling_of }

// An outline as it stands after some edits.
pub spec type Stage<Id: Key + Copy + Owned> = start(List<Row<Id>>) | after(Stage<Id>, Edit<Id>)

// All that there is to say of a node. The placements of its nodes leave only one possible outline.
pub spec data Placement<Id: Key + Copy + Owned> { spot: Spot<Id>, takes_children: Bool }

pub spec fn stage_after<Id: Key + Copy + Owned>(rows: [Row<Id>], edits: [Edit<Id>]) -> Stage<Id> {
  last = edits.last() else return :start(rows)
  :after(stage_after(rows, edits[..edits.size - 1]), last)
}

// It began as an outline, and every edit has fitted.
pub spec fn Stage.is_reached(self) -> Bool {
  match self {
    :start(rows) => is_nested(rows) and has_no_repeats(rows)
    :after(earlier, change) => earlier.is_reached() and earlier.misfit(change) is none
  }
}

// The edits before this position fit, and the one that's there doesn't, for this reason.
pub spec fn is_first_misfit<Id: Key + Copy + Owned>(
  rows: [Row<Id>],
  edits: [Edit<Id>],
  position: Int,
  reason: Misfit,
) -> Bool {
  change = edits.get(position) else return false
  stage = stage_after(rows, edits[..position])
  stage.is_reached() and stage.misfit(change) == reason
}

// The rows have just this stage's nodes, each at its spot.
pub spec fn Stage.is_shown_by(self, rows: [Row<Id>]) -> Bool {
  every id: Id { @placement(id) == placement_in(rows, id) }
}

// This is none if the node isn't there.
pub spec fn Stage.placement(self, id: Id) -> Placement<Id>? {
  match self {
    :start(rows) => placement_in(rows, id)
    :after(earlier, change) => effect(change, id, earlier.placement(id))
  }
}

pub spec fn placement_in<Id: Key + Copy + Owned>(rows: [Row<Id>], id: Id) -> Placement<Id>? {
  at = position_of(rows, id)
  if at < 0 { return none }
  Placement { spot: spot_of(rows, at), takes_children: rows[at].takes_children }
}

pub spec fn spot_of<Id: Key + Copy + Owned>(rows: [Row<Id>], at: Int) -> Spot<Id> {
  Spot {
    parent: id_at(rows, parent_of(rows, at)),
    previous: id_at(rows, previous_sibling_of(rows, at)),
  }
}

// What an edit does to any one node.
pub spec fn effect<Id: Key + Copy + Owned>(
  change: Edit<Id>,
  id: Id,
  was: Placement<Id>?,
) -> Placement<Id>? {
  node = node_of(change)
  if id == node {
    return match change {
      :insert(_, takes_children, to) => Placement { spot: to, takes_children }
      :move(_, _, to) => Placement { spot: to, takes_children: (try was).takes_children }
      :remove(..) => none
    }
  }

  // The sibling after the node closes the gap that it leaves, and one at its new spot makes way.
  Placement { spot, takes_children } = try was
  var previous = spot.previous
  if spot_left(change) is some(from) and previous == some(node) { previous = from.previous }
  if spot_reached(change) is some(to) and to.parent == spot.parent and to.previous == previous {
    previous = some(node)
  }

  Placement { spot: Spot { parent: spot.parent, previous }, takes_children }
}

// The first reason why the edit doesn't fit, or none if it does.
pub spec fn Stage.misfit(self, change: Edit<Id>) -> Misfit? {
  opaque

  node = node_of(change)
  new_parent = spot_reached(change)?.parent
  if not (change is :insert(..) or @has(node)) { return :unknown_node }
  if not (@knows(spot_left(change)) and @knows(spot_reached(change))) { return :unknown_node }
  if change is :insert(..) and @has(node) { return :id_in_use }
  if @is_out_of_date(change) { return :out_of_date }
  if new_parent is some(parent) and @is_within(parent, node) { return :inside_itself }
  if new_parent is some(parent) and not @takes_children(parent) { return :takes_no_children }
  if change is :remove(..) and @has_children(node) { return :has_children }
  none
}

pub spec fn Stage.is_out_of_date(self, change: Edit<Id>) -> Bool {
  node = node_of(change)
  (spot_left(change) is some(from) and @placement(node)?.spot != some(from))
    or (change is :remove(_, takes_children, _) and takes_children != @takes_children(node))
    or (spot_reached(change) is some(to)
      and to.previous is some(sibling)
      and (sibling == node or @parent(sibling) != to.parent))
}

pub spec fn Stage.has(self, id: Id) -> Bool { @placement(id) is not none }
pub spec fn Stage.parent(self, id: Id) -> Id? { (try @placement(id)).spot.parent }
pub spec fn Stage.previous(self, id: Id) -> Id? { (try @placement(id)).spot.previous }
pub spec fn Stage.takes_children(self, id: Id) -> Bool { @placement(id)?.takes_children else false }

// Any node that the spot names is there.
pub spec fn Stage.knows(self, spot: Spot<Id>?) -> Bool {
  named = spot else return true
  (if named.parent is some(id) { @has(id) }) and if named.previous is some(id) { @has(id) }
}

pub spec fn Stage.has_children(self, node: Id) -> Bool {
  any id: Id { @parent(id) == some(node) }
}

// A count with no upper limit.
pub spec data Steps { count: Int }

// The start is this node, or one of its descendants.
pub spec fn Stage.is_within(self, start: Id, node: Id) -> Bool {
  any steps: Steps { @ancestor(start, steps.count) == some(node) }
}

// Where this many steps from parent to parent lead, or none if that's past the top level.
pub spec fn Stage.ancestor(self, start: Id, steps: Int) -> Id? {
  decreases steps

  if steps <= 0 { some(start) } else { @parent(try @ancestor(start, steps - 1)) }
}

pub spec fn node_of<Id: Key + Copy + Owned>(change: Edit<Id>) -> Id {
  match change {
    :insert(id, _, _) | :move(id, _, _) | :remove(id, _, _) => id
  }
}

pub spec fn spot_left<Id: Key + Copy + Owned>(change: Edit<Id>) -> Spot<Id>? {
  match change {
    :insert(..) => none
    :move(_, from, _) | :remove(_, _, from) => from
  }
}

pub spec fn spot_reached<Id: Key + Copy + Owned>(change: Edit<Id>) -> Spot<Id>? {
  match change {
    :insert(_, _, to) | :move(_, _, to) => to
    :remove(..) => none
  }
}

// The undoing edits are the opposites of the others, last first.
pub spec fn are_reversed<Id: Key + Copy + Owned>(undo: [Edit<Id>], edits: [Edit<Id>]) -> Bool {
  undo.size == edits.size
    and every at, change in undo { change == opposite(edits[edits.size - 1 - at]) }
}

pub spec fn opposite<Id: Key + Copy + Owned>(change: Edit<Id>) -> Edit<Id> {
  match change {
    :insert(id, takes_children, spot) => :remove(id, takes_children, spot)
    :move(id, from, to) => :move(id, to, from)
    :remove(id, takes_children, spot) => :insert(id, takes_children, spot)
  }
}
