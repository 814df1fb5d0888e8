// Shows that edits which fit leave an outline: following parents or previous siblings never leads
// round in a circle, and no two nodes share a spot.
import ../editing/shape { position_of, room_has_a_parent }
import ../editing/stage { Stage, Steps, node_of, spot_reached, stage_after }
import ../outline { Edit, Row, Spot }

// A number that's greater for a node than for its parent.
pub spec fn level<Id: Key + Copy + Owned>(stage: Stage<Id>, id: Id) -> Int {
  claim result >= 0

  match stage {
    :start(rows) => position_of(rows, id) + 1
    // All but the new parent and its ancestors go below it.
    :after(earlier, change) => level(earlier, id)
      + if spot_reached(change)?.parent is some(parent) and not earlier.is_within(parent, id) {
        level(earlier, parent) + 1
      } else {
        0
      }
  }
}

// A number that puts siblings in order. Each edit spreads them out, to leave room between them.
pub spec fn rank<Id: Key + Copy + Owned>(stage: Stage<Id>, id: Id) -> Int {
  claim result >= 0

  match stage {
    :start(rows) => position_of(rows, id) + 1
    :after(earlier, change) if id != node_of(change) => 2 * rank(earlier, id) + 1
    :after(earlier, change) => if spot_reached(change)?.previous is some(sibling) {
      2 * rank(earlier, sibling) + 2
    } else {
      0
    }
  }
}

pub spec fn is_sound<Id: Key + Copy + Owned>(stage: Stage<Id>) -> Bool {
  has_good_parents(stage) and has_good_siblings(stage) and has_ordered_siblings(stage)
}

pub spec fn has_good_parents<Id: Key + Copy + Owned>(stage: Stage<Id>) -> Bool {
  every id: Id {
    if stage.parent(id) is some(parent) {
      stage.takes_children(parent) and level(stage, parent) < level(stage, id)
    }
  }
}

pub spec fn has_good_siblings<Id: Key + Copy + Owned>(stage: Stage<Id>) -> Bool {
  every id: Id {
    if stage.previous(id) is some(sibling) { comes_before(stage, sibling, id) }
  }
}

pub spec fn has_ordered_siblings<Id: Key + Copy + Owned>(stage: Stage<Id>) -> Bool {
  every id: Id {
    every other: Id { are_in_order(stage, other, id) }
  }
}

// If they're siblings, one comes first, and none comes between a node and its previous sibling.
pub spec fn are_in_order<Id: Key + Copy + Owned>(stage: Stage<Id>, other: Id, id: Id) -> Bool {
  if are_siblings(stage, other, id) and other != id and rank(stage, other) <= rank(stage, id) {
    stage.previous(id) is some(sibling) and rank(stage, other) <= rank(stage, sibling)
  }
}

pub spec fn comes_before<Id: Key + Copy + Owned>(stage: Stage<Id>, one: Id, other: Id) -> Bool {
  are_siblings(stage, one, other) and rank(stage, one) < rank(stage, other)
}

pub spec fn are_siblings<Id: Key + Copy + Owned>(stage: Stage<Id>, one: Id, other: Id) -> Bool {
  stage.has(one) and stage.has(other) and stage.parent(one) == stage.parent(other)
}

pub proof fn reached_is_sound<Id: Key + Copy + Owned>(stage: Stage<Id>) {
  require stage.is_reached()
  claim is_sound(stage)

  match stage {
    :start(rows) => starts_sound(rows)
    :after(earlier, change) => {
      reached_is_sound(earlier)
      keeps_good_parents(earlier, change)
      keeps_good_siblings(earlier, change)
    }
  }
}

proof fn starts_sound<Id: Key + Copy + Owned>(rows: [Row<Id>]) {
  spec stage = Stage<Id>.start(rows)

  require stage.is_reached()

  claim is_sound(stage)

  prove every at, row in rows { position_of(rows, row.id) == at }
  prove every at, row in rows {
    if stage.parent(row.id) is some(parent) { stage.takes_children(parent) }
  } by {
    if row.depth > 0 { room_has_a_parent(rows, at, row.depth) }
  }

  prove has_good_parents(stage)
  prove every id: Id {
    every other: Id { are_in_order(stage, other, id) }
  } by {
    if are_siblings(stage, other, id) {
      spec at = position_of(rows, id)
      if rows[at].depth > 0 { room_has_a_parent(rows, at, rows[at].depth) }
    }
  }
}

proof fn keeps_good_parents<Id: Key + Copy + Owned>(stage: Stage<Id>, change: Edit<Id>) {
  spec next = Stage<Id>.after(stage, change)

  require has_good_parents(stage), stage.misfit(change) is none

  claim has_good_parents(next)

  prove every id: Id {
    if next.parent(id) is some(parent) {
      next.takes_children(parent) and level(next, parent) < level(next, id)
    }
  } by {
    if spot_reached(change)?.parent is some(start) { within_goes_up(stage, start, id) }
  }
}

proof fn keeps_good_siblings<Id: Key + Copy + Owned>(stage: Stage<Id>, change: Edit<Id>) {
  spec next = Stage<Id>.after(stage, change)

  require has_good_siblings(stage), has_ordered_siblings(stage), stage.misfit(change) is none

  claim has_good_siblings(next) and has_ordered_siblings(next)

  prove every id: Id {
    if next.previous(id) is some(sibling) { comes_before(next, sibling, id) }
  }

  prove every id: Id {
    every other: Id { are_in_order(next, other, id) }
  } by {
    keeps_order(stage, change, other, id)
  }
}

proof fn keeps_order<Id: Key + Copy + Owned>(
  stage: Stage<Id>,
  change: Edit<Id>,
  other: Id,
  id: Id,
) {
  require has_good_siblings(stage), has_ordered_siblings(stage), stage.misfit(change) is none
  claim are_in_order(Stage<Id>.after(stage, change), other, id)

  spec node = node_of(change)
  prove are_in_order(stage, other, id) and are_in_order(stage, other, node)
  if spot_reached(change)?.previous is some(sibling) {
    prove are_in_order(stage, sibling, id) and are_in_order(stage, sibling, node)
    if stage.previous(id) is some(previous) {
      prove are_in_order(stage, previous, sibling) and are_in_order(stage, sibling, previous)
    }
  }
}

// A node is within itself, and within the parent of anything that it's within.
pub proof fn within_goes_up<Id: Key + Copy + Owned>(stage: Stage<Id>, start: Id, node: Id) {
  claim stage.is_within(start, start)
  claim if stage.is_within(start, node) and stage.parent(node) is some(parent) {
    stage.is_within(start, parent)
  }

  ancestor_is_above(stage, start, Steps { count: 0 })
  prove every steps: Steps {
    if stage.ancestor(start, steps.count) == some(node) and stage.parent(node) is some(parent) {
      stage.is_within(start, parent)
    }
  } by {
    ancestor_is_above(stage, start, Steps { count: max(steps.count, 0) + 1 })
  }
}

pub proof fn ancestor_is_above<Id: Key + Copy + Owned>(stage: Stage<Id>, start: Id, steps: Steps) {
  claim if stage.ancestor(start, steps.count) is some(node) { stage.is_within(start, node) }
}

pub proof fn spots_differ<Id: Key + Copy + Owned>(stage: Stage<Id>, one: Id, other: Id) {
  require is_sound(stage), are_siblings(stage, one, other), one != other
  claim stage.previous(one) != stage.previous(other)
}

// If a node has children, one of them is the first.
pub proof fn has_a_first_child<Id: Key + Copy + Owned>(stage: Stage<Id>, child: Id) {
  require has_good_siblings(stage), stage.has(child)
  claim any first: Id {
    are_siblings(stage, first, child) and stage.previous(first) is none
  }

  decreases rank(stage, child)

  if stage.previous(child) is some(sibling) { has_a_first_child(stage, sibling) }
}

// The levels fall on the way up, so no node is met twice.
pub proof fn levels_fall<Id: Key + Copy + Owned>(
  stage: Stage<Id>,
  start: Id,
  steps: Int,
  more: Int,
) {
  require has_good_parents(stage), 0 <= steps < more
  claim if stage.ancestor(start, more) is some(higher) {
    stage.ancestor(start, steps) is some(lower) and level(stage, higher) < level(stage, lower)
  }

  decreases more

  if steps < more - 1 { levels_fall(stage, start, steps, more - 1) }
}

// A climb that has reached the top without meeting the node never will.
pub proof fn climb_is_over<Id: Key + Copy + Owned>(
  stage: Stage<Id>,
  start: Id,
  node: Id,
  count: Int,
) {
  require has_good_parents(stage), count > 0, stage.ancestor(start, count) is none
  require every steps in 0..count { stage.ancestor(start, steps) != some(node) }
  claim not stage.is_within(start, node)

  prove every steps: Steps { stage.ancestor(start, steps.count) != some(node) } by {
    if steps.count > count { levels_fall(stage, start, count, steps.count) }
  }
}

// A climb can't meet more nodes than there are.
pub proof fn climb_is_short(stage: Stage<Size>, start: Size, count: Int) {
  require has_good_parents(stage), 0 <= count
  require every steps in 0..count { stage.ancestor(start, steps) is some(node) and node < count }
  claim not (stage.ancestor(start, count) is some(node) and node < count)

  if stage.ancestor(start, count) is some(node) and node < count {
    prove every more in 0..=count {
      every steps in 0..more { stage.ancestor(start, steps) != stage.ancestor(start, more) }
    } by {
      levels_fall(stage, start, steps, more)
    }

    pigeonhole_in_range(
      range_list(0, count + 1),
      steps => stage.ancestor(start, steps) else 0,
      0,
      count,
    )
  }
}

// A move does what taking the node out and putting it back would, if its children could wait.
pub proof fn move_is_two_edits<Id: Key + Copy + Owned>(
  stage: Stage<Id>,
  node: Id,
  from: Spot<Id>,
  to: Spot<Id>,
) {
  spec moved = Stage<Id>.after(stage, :move(node, from, to))
  spec taken_out = Stage<Id>.after(stage, :remove(node, true, from))
  spec put_back = Stage<Id>.after(taken_out, :insert(node, stage.takes_children(node), to))

  require stage.has(node)

  claim every id: Id { moved.placement(id) == put_back.placement(id) }
}

// If every edit fits, then so do the first few.
pub proof fn earlier_is_reached<Id: Key + Copy + Owned>(
  rows: [Row<Id>],
  edits: [Edit<Id>],
  count: Int,
) {
  require 0 <= count <= edits.size, stage_after(rows, edits).is_reached()
  claim stage_after(rows, edits[..count]).is_reached()
  decreases edits.size

  if count < edits.size { earlier_is_reached(rows, edits[..edits.size - 1], count) }
}
