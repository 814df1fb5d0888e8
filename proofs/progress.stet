// Shows that each edit that find_numbered_edits makes fits, and that they lead to the new outline.
import ../editing/changes { are_the_edits, is_rearranged, stays }
import ../editing/promises { edit_turn, edits_take_turns }
import ../editing/rules { Move }
import ../editing/shape { position_of }
import ../editing/stage { Stage, Steps, node_of, spot_of, stage_after }
import ../outline { Edit, Row }
import ./fitting { are_in_order, are_siblings, rank }

// The edits so far have placed the first few of the new rows, and passed the first few of the old.
pub spec data Progress {
  before: List<Row<Size>>,
  after: List<Row<Size>>,
  moves: List<Move>,
  edits: List<Edit<Size>>,
  placed: Int,
  passed: Int,
}

pub spec fn Progress.is_sound(self) -> Bool {
  opaque

  is_rearranged(@before, @after, @moves)
    and 0 <= @placed <= @after.size
    and 0 <= @passed <= @before.size
    and (@passed == 0 or @placed == @after.size)
    and @stage().is_reached()
    and @has_good_nodes(@stage())
    and @has_good_order(@stage())
    and @has_good_edits()
}

spec fn Progress.stage(self) -> Stage<Size> { stage_after(@before, @edits) }
spec fn Progress.first(self) -> Stage<Size> { :start(@before) }
spec fn Progress.last(self) -> Stage<Size> { :start(@after) }

spec fn Progress.has_had_turn(self, node: Size) -> Bool {
  edit_turn(@before, @after, node) < @placed + @passed
}

// Leaving aside its previous sibling, a node is as it was until its turn, and then as it will be.
spec fn Progress.has_good_nodes(self, stage: Stage<Size>) -> Bool {
  every node: Size {
    is_like(stage, if @has_had_turn(node) { @last() } else { @first() }, node)
  }
}

spec fn is_like(stage: Stage<Size>, other: Stage<Size>, node: Size) -> Bool {
  stage.has(node) == other.has(node)
    and stage.parent(node) == other.parent(node)
    and stage.takes_children(node) == other.takes_children(node)
}

// The siblings that won't move again are in their final order.
spec fn Progress.has_good_order(self, stage: Stage<Size>) -> Bool {
  every one: Size {
    every other: Size { @are_ordered(stage, one, other) }
  }
}

spec fn Progress.are_ordered(self, stage: Stage<Size>, one: Size, other: Size) -> Bool {
  if @is_settled(one) and @is_settled(other) and fitting.comes_before(@last(), one, other) {
    rank(stage, one) < rank(stage, other)
  }
}

spec fn Progress.is_settled(self, node: Size) -> Bool {
  @has_had_turn(node) or stays(@before, @after, @moves, node)
}

spec fn Progress.has_good_edits(self) -> Bool {
  edits_take_turns(@before, @after, @edits) and every change in @edits {
    @has_had_turn(node_of(change)) and not stays(@before, @after, @moves, node_of(change))
  }
}

pub proof fn starts_well(now: Progress) {
  require is_rearranged(now.before, now.after, now.moves)
  require now.edits.is_empty(), now.placed == 0, now.passed == 0
  claim now.is_sound()
}

// A node that hasn't had its turn is where it began.
pub proof fn waits_for_turn(now: Progress, node: Size) {
  spec stage = stage_after(now.before, now.edits)

  require now.is_sound(), edit_turn(now.before, now.after, node) == now.placed + now.passed

  claim stage.is_reached() and stage.has(node) == (position_of(now.before, node) >= 0)
  claim stage.parent(node) == Stage<Size>.start(now.before).parent(node)
}

// The next of the new rows needs no edit if it stays, or is at its spot already.
pub proof fn skips_well(now: Progress) {
  require now.is_sound(), now.placed < now.after.size

  spec node = now.after[now.placed].id
  spec next = Progress { ..now, placed: now.placed + 1 }

  require stays(now.before, now.after, now.moves, node)
    or stage_after(now.before, now.edits).placement(node)?.spot
      == some(spot_of(now.after, now.placed))

  claim next.is_sound()

  spec stage = now.stage()
  fitting.reached_is_sound(stage)
  takes_turn(now)
  prove next.has_good_nodes(stage)
  prove every one: Size {
    every other: Size { next.are_ordered(stage, one, other) }
  } by {
    prove now.are_ordered(stage, one, other)
    if not now.is_settled(node) {
      settles_in_order(now, one)
      prove are_in_order(stage, other, node)
    }
  }
}

// The next of the new rows is inserted or moved, straight to its spot.
pub proof fn places_well(now: Progress, change: Edit<Size>) {
  require now.is_sound(), now.placed < now.after.size, is_placing(now, change)

  spec next = Progress { ..now, edits: now.edits + [change], placed: now.placed + 1 }
  claim next.is_sound()

  spec stage = Stage<Size>.after(now.stage(), change)
  prove next.stage() == stage
  takes_turn(now)
  placing_fits(now, change)
  prove next.has_good_nodes(stage)
  prove every one: Size {
    every other: Size { next.are_ordered(stage, one, other) }
  } by {
    settles_in_order(now, one)
  }

  prove next.has_good_edits()
}

pub spec fn is_placing(now: Progress, change: Edit<Size>) -> Bool {
  row = now.after.get(now.placed) else return false
  to = spot_of(now.after, now.placed)
  not stays(now.before, now.after, now.moves, row.id)
    and change
      == if stage_after(now.before, now.edits).placement(row.id) is some(placement) {
        Edit<Size>.move(row.id, placement.spot, to)
      } else {
        Edit<Size>.insert(row.id, row.takes_children, to)
      }
}

proof fn takes_turn(now: Progress) {
  require now.is_sound(), now.placed < now.after.size

  spec node = now.after[now.placed].id
  spec next = Progress { ..now, placed: now.placed + 1 }
  claim position_of(now.after, node) == now.placed and not now.has_had_turn(node)
  claim every other: Size {
    if other != node and (now.first().has(other) or now.last().has(other)) {
      next.has_had_turn(other) == now.has_had_turn(other)
    }
  }

  claim if now.first().has(node) {
    now.first().takes_children(node) == now.last().takes_children(node)
  }
}

// A settled sibling comes before the next new row just if it isn't after that row's previous one.
proof fn settles_in_order(now: Progress, other: Size) {
  require now.is_sound(), now.placed < now.after.size

  spec node = now.after[now.placed].id
  claim if now.is_settled(other) and other != node and are_siblings(now.last(), other, node) {
    (position_of(now.after, other) < now.placed)
      == (now.last().previous(node) is some(previous)
        and rank(now.stage(), other) <= rank(now.stage(), previous))
  }

  fitting.reached_is_sound(now.last())
  prove position_of(now.after, node) == now.placed and are_in_order(now.last(), other, node)
  if now.last().previous(node) is some(previous) {
    prove now.are_ordered(now.stage(), other, previous)
      and now.are_ordered(now.stage(), previous, other)
  }
}

proof fn placing_fits(now: Progress, change: Edit<Size>) {
  require now.is_sound(), now.placed < now.after.size, is_placing(now, change)
  claim now.stage().misfit(change) is none

  spec node = node_of(change)
  fitting.reached_is_sound(now.stage())
  fitting.reached_is_sound(now.last())
  prove position_of(now.after, node) == now.placed
  if now.last().previous(node) is some(previous) {
    prove is_like(now.stage(), now.last(), previous)
  }

  if now.last().parent(node) is some(parent) {
    prove is_like(now.stage(), now.last(), parent)
    prove every steps: Steps { now.stage().ancestor(parent, steps.count) != some(node) } by {
      ancestors_are_placed(now, parent, steps.count)
    }
  }
}

proof fn ancestors_are_placed(now: Progress, start: Size, steps: Int) {
  require now.has_good_nodes(now.stage()), fitting.has_good_parents(now.last())
  require 0 <= position_of(now.after, start) < now.placed, now.passed >= 0
  claim if now.stage().ancestor(start, steps) is some(node) {
    0 <= position_of(now.after, node) < now.placed
  }

  decreases steps

  if steps > 0 { ancestors_are_placed(now, start, steps - 1) }
}

// The next of the old rows is still there.
pub proof fn keeps_well(now: Progress) {
  require now.is_sound(), now.placed == now.after.size, now.passed < now.before.size
  require position_of(now.after, now.before[now.passed].id) >= 0
  claim Progress { ..now, passed: now.passed + 1 }.is_sound()
}

// The next of the old rows is gone, and all its children have moved.
pub proof fn removes_well(now: Progress, change: Edit<Size>) {
  require now.is_sound(), now.placed == now.after.size, now.passed < now.before.size

  spec row = now.before[now.passed]

  require position_of(now.after, row.id) < 0
  require stage_after(now.before, now.edits).placement(row.id) is some(placement)
    and change == Edit<Size>.remove(row.id, row.takes_children, placement.spot)

  spec next = Progress { ..now, edits: now.edits + [change], passed: now.passed + 1 }
  claim next.is_sound()

  spec stage = Stage<Size>.after(now.stage(), change)
  prove next.stage() == stage and position_of(now.before, row.id) == now.passed
  fitting.reached_is_sound(now.stage())
  prove not now.stage().has_children(row.id)
  prove now.stage().misfit(change) is none
  prove next.has_good_nodes(stage)
  prove every one: Size {
    every other: Size { next.are_ordered(stage, one, other) }
  } by {
    prove now.are_ordered(now.stage(), one, other)
  }

  prove next.has_good_edits()
}

// Once every node has its parent and siblings are in order, each has its previous sibling too.
pub proof fn ends_well(now: Progress) {
  require now.is_sound(), now.placed == now.after.size, now.passed == now.before.size
  claim are_the_edits(now.edits, now.before, now.after, now.moves)

  spec stage = now.stage()
  spec last = now.last()
  fitting.reached_is_sound(stage)
  fitting.reached_is_sound(last)
  prove every node: Size { is_like(stage, last, node) and now.is_settled(node) }
  prove every node: Size { stage.previous(node) == last.previous(node) } by {
    if stage.previous(node) is some(one) {
      prove now.are_ordered(stage, node, one) and are_in_order(last, one, node)
    }

    if last.previous(node) is some(other) {
      prove now.are_ordered(stage, other, node) and are_in_order(stage, other, node)
      if stage.previous(node) is some(one) { prove now.are_ordered(stage, one, other) }
    }
  }
}
