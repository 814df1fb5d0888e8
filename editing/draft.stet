// An outline that's partway through a list of edits. Its nodes are numbers, and are linked to their
// relatives, so an edit takes the same time however many siblings or descendants a node has.
import ../outline { Edit, Misfit, Row, Spot }
import ../proofs/fitting
import ../proofs/listing { Listing }
import ./links { link_rows }
import ./numbering { edit_is_below, rows_are_below, spot_is_below }
import ./shape { has_no_repeats, is_nested, position_of }
import ./stage {
  Placement, Stage, Steps, effect, node_of, placement_in, spot_left, spot_of, spot_reached,
}

data Slot {
  is_present: Bool = false,
  takes_children: Bool = false,
  spot: Spot<Size> = Spot {},
  first_child: Size? = none,
  next_sibling: Size? = none,
}

// There's a slot for each number that the edits may name, whether or not that node is present.
pub type Draft {
  slots: List<Slot>,
  first: Size? = none,
  pub readonly stage: ProofOnly<Stage<Size>>,
}
  claim (@first else -1) < @slots.size and every slot in @slots { slot.is_below(@slots.size) }

pub fn Draft.new(rows: [Row<Size>], count: Size) -> Draft {
  proved require is_nested(rows) and rows_are_below(rows, count)
  claim result.count() == count and result.stage == Stage<Size>.start(rows) and result.is_right()

  var draft = Draft {
    slots: List.filled(count, Slot {}),
    stage: proof_only(Stage<Size>.start(rows)),
  }

  proof if draft.stage.is_reached() { fitting.reached_is_sound(draft.stage) }
  for at, spot in find_spots(rows) {
    invariant draft.slots.size == count and draft.stage == Stage<Size>.start(rows)
    invariant if draft.stage.is_reached() {
      draft.is_linked() and every node: Size {
        draft.placement(node)
          == if position_of(rows, node) < at { placement_in(rows, node) } else { none }
      }
    }

    prove if draft.stage.is_reached() { draft.spec_occupant(spot) is none } by {
      prove position_of(rows, rows[at].id) == at
      if draft.spec_occupant(spot) is some(other) {
        fitting.spots_differ(draft.stage, other, rows[at].id)
      }
    }

    draft.slots[rows[at].id].takes_children = rows[at].takes_children
    draft.arrive(rows[at].id, spot)
  }

  draft
}

// Returns the spot of each row.
pub fn find_spots(rows: [Row<Size>]) -> List<Spot<Size>> {
  proved require is_nested(rows)
  claim result.size == rows.size and every at, spot in result { spot == spot_of(rows, at) }

  link_rows(rows).map(link => Spot {
    parent: link.parent.map(at => rows[at].id),
    previous: link.previous_sibling.map(at => rows[at].id),
  })
}

pub fn Draft.has(self, node: Size) -> Bool {
  proved require node < @count()
  claim if @is_right() and @stage.is_reached() { result == @stage.has(node) }

  @slots[node].is_present
}

pub fn Draft.spot(self, node: Size) -> Spot<Size> {
  proved require node < @count()
  claim spot_is_below(result, @count())
  claim if @is_right() and @stage.is_reached() and @stage.placement(node) is some(placement) {
    result == placement.spot
  }

  @slots[node].spot
}

// Returns the first reason why the edit doesn't fit, or none if it does.
pub fn Draft.misfit(self, change: Edit<Size>) -> Misfit? {
  proved require edit_is_below(change, @count()) and @is_right() and @stage.is_reached()
  claim result == @stage.misfit(change)

  proof fitting.reached_is_sound(@stage)
  proof @first_child_tells(node_of(change))
  match change {
    :insert(node, _, to) => {
      if not @knows(to) { return :unknown_node }
      if @has(node) { return :id_in_use }
      @arrival_misfit(node, to)
    }
    :move(node, from, to) => {
      if not (@has(node) and @knows(from) and @knows(to)) { return :unknown_node }
      if @spot(node) != from { return :out_of_date }
      @arrival_misfit(node, to)
    }
    :remove(node, takes_children, from) => {
      slot = @slots[node]
      if not (slot.is_present and @knows(from)) { return :unknown_node }
      if slot.spot != from or slot.takes_children != takes_children { return :out_of_date }
      if slot.first_child is not none { :has_children } else { none }
    }
  }
}

fn Draft.knows(self, spot: Spot<Size>) -> Bool {
  proved require spot_is_below(spot, @count())

  if spot.parent is some(node) and not @has(node) { return false }
  if spot.previous is some(node) { @has(node) } else { true }
}

fn Draft.arrival_misfit(self, node: Size, to: Spot<Size>) -> Misfit? {
  proved require node < @count() and spot_is_below(to, @count())
  proved require @is_right() and @stage.is_reached() and @stage.knows(to)

  if to.previous is some(sibling) and (sibling == node or @spot(sibling).parent != to.parent) {
    return :out_of_date
  }

  parent = to.parent else return none
  if @is_within(parent, node) { return :inside_itself }
  if @slots[parent].takes_children { none } else { :takes_no_children }
}

// Whether the start is this node, or one of its descendants.
fn Draft.is_within(self, start: Size, node: Size) -> Bool {
  proved require node < @count() and @is_right() and @stage.is_reached() and @stage.has(start)
  claim result == @stage.is_within(start, node)

  proof fitting.reached_is_sound(@stage)
  proof @first_child_tells(node)
  proof fitting.within_goes_up(@stage, start, node)

  // This spares most edits the climb, which takes as many steps as the start is deep.
  if @slots[node].first_child is none { return start == node }

  var at = start
  for count in 0..@slots.size {
    invariant @stage.ancestor(start, count) == some(at) and @stage.has(at) and at < @slots.size
    invariant every steps in 0..count {
      @stage.ancestor(start, steps) is some(passed) and passed != node and passed < @slots.size
    }

    proof fitting.ancestor_is_above(@stage, start, Steps { count })
    if at == node { return true }
    proof if @stage.parent(at) is none { fitting.climb_is_over(@stage, start, node, count + 1) }
    at = @spot(at).parent else return false
  }

  proof fitting.climb_is_short(@stage, start, @slots.size)
  panic("no node has as many ancestors as there are slots")
}

// Carries out an edit that fits.
pub fn Draft.perform(edit self, change: Edit<Size>) {
  proved require edit_is_below(change, @count())
  claim @count() == (old self).count() and @stage == Stage<Size>.after(old @stage, change)
  claim if (old self).is_right() { @is_right() }

  spec next = Stage<Size>.after(@stage, change)
  spec fits = @is_right() and next.is_reached()
  proof if fits { @can_perform(change) }
  match change {
    :insert(node, takes_children, to) => {
      @slots[node].takes_children = takes_children

      // Without this step the proof needs a long search, which callers' releases would repeat.
      prove if fits { @mirrors(@stage) }
      @arrive(node, to)
      prove if fits { @mirrors(next) }
    }
    :move(node, from, to) => {
      @leave(node, from)

      // Halfway through a move, the draft is as if the node had been removed.
      prove if fits { @mirrors(:after(@stage, :remove(node, true, from))) }
      @arrive(node, to)
      proof if fits { fitting.move_is_two_edits(@stage, node, from, to) }
      prove if fits { @mirrors(next) }
    }
    :remove(node, _, from) => {
      @leave(node, from)
      prove if fits { @mirrors(next) }
    }
  }

  @stage = proof_only(next)
}

fn Draft.leave(edit self, node: Size, from: Spot<Size>) {
  proved require node < @count() and spot_is_below(from, @count())
  claim @count() == (old self).count() and @stage == old @stage
  claim @slots[node].takes_children == (old @slots)[node].takes_children
  claim if (old self).is_linked() and (old self).can_leave(node, from) {
    @is_linked() and every other: Size {
      @placement(other)
        == effect(Edit<Size>.remove(node, true, from), other, (old self).placement(other))
    }
  }

  next = @slots[node].next_sibling
  if next is some(sibling) { @slots[sibling].spot.previous = from.previous }
  @set_occupant(from, next)
  @slots[node].next_sibling = none
  @slots[node].is_present = false
}

fn Draft.arrive(edit self, node: Size, to: Spot<Size>) {
  proved require node < @count() and spot_is_below(to, @count())
  claim @count() == (old self).count() and @stage == old @stage
  claim if (old self).is_linked()
      and (old self).placement(node) is none
      and (old self).has_sibling(node, to) {
    @is_linked() and every other: Size {
      @placement(other) == effect(
        Edit<Size>.insert(node, (old @slots)[node].takes_children, to),
        other,
        (old self).placement(other),
      )
    }
  }

  next = @occupant(to)
  if next is some(sibling) { @slots[sibling].spot.previous = node }
  @set_occupant(to, node)
  @slots[node].next_sibling = next
  @slots[node].spot = to
  @slots[node].is_present = true
}

// Returns the node that's at this spot.
fn Draft.occupant(self, spot: Spot<Size>) -> Size? {
  proved require spot_is_below(spot, @count())

  if spot.previous is some(sibling) { return @slots[sibling].next_sibling }
  if spot.parent is some(parent) { @slots[parent].first_child } else { @first }
}

fn Draft.set_occupant(edit self, spot: Spot<Size>, node: Size?) {
  proved require spot_is_below(spot, @count()) and (node else -1) < @count()

  if spot.previous is some(sibling) {
    @slots[sibling].next_sibling = node
  } else if spot.parent is some(parent) {
    @slots[parent].first_child = node
  } else {
    @first = node
  }
}

// Lists the nodes in reading order. This uses a stack of its own, so any depth is safe.
pub fn Draft.rows(self) -> List<Row<Size>> {
  proved require @is_right() and @stage.is_reached()
  claim is_nested(result) and has_no_repeats(result) and rows_are_below(result, @count())
  claim @stage.is_shown_by(result)

  proof fitting.reached_is_sound(@stage)
  var rows = List<Row<Size>>(), pending = List<(Size, Size)>()
  if @first is some(node) { pending.push((node, 0)) }
  spec var walk = Listing { stage: @stage, rows, pending }
  for count in 0..@slots.size {
    invariant identical(walk, Listing { stage: @stage, rows, pending }) and walk.is_sound()
    invariant rows.size == count and rows_are_below(rows, @slots.size)

    proof listing.top_is_present(walk)
    (node, depth) = pending.pop() else break
    slot = @slots[node]
    rows.push(Row { id: node, depth, takes_children: slot.takes_children })
    if slot.next_sibling is some(sibling) { pending.push((sibling, depth)) }
    if slot.first_child is some(child) { pending.push((child, depth + 1)) }
    spec next = Listing { stage: @stage, rows, pending }
    proof listing.steps_well(walk, next, rows[count], slot.next_sibling, slot.first_child)
    spec walk = next
  }

  proof listing.ends_well(walk, @slots.size)
  rows
}

// The claims above are written in these terms.

pub spec fn Draft.count(self) -> Int { @slots.size }

// As long as every edit has fitted, each node is where the stage has it.
pub spec fn Draft.is_right(self) -> Bool {
  if @stage.is_reached() { @mirrors(@stage) }
}

spec fn Draft.mirrors(self, stage: Stage<Size>) -> Bool {
  @is_linked() and every node: Size { stage.placement(node) == @placement(node) }
}

spec fn Draft.can_leave(self, node: Size, from: Spot<Size>) -> Bool {
  @is_at(node, from)
    and (from.previous is none
      or not @is_at(from.previous, Spot { parent: from.parent, previous: node }))
}

spec fn Draft.placement(self, node: Size) -> Placement<Size>? {
  slot = try @slots.get(node)
  if slot.is_present {
    Placement { spot: slot.spot, takes_children: slot.takes_children }
  } else {
    none
  }
}

// The links down and across lead to just those nodes whose spots lead back.
spec fn Draft.is_linked(self) -> Bool {
  opaque

  @is_at(@first, Spot {}) and every node, slot in @slots {
    @is_at(slot.first_child, Spot { parent: node })
      and @is_at(slot.next_sibling, Spot { parent: slot.spot.parent, previous: node })
      and if slot.is_present {
        @spec_occupant(slot.spot) == some(node) and @has_sibling(node, slot.spot)
      } else {
        slot.next_sibling is none
      }
  }
}

spec fn Draft.is_at(self, node: Size?, spot: Spot<Size>) -> Bool {
  if node is some(found) { @placement(found)?.spot == some(spot) }
}

spec fn Draft.has_sibling(self, node: Size, spot: Spot<Size>) -> Bool {
  sibling = spot.previous else return true
  sibling != node
    and @placement(sibling) is some(placement)
    and placement.spot.parent == spot.parent
}

spec fn Draft.spec_occupant(self, spot: Spot<Size>) -> Size? {
  if spot.previous is some(sibling) { return (try @slots.get(sibling)).next_sibling }
  if spot.parent is some(parent) { (try @slots.get(parent)).first_child } else { @first }
}

spec fn Slot.is_below(self, count: Int) -> Bool {
  spot_is_below(@spot, count) and (@first_child else -1) < count and (@next_sibling else -1) < count
}

proof fn Draft.first_child_tells(self, node: Size) {
  require @is_right(), @stage.is_reached(), fitting.is_sound(@stage), node < @count()
  claim @stage.has_children(node) == (@slots[node].first_child is not none)

  if @slots[node].first_child is some(child) { prove @stage.parent(child) == some(node) }
  prove every child: Size {
    if @stage.parent(child) == some(node) { @slots[node].first_child is not none }
  } by {
    fitting.has_a_first_child(@stage, child)
  }
}

proof fn Draft.can_perform(self, change: Edit<Size>) {
  spec node = node_of(change)

  require @is_right(), Stage<Size>.after(@stage, change).is_reached()

  claim if spot_left(change) is some(from) {
    @can_leave(node, from)
  } else {
    @placement(node) is none
  }

  claim if spot_reached(change) is some(to) { @has_sibling(node, to) }

  fitting.reached_is_sound(@stage)
}
