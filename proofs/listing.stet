// Shows that the walk in Draft.rows lists each node once, at its spot.
import ../editing/numbering { rows_are_below }
import ../editing/shape {
  has_no_repeats, has_room, id_at, ignores_later_row, is_nested, last_shallower, position_of,
}
import ../editing/stage { Placement, Stage, spot_of }
import ../outline { Row, Spot }
import ./fitting { is_sound, level, rank }

// The rows so far, and the nodes that wait on the stack, each with its depth.
pub spec data Listing { stage: Stage<Size>, rows: List<Row<Size>>, pending: List<(Size, Size)> }

pub spec fn Listing.is_sound(self) -> Bool {
  opaque

  @has_good_rows() and @has_good_entries() and @has_ordered_stack() and @forgets_nothing()
}

spec fn Listing.has_good_rows(self) -> Bool {
  is_nested(@rows) and has_no_repeats(@rows) and every at, row in @rows {
    @stage.placement(row.id)
      == Placement { spot: spot_of(@rows, at), takes_children: row.takes_children }
  }
}

// Each node on the stack would be at its spot if it were the next row.
spec fn Listing.has_good_entries(self) -> Bool {
  every (node, depth) in @pending {
    not @is_listed(node)
      and depth <= @rows.size
      and has_room(@rows, @rows.size, depth)
      and @stage.placement(node)?.spot == some(spot_at(@rows, @rows.size, depth))
  }
}

spec fn Listing.has_ordered_stack(self) -> Bool {
  every upper in 0..@pending.size {
    every lower in 0..upper {
      @pending[lower].1 < @pending[upper].1 and @pending[lower].0 != @pending[upper].0
    }
  }
}

// Once the node that leads to another has a row, the other has one too, or is on the stack.
spec fn Listing.forgets_nothing(self) -> Bool {
  every node: Size {
    if @stage.has(node) and not @is_listed(node) and @is_led_to(node) {
      any entry in @pending { entry.0 == node }
    }
  }
}

spec fn Listing.is_listed(self, node: Size) -> Bool { position_of(@rows, node) >= 0 }

spec fn Listing.is_led_to(self, node: Size) -> Bool {
  if leader(@stage, node) is some(other) { @is_listed(other) }
}

// The walk gets to a node from its previous sibling, or else from its parent.
spec fn leader(stage: Stage<Size>, node: Size) -> Size? {
  stage.previous(node) else stage.parent(node)
}

// These are the only nodes that this one leads to.
pub spec fn leads_to(stage: Stage<Size>, node: Size, sibling: Size?, child: Size?) -> Bool {
  every other: Size {
    (sibling == some(other)) == (stage.previous(other) == some(node))
      and (child == some(other))
        == (stage.previous(other) is none and stage.parent(other) == some(node))
  }
}

// The spot that a row of this depth would have in the gap.
spec fn spot_at(rows: [Row<Size>], gap: Int, depth: Int) -> Spot<Size> {
  above = last_shallower(rows, gap, depth + 1)
  Spot {
    parent: id_at(rows, last_shallower(rows, gap, depth)),
    previous: if above >= 0 and rows[above].depth == depth { id_at(rows, above) } else { none },
  }
}

pub proof fn top_is_present(walk: Listing) {
  require walk.is_sound()
  claim every (node, depth) in walk.pending { walk.stage.has(node) and depth <= walk.rows.size }
}

// The node on top of the stack gets a row, and its next sibling and first child take its place.
pub spec fn is_step(
  walk: Listing,
  next: Listing,
  row: Row<Size>,
  sibling: Size?,
  child: Size?,
) -> Bool {
  kept = walk.pending.size - 1
  walk.is_sound()
    and is_sound(walk.stage)
    and next.stage == walk.stage
    and identical(next.rows, walk.rows + [row])
    and walk.pending.last() == (row.id, row.depth)
    and row.takes_children == walk.stage.takes_children(row.id)
    and leads_to(walk.stage, row.id, sibling, child)
    and next.pending.size == kept + Int(sibling is not none) + Int(child is not none)
    and (every at in 0..kept { next.pending[at] == walk.pending[at] })
    and (if sibling is some(node) { next.pending[kept] == (node, row.depth) })
    and if child is some(node) {
      next.pending[next.pending.size - 1].0 == node
        and next.pending[next.pending.size - 1].1 == row.depth + 1
    }
}

pub proof fn steps_well(
  walk: Listing,
  next: Listing,
  row: Row<Size>,
  sibling: Size?,
  child: Size?,
) {
  require is_step(walk, next, row, sibling, child)
  claim next.is_sound()

  keeps_good_rows(walk, next, row, sibling, child)
  keeps_good_entries(walk, next, row, sibling, child)
  prove every node: Size {
    if next.stage.has(node) and not next.is_listed(node) and next.is_led_to(node) {
      any entry in next.pending { entry.0 == node }
    }
  }
}

proof fn keeps_positions(
  walk: Listing,
  next: Listing,
  row: Row<Size>,
  sibling: Size?,
  child: Size?,
) {
  require is_step(walk, next, row, sibling, child)
  claim every node: Size {
    next.is_listed(node) == (node == row.id or walk.is_listed(node))
  }

  claim not walk.is_listed(row.id)
  claim every listed in walk.rows { walk.is_led_to(listed.id) }
  claim every entry in walk.pending { walk.is_led_to(entry.0) }
}

proof fn keeps_good_rows(
  walk: Listing,
  next: Listing,
  row: Row<Size>,
  sibling: Size?,
  child: Size?,
) {
  require is_step(walk, next, row, sibling, child)
  claim next.has_good_rows()

  prove every at, listed in next.rows {
    spot_of(next.rows, at) == spot_at(walk.rows, at, listed.depth)
  }
}

proof fn keeps_good_entries(
  walk: Listing,
  next: Listing,
  row: Row<Size>,
  sibling: Size?,
  child: Size?,
) {
  require is_step(walk, next, row, sibling, child)
  claim next.has_good_entries()

  keeps_positions(walk, next, row, sibling, child)
  spec size = walk.rows.size
  prove every entry in next.pending {
    walk.stage.placement(entry.0)?.spot == some(spot_at(next.rows, size + 1, entry.1))
  } by {
    ignores_later_row(walk.rows, row, size, entry.1)
    ignores_later_row(walk.rows, row, size, entry.1 + 1)
  }

  prove every entry in next.pending { not next.is_listed(entry.0) }
}

// Every node has a row once the stack is empty, or once every number has one.
pub proof fn ends_well(walk: Listing, count: Int) {
  require walk.is_sound(), is_sound(walk.stage), rows_are_below(walk.rows, count)
  require every node: Size {
    if walk.stage.has(node) { node < count }
  }

  require walk.pending.is_empty() or walk.rows.size == count
  claim is_nested(walk.rows) and has_no_repeats(walk.rows) and walk.stage.is_shown_by(walk.rows)

  if walk.pending.is_empty() {
    prove every node: Size {
      if walk.stage.has(node) { walk.is_listed(node) }
    } by {
      node_gets_listed(walk, node)
    }
  } else {
    pigeonhole_in_range(walk.rows, row => row.id, 0, count)
  }
}

proof fn node_gets_listed(walk: Listing, node: Size) {
  require walk.forgets_nothing(),
    is_sound(walk.stage),
    walk.pending.is_empty(),
    walk.stage.has(node)
  claim walk.is_listed(node)
  decreases (height(walk.stage, node), rank(walk.stage, node))

  if leader(walk.stage, node) is some(other) { node_gets_listed(walk, other) }
}

// It's the same for siblings, and less for their parent.
spec fn height(stage: Stage<Size>, node: Size) -> Int {
  if stage.parent(node) is some(parent) { level(stage, parent) + 1 } else { 0 }
}
