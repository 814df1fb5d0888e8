// An outline that's partway through a list of edits. Its nodes are numbers, and are linked to their
// relatives, so an edit takes the same time however many siblings or descendants a node has.
import ../outline { Edit, Misfit, Row, Spot }
import ./links { link_rows }

data Slot {
  is_present: Bool = false,
  takes_children: Bool = false,
  spot: Spot<Size> = Spot {},
  first_child: Size? = none,
  next_sibling: Size? = none,
}

// There's a slot for each number that the edits may name, whether or not that node is present.
pub type Draft { slots: List<Slot>, first: Size? = none }

pub fn Draft.new(rows: [Row<Size>], count: Size) -> Draft {
  var draft = Draft { slots: List.filled(count, Slot {}) }
  for at, spot in find_spots(rows) {
    draft.perform(:insert(rows[at].id, rows[at].takes_children, spot))
  }

  draft
}

// Returns the spot of each row.
pub fn find_spots(rows: [Row<Size>]) -> List<Spot<Size>> {
  link_rows(rows).map(link => Spot {
    parent: link.parent.map(at => rows[at].id),
    previous: link.previous_sibling.map(at => rows[at].id),
  })
}

pub fn Draft.has(self, node: Size) -> Bool { @slots[node].is_present }
pub fn Draft.spot(self, node: Size) -> Spot<Size> { @slots[node].spot }

// Returns the first reason why the edit doesn't fit, or none if it does.
pub fn Draft.misfit(self, change: Edit<Size>) -> Misfit? {
  match change {
    :insert(node, _, to) => {
      if not @knows(to) { return :unknown_node }
      if @has(node) { return :id_in_use }
      @arrival_misfit(node, to)
    }
    :move(node, from, to) => {
      if not (@has(node) and @knows(from) and @knows(to)) { return :unknown_node }
      if @spot(node) != from { return :out_of_date }
      @arrival_misfit(node, to)
    }
    :remove(node, takes_children, from) => {
      slot = @slots[node]
      if not (slot.is_present and @knows(from)) { return :unknown_node }
      if slot.spot != from or slot.takes_children != takes_children { return :out_of_date }
      if slot.first_child is not none { :has_children } else { none }
    }
  }
}

fn Draft.knows(self, spot: Spot<Size>) -> Bool {
  if spot.parent is some(node) and not @has(node) { return false }
  if spot.previous is some(node) { @has(node) } else { true }
}

fn Draft.arrival_misfit(self, node: Size, to: Spot<Size>) -> Misfit? {
  if to.previous is some(sibling) and (sibling == node or @spot(sibling).parent != to.parent) {
    return :out_of_date
  }

  parent = to.parent else return none
  if @is_within(parent, node) { return :inside_itself }
  if @slots[parent].takes_children { none } else { :takes_no_children }
}

// Whether the start is this node, or one of its descendants.
fn Draft.is_within(self, start: Size, node: Size) -> Bool {
  // This spares most edits the climb, which takes as many steps as the start is deep.
  if @slots[node].first_child is none { return start == node }

  var at = start
  for _ in 0..@slots.size {
    if at == node { return true }
    at = @spot(at).parent else break
  }

  false
}

// Carries out an edit that fits.
pub fn Draft.perform(edit self, change: Edit<Size>) {
  match change {
    :insert(node, takes_children, to) => {
      @slots[node].takes_children = takes_children
      @arrive(node, to)
    }
    :move(node, from, to) => {
      @leave(node, from)
      @arrive(node, to)
    }
    :remove(node, _, from) => @leave(node, from)
  }
}

fn Draft.leave(edit self, node: Size, from: Spot<Size>) {
  next = @slots[node].next_sibling
  if next is some(sibling) { @slots[sibling].spot.previous = from.previous }
  @set_occupant(from, next)
  @slots[node].next_sibling = none
  @slots[node].is_present = false
}

fn Draft.arrive(edit self, node: Size, to: Spot<Size>) {
  next = @occupant(to)
  if next is some(sibling) { @slots[sibling].spot.previous = node }
  @set_occupant(to, node)
  @slots[node].next_sibling = next
  @slots[node].spot = to
  @slots[node].is_present = true
}

// Returns the node that's at this spot.
fn Draft.occupant(self, spot: Spot<Size>) -> Size? {
  if spot.previous is some(sibling) { return @slots[sibling].next_sibling }
  if spot.parent is some(parent) { @slots[parent].first_child } else { @first }
}

fn Draft.set_occupant(edit self, spot: Spot<Size>, node: Size?) {
  if spot.previous is some(sibling) {
    @slots[sibling].next_sibling = node
  } else if spot.parent is some(parent) {
    @slots[parent].first_child = node
  } else {
    @first = node
  }
}

// Lists the nodes in reading order. This uses a stack of its own, so any depth is safe.
pub fn Draft.rows(self) -> List<Row<Size>> {
  var rows = List<Row<Size>>(), pending = List<(Size, Size)>()
  if @first is some(node) { pending.push((node, 0)) }
  for _ in 0..@slots.size {
    (node, depth) = pending.pop() else break
    slot = @slots[node]
    rows.push(Row { id: node, depth, takes_children: slot.takes_children })
    if slot.next_sibling is some(sibling) { pending.push((sibling, depth)) }
    if slot.first_child is some(child) { pending.push((child, depth + 1)) }
  }

  rows
}
