// A slow, plain outline, written from the spec's words. It keeps a list of children for each node
// and edits one run at a time, so it shares no method with the package, and calls none of its code.
import outline {
  BadReplay, Blocked, Command, Edit, LaterSiblings, Misfit, Place, Reason, Row, Spot,
}

const top = ""      // Stands for the parent of the top-level nodes.
const marker = "^"  // Holds a place among some siblings while runs move to it.

pub type Model {
  children: Map<Text, List<Text>>,
  takes_no_children: Set<Text>,
  depth_limit: Size?,
  pub readonly blocked: List<Blocked<Text>> = [],
  pub readonly added: List<Text> = [],
  pub readonly removed: List<Text> = [],
}

pub fn Model.new(rows: [Row<Text>], depth_limit: Size?) -> Model {
  var model = Model { children: Map(), takes_no_children: Set(), depth_limit }
  model.children[top] = []
  for at, row in rows {
    parent = rows[..at].last_where(above => above.depth < row.depth)?.id else top
    model.children[parent].push(row.id)
    model.children[row.id] = []
    if not row.takes_children { model.takes_no_children.add(row.id) }
  }

  model
}

pub fn Model.rows(self) -> List<Row<Text>> { @rows_under(top, 0) }

fn Model.rows_under(self, parent: Str, depth: Size) -> List<Row<Text>> {
  var rows = List<Row<Text>>()
  for id in @children[parent] {
    rows.push(Row { id, depth, takes_children: not @takes_no_children.has(id) })
    rows.append(@rows_under(id, depth + 1))
  }

  rows
}

pub fn Model.parent(self, id: Str) -> Text {
  for parent, children in @children {
    if children.has(id) { return parent }
  }

  panic("every node has a parent")
}

pub fn Model.depth(self, id: Str) -> Int {
  if id == top { -1 } else { @depth(@parent(id)) + 1 }
}

fn Model.height(self, id: Str) -> Int {
  @children[id].map(child => @height(child) + 1).max() else 0
}

fn Model.index(self, id: Str) -> Int {
  @children[@parent(id)].find(id) else panic("a node is among its parent's children")
}

fn Model.sibling(self, id: Str, offset: Int) -> Text? {
  @children[@parent(id)].get(@index(id) + offset)
}

// Whether the node is one of these, or a descendant of one.
pub fn Model.is_within(self, id: Str, nodes: [Text]) -> Bool {
  id != top and (nodes.has(id) or @is_within(@parent(id), nodes))
}

pub fn Model.runs(self, selection: [Text]) -> List<List<Text>> {
  var runs = List<List<Text>>()
  for row in @rows() {
    if not selection.has(row.id) or @is_within(@parent(row.id), selection) { continue }
    if @sibling(row.id, -1) is some(previous) and selection.has(previous) {
      runs[runs.size - 1].push(row.id)
    } else {
      runs.push([row.id])
    }
  }

  runs
}

pub fn Model.apply(edit self, selection: [Text], command: Command<Text>) {
  // Runs that travel down the outline go last first, so that none overtakes another.
  runs = @runs(selection)
  if command is :move_to(place) { @mark(place) }
  if command is :group_together(id) { @add_empty_group(runs, id) }
  is_last_first = command is :outdent(_) | :move_down
  for run in if is_last_first { runs.reversed() } else { runs } {
    refusal = match command {
      :indent => @indent(run)
      :outdent(policy) => @outdent(run, policy)
      :move_up => @move_up(run)
      :move_down => @move_down(run)
      :move_to(_) => @move_to_marker(run)
      :group(new_ids) => @group(run, new_ids[@added.size])
      :group_together(id) => @join_group(run, id)
      :dissolve => @dissolve(run)
    }

    if refusal is some(reason) { @blocked.push(Blocked { run, reason }) }
  }

  for _, edit children in @children { children.retain(child => child != marker) }
  if is_last_first { @blocked.reverse() }
}

fn Model.indent(edit self, run: [Text]) -> Reason? {
  parent = @sibling(run[0], -1) else return :no_previous_sibling
  @put(run, parent, @children[parent].size)
}

fn Model.outdent(edit self, run: [Text], policy: LaterSiblings) -> Reason? {
  parent = @parent(run[0])
  if parent == top { return :at_top_level }
  last = run[run.size - 1]
  later = copy @children[parent][@index(last) + 1..]
  if policy is :adopt and not later.is_empty() {
    if @takes_no_children.has(last) { return :takes_no_children }
    if @blocked.any(blocked => later.has(blocked.run[0])) { return :would_adopt_blocked_run }
    @children[parent].retain(child => not later.has(child))
    @children[last].append(later)
  }

  @put(run, @parent(parent), @index(parent) + 1)
}

fn Model.move_up(edit self, run: [Text]) -> Reason? {
  if @sibling(run[0], -1) is none { return :no_previous_sibling }
  @put(run, @parent(run[0]), @index(run[0]) - 1)
}

fn Model.move_down(edit self, run: [Text]) -> Reason? {
  if @sibling(run[0], run.size) is none { return :no_next_sibling }
  @put(run, @parent(run[0]), @index(run[0]) + 1)
}

fn Model.mark(edit self, place: Place<Text>) {
  (parent, index) = match place {
    :before(id) => (@parent(id), @index(id))
    :after(id) => (@parent(id), @index(id) + 1)
    :first_in(id) => (copy id, 0)
    :last_in(id) => (copy id, @children[id].size)
    :top => (copy top, 0)
    :bottom => (copy top, @children[top].size)
  }

  @children[parent].insert(index, marker)
}

fn Model.move_to_marker(edit self, run: [Text]) -> Reason? {
  if @is_within(marker, run) { return :inside_itself }
  parent = @parent(marker)
  @put(run, parent, @children[parent][..@index(marker)].count(child => not run.has(child)))
}

fn Model.group(edit self, run: [Text], id: Str) -> Reason? {
  if @is_too_deep(run, @depth(run[0]) + 1) { return :too_deep }
  parent = @parent(run[0])
  index = @index(run[0])
  @children[parent].insert(index, id)
  @children[id] = []
  @added.push(id)
  @put(run, id, 0)
}

// It goes in front of the first run that the plain group command wouldn't block, if there is one.
fn Model.add_empty_group(edit self, runs: [List<Text>], id: Str) {
  for run in runs {
    var trial = copy self
    if trial.group(run, id) is none {
      @perform(:insert(id, true, @spot(run[0])))
      @added.push(id)
      return
    }
  }
}

fn Model.join_group(edit self, run: [Text], id: Str) -> Reason? {
  if not @has(id) { return :too_deep }
  @put(run, id, @children[id].size)
}

fn Model.dissolve(edit self, run: [Text]) -> Reason? {
  if run.any(id => @takes_no_children.has(id)) { return :not_a_container }
  for id in run {
    parent = @parent(id)
    children = @children.swap_remove(id) else panic("every node has a list of children")
    @children[parent] =
      @children[parent].flat_map(child => if child == id { children } else { [child] })
    @removed.push(id)
  }

  none
}

// Moves the run to this index among the parent's other children, if it may go there.
fn Model.put(edit self, run: [Text], parent: Str, index: Int) -> Reason? {
  if @takes_no_children.has(parent) { return :takes_no_children }
  if @is_too_deep(run, @depth(parent) + 1) { return :too_deep }
  for id in run {
    from = @parent(id)
    @children[from].retain(child => child != id)
  }

  for offset, id in run { @children[parent].insert(index + offset, id) }
  none
}

fn Model.is_too_deep(self, run: [Text], depth: Int) -> Bool {
  limit = @depth_limit else return false
  run.any(id => depth > @depth(id) and depth + @height(id) > limit)
}

fn Model.has(self, id: Str) -> Bool { @children.has(id) }

pub fn Model.spot(self, id: Str) -> Spot<Text> {
  parent = @parent(id)
  Spot { parent: if parent == top { none } else { parent }, previous: @sibling(id, -1) }
}

pub fn Model.replay(edit self, edits: [Edit<Text>]) fails BadReplay<Text> {
  before = copy self
  for position, change in edits {
    if @misfits(change).first() is some(reason) { fail :does_not_fit(position, reason) }
    @perform(change)
  }

  limit = @depth_limit else return
  for row in @rows() {
    if row.depth > limit and (not before.has(row.id) or row.depth > before.depth(row.id)) {
      fail :too_deep(row.id)
    }
  }
}

// Returns the reasons why the edit doesn't fit. The first is the one that README.md lists first.
pub fn Model.misfits(self, change: Edit<Text>) -> List<Misfit> {
  (node, from, to) = parts(change)
  var named = [from?.parent, from?.previous, to?.parent, to?.previous].filter_map(id => id)
  if change is not :insert(..) { named.push(node) }
  if named.any(id => not @has(id)) { return [:unknown_node] }

  var found = List<Misfit>()
  if change is :insert(..) and @has(node) { found.push(:id_in_use) }
  if from is some(spot) and spot != @spot(node) { found.push(:out_of_date) }
  if change is :remove(_, takes_children, _) {
    if takes_children == @takes_no_children.has(node) { found.push(:out_of_date) }
    if not @children[node].is_empty() { found.push(:has_children) }
  }

  if to is some(spot) {
    parent = spot.parent else top
    if spot.previous is some(sibling) and (sibling == node or not @children[parent].has(sibling)) {
      found.push(:out_of_date)
    }

    if @is_within(parent, [node]) { found.push(:inside_itself) }
    if @takes_no_children.has(parent) { found.push(:takes_no_children) }
  }

  found
}

// Returns the edit's node, the spot that it leaves and the one that it reaches.
pub fn parts(change: Edit<Text>) -> (Text, Spot<Text>?, Spot<Text>?) {
  match change {
    :insert(id, _, to) => (id, none, to)
    :move(id, from, to) => (id, from, to)
    :remove(id, _, from) => (id, from, none)
  }
}

pub fn Model.perform(edit self, change: Edit<Text>) {
  (node, from, to) = parts(change)
  if from is some(spot) {
    @children[spot.parent else top].retain(child => child != node)
  }

  if to is some(spot) {
    index = if spot.previous is some(sibling) { @index(sibling) + 1 } else { 0 }
    @children[spot.parent else top].insert(index, node)
  }

  if change is :insert(_, takes_children, _) {
    @children[node] = []
    if not takes_children { @takes_no_children.add(node) }
  } else if change is :remove(..) {
    _ = @children.swap_remove(node)
    _ = @takes_no_children.swap_remove(node)
  }
}

// Returns the edits that a command makes.
pub fn Model.edits(self, selection: [Text], command: Command<Text>) -> List<Edit<Text>> {
  var done = copy self
  done.apply(selection, command)

  var moving = List<Text>()
  for run in @runs(selection) {
    if done.blocked.any(blocked => blocked.run == run) { continue }
    moving.extend(if command is :dissolve { run.flat_map(id => @children[id]) } else { run })
    if command is :outdent(:adopt) { moving.extend(@children[@parent(run[0])][@index(run[0])..]) }
  }

  var current = copy self, edits = List<Edit<Text>>()
  for row in done.rows() {
    to = done.spot(row.id)
    if done.added.has(row.id) {
      edits.push(:insert(row.id, true, to))
    } else if moving.has(row.id) and current.spot(row.id) != to {
      edits.push(:move(row.id, current.spot(row.id), to))
    } else {
      continue
    }

    current.perform(edits[edits.size - 1])
  }

  for id in done.removed {
    edits.push(:remove(id, true, current.spot(id)))
    current.perform(edits[edits.size - 1])
  }

  edits
}
