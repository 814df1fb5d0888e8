// Structural editing for outlines: indent, outdent, move, group and dissolve a whole selection.
//
// An Outline holds only the structure. Its nodes are the caller's own ids, of any type that can be
// a Map's key, and the caller keeps whatever they stand for.

pub module

// These cover every call of the package, for any outline, selection and command.
must not panic
must terminate

import ./editing/changes { find_edits }
import ./editing/checks { check_depths, check_new_ids }
import ./editing/faults {
  command_has_fault, faults_carry_over, is_bad_command, is_first_too_deep, new_ids_of,
  nodes_have_fault, rows_have_fault, selection_has_fault,
}
import ./editing/forest { are_rows_of, is_forest }
import ./editing/parents
import ./editing/promises {
  all_honor, blocked_runs_have_no_edits, blocked_runs_keep_their_order, blocked_runs_stay_put,
  descendants_travel, edits_take_turns, group_keeps_order, indents_by_one_level, kinds_are_kept,
  later_siblings_are_adopted, nodes_add_up, others_are_left_alone, others_have_no_edits,
}
import ./editing/replaying { replayed }
import ./editing/request { Request }
import ./editing/rewrite { Rewritten }
import ./editing/rules { Plan, Rules }
import ./editing/runs { find_runs }
import ./editing/shape { are_in_reading_order, copies, describes, has_no_repeats, is_nested }
import ./editing/stage { are_reversed, is_first_misfit, stage_after }
import ./proofs/keeping
import ./proofs/nesting
import ./proofs/placing
import ./proofs/rearranging

// One node, as a line of the outline. A top-level node has depth 0, and any other is a child of the
// nearest row above it that's one level shallower.
pub data Row<Id: Key + Copy + Owned> { id: Id, depth: Size, takes_children: Bool = true }

// One node, as a database would hold it. A top-level node has no parent.
pub data Node<Id: Key + Copy + Owned> { id: Id, parent: Id? = none, takes_children: Bool = true }

// The rows are in reading order, from top to bottom.
pub type Outline<Id: Key + Copy + Owned> { pub readonly rows: List<Row<Id>> }
  claim is_nested(@rows)
  claim has_no_repeats(@rows)

// What to do with each run of the selection. A node's descendants always go with it.
pub type Command<Id: Key + Copy + Owned> =
  // The run becomes the last children of the sibling before it.
  | indent
  // The run becomes the next siblings of its parent.
  | outdent(LaterSiblings)
  // The run changes places with the sibling before it, or the one after it.
  | move_up
  | move_down
  // The runs gather at one place as siblings, in their reading order.
  | move_to(Place<Id>)
  // The run becomes the children of a new node, which takes its place. The new nodes use these ids
  // in order. Give at least one for each run, which one for each selected node always is.
  | group(List<Id>)
  // The runs become the children of one new node with this id, in their reading order. It takes the
  // place of the first run that group wouldn't block. If there's none, every run is blocked.
  | group_together(Id)
  // The run's nodes are removed, and their children take their places.
  | dissolve

// A gap in the outline as it is before the move. The node that marks it may itself be selected.
pub type Place<Id: Key + Copy + Owned> =
  | before(Id)
  | after(Id)
  | first_in(Id)
  | last_in(Id)
  // These are the two ends of the top level.
  | top
  | bottom

// The policy for the siblings that come after an outdented run.
pub type LaterSiblings =
  // They keep their parent, and the run moves down past them.
  | stay
  // They become the last children of the run's last node, so the reading order doesn't change.
  | adopt

// Why a run couldn't move.
pub type Reason =
  | no_previous_sibling
  | no_next_sibling
  | at_top_level
  // The node that would have gained children can't take any.
  | takes_no_children
  // The run or one of its descendants would have gone past the depth limit.
  | too_deep
  // The place is under one of the run's own nodes.
  | inside_itself
  // One of the run's nodes can't take children, so dissolving it would just delete it.
  | not_a_container
  // A later run of the same siblings is blocked, and adopting it would change its parent.
  | would_adopt_blocked_run

// A run that kept its parent and its depth.
pub data Blocked<Id: Key + Copy + Owned> { run: List<Id>, reason: Reason }

pub data Outcome<Id: Key + Copy + Owned> {
  outline: Outline<Id>,
  blocked: List<Blocked<Id>>,  // These are in the reading order of the old outline.
  added: List<Id>,             // The new groups, in reading order.
  removed: List<Id>,           // The nodes that dissolve removed, in the order that they had.
}

// Where a node is: under this parent, just after this sibling. A top-level node has no parent, and
// a first child has no previous sibling.
pub data Spot<Id: Key + Copy + Owned> { parent: Id? = none, previous: Id? = none }

// One change to an outline. Its spots are as the outline stands when the edit's turn comes.
pub type Edit<Id: Key + Copy + Owned> =
  // The new node has no children.
  | insert(id: Id, takes_children: Bool, to: Spot<Id>)
  // The node's descendants go with it.
  | move(id: Id, from: Spot<Id>, to: Spot<Id>)
  // The node mustn't have any children left.
  | remove(id: Id, takes_children: Bool, from: Spot<Id>)

// Why some nodes don't make an outline. Each case names a node that's wrong.
pub type BadOutline<Id: Key + Copy + Owned> =
  | duplicate_id(Id)
  | missing_parent(Id)
  | parent_takes_no_children(Id)
  // Following this node's parents leads back to it.
  | cycle(Id)

// The messages leave out the id, since an id needn't be printable, or safe to log.
BadOutline<Id: Key + Copy + Owned> is Shown {
  fn text(self) -> LogLine {
    match self {
      :duplicate_id(_) => "two nodes have the same id"
      :missing_parent(_) => "a node's parent is missing"
      :parent_takes_no_children(_) => "a node's parent can't take children"
      :cycle(_) => "a node is its own ancestor"
    }
  }
}

// Why a call can't be carried out at all. A run that can't move isn't a failure.
pub type BadRequest<Id: Key + Copy + Owned> =
  | unknown_node(Id)
  // An id for a new group is already in the outline, or was given twice.
  | id_in_use(Id)
  // This holds the number of ids that group needs.
  | too_few_ids(Size)

BadRequest<Id: Key + Copy + Owned> is Shown {
  fn text(self) -> LogLine {
    match self {
      :unknown_node(_) => "a node isn't in the outline"
      :id_in_use(_) => "an id for a new group is already in use"
      :too_few_ids(needed) => "grouping needs a new id for each run, {needed} in all"
    }
  }
}

// Why a list of edits was refused. None of them is carried out.
pub type BadReplay<Id: Key + Copy + Owned> =
  // This is the first edit that doesn't fit, counting from 0.
  | does_not_fit(position: Size, reason: Misfit)
  // Every edit fits, but this is the first node in reading order that they push past the limit.
  | too_deep(Id)

BadReplay<Id: Key + Copy + Owned> is Shown {
  fn text(self) -> LogLine {
    match self {
      :does_not_fit(position, reason) => "edit {position} doesn't fit: {reason}"
      :too_deep(_) => "the edits would push a node past the depth limit"
    }
  }
}

// Why an edit doesn't fit. It gets the first of these that applies.
pub type Misfit =
  // The node to move or remove isn't there, or one that's named in a spot isn't.
  | unknown_node
  // The node to insert is already there.
  | id_in_use
  // The node isn't at the spot that it leaves, or the node to remove differs in whether it takes
  // children, or the new spot's sibling is the node itself or isn't a child of that spot's parent.
  | out_of_date
  // The new parent is the node, or one of its descendants.
  | inside_itself
  // The new parent can't have children.
  | takes_no_children
  // The node to remove still has some.
  | has_children

// Makes an outline from its rows, in reading order.
pub fn Outline.from_rows(take rows: List<Row<Id>>) -> Outline<Id> fails BadOutline<Id> {
  // Every good outline is accepted as it stands, and nothing else is.
  claim succeeds == (is_nested(old rows) and has_no_repeats(old rows))
  claim if succeeds { identical(result.rows, old rows) }
  claim if fails fault { rows_have_fault(old rows, fault) }

  var seen = Set<Id>()
  for at, row in rows {
    invariant every id: Id { copies(rows[..at], id) == Int(seen.has(id)) }

    if seen.has(row.id) { fail :duplicate_id(row.id) }
    seen.add(row.id)

    if row.depth == 0 { continue }
    if at == 0 or row.depth > rows[at - 1].depth + 1 { fail :missing_parent(row.id) }
    if row.depth > rows[at - 1].depth and not rows[at - 1].takes_children {
      fail :parent_takes_no_children(row.id)
    }
  }

  Outline { rows }
}

// Makes an outline from nodes that name their parents. Siblings keep the order that they have in
// the list, and a parent may come after its children.
pub fn Outline.from_nodes(nodes: [Node<Id>]) -> Outline<Id> fails BadOutline<Id> {
  // Every good list is accepted and nothing else is, and no node is lost or gets another parent.
  claim succeeds == is_forest(nodes)
  claim if succeeds { are_rows_of(result.rows, nodes) }
  claim if fails fault { nodes_have_fault(nodes, fault) }

  rows = parents.to_rows(nodes)
  proof faults_carry_over(rows, nodes)
  Outline.from_rows(rows)
}

// Returns every node with its parent, in reading order.
pub fn Outline.nodes(self) -> List<Node<Id>> {
  claim result.size == @rows.size and every at, node in result { describes(node, @rows, at) }

  parents.to_nodes(@rows)
}

// Returns every node's id, in reading order.
pub fn Outline.ids(self) -> List<Id> {
  // The claim that indenting keeps the reading order is only as good as this one.
  claim result.size == @rows.size and every at, id in result { id == @rows[at].id }

  @rows.map(row => row.id)
}

// Reduces a selection to its topmost members, and returns each run of adjacent siblings among them,
// in reading order. The selection's own order and repeats don't matter.
pub fn Outline.runs(self, selection: [Id]) -> List<List<Id>> fails BadRequest<Id> {
  claim fails == any id in selection { copies(@rows, id) == 0 }
  claim if fails fault { selection_has_fault(selection, @rows, fault) }
  claim if succeeds {
    result == find_runs(@rows, selection).map(run => run.member_ids(@rows))
  }

  find_runs(@rows, selection).map(run => run.members(@rows))
}

// Carries out a command on every run of the selection that can move, and returns the new outline.
// No node is moved down to a depth greater than depth_limit.
pub fn Outline.apply(
  self,
  selection: [Id],
  command: Command<Id>,
  depth_limit: Size? = none,
) -> Outcome<Id> fails BadRequest<Id> {
  spec request = Request { rows: @rows, runs: find_runs(@rows, selection), command, depth_limit }
  spec after = result.outline.rows

  // The whole package promises these. They're repeated here for the laws that compare two calls.
  claim never panics
  claim terminates

  // It fails only for an id that isn't in the outline, or for new ids that won't do, and what a
  // failure says is true.
  claim fails
    == ((any id in selection { copies(@rows, id) == 0 })
      or is_bad_command(command, @rows, find_runs(@rows, selection).size))
  claim if fails fault {
    selection_has_fault(selection, @rows, fault)
      or command_has_fault(command, @rows, find_runs(@rows, selection).size, fault)
  }

  // Just the runs that the command's rules refuse are reported, each with its reason. The others
  // move, and each node ends up at the right depth, in the right order and under the right parent.
  claim if succeeds { request.is_report(result.blocked, request.runs) }
  claim if succeeds { request.is_result(after) and request.has_parents(after) }

  // No node is lost or duplicated. Only dissolve removes any, and only selected ones. The only new
  // nodes are groups, which take the first of the command's ids.
  claim if succeeds { nodes_add_up(@rows, after, result.added, result.removed) }
  claim if succeeds {
    every id in result.removed { command is :dissolve and selection.has(id) }
  }

  claim if succeeds { result.added.is_prefix_of(new_ids_of(command)) }
  claim if succeeds { are_in_reading_order(result.added, after) }
  claim if succeeds { are_in_reading_order(result.removed, @rows) }

  // What's blocked, or wasn't asked to move, is left as it was.
  claim if succeeds { blocked_runs_stay_put(@rows, after, result.blocked) }
  claim if succeeds {
    blocked_runs_keep_their_order(@rows, after, selection, result.blocked)
  }

  claim if succeeds { descendants_travel(@rows, after, selection) }
  claim if succeeds {
    others_are_left_alone(@rows, after, selection, command is :outdent(:adopt))
  }

  claim if succeeds { kinds_are_kept(@rows, after) }

  // No node is pushed past the depth limit.
  claim if succeeds and depth_limit is some(limit) { all_honor(after, limit, @rows) }

  // Indenting never changes the reading order, and nor does an outdent that adopts.
  claim if succeeds and command is :indent | :outdent(:adopt) { result.outline.ids() == @ids() }
  claim if succeeds and command is :indent {
    indents_by_one_level(@rows, after, selection, result.blocked)
  }

  claim if succeeds and command is :outdent(:adopt) {
    later_siblings_are_adopted(@rows, after, selection)
  }

  // Group together makes one group, unless no run moves, and its nodes keep their reading order.
  claim if succeeds and command is :group_together(id) {
    result.added.size == Int(result.blocked.size < request.runs.size)
      and group_keeps_order(@rows, after, id)
  }

  runs = find_runs(@rows, selection)
  check_new_ids(@rows, command, runs.size)
  Plan { moves, blocked } = Rules.new(@rows, depth_limit).plan(runs, command)
  Rewritten { rows, added, removed } = rewrite.carry_out(@rows, moves, command)

  proof placing.result_is_as_asked(request, moves, rows, added, removed)
  proof nesting.parents_are_right(request, selection, rows)
  proof keeping.promises_are_kept(request, selection, rows, blocked)
  Outcome { outline: Outline { rows }, blocked, added, removed }
}

// Does what apply does, and also returns the edits that take this outline to the new one. Inserts
// and moves come first, in the new reading order, and removes follow, in the old one.
pub fn Outline.apply_with_edits(
  self,
  selection: [Id],
  command: Command<Id>,
  depth_limit: Size? = none,
) -> (Outcome<Id>, List<Edit<Id>>) fails BadRequest<Id> {
  // Every edit fits, and they lead to the new outline.
  claim if succeeds {
    last = stage_after(@rows, result.1)
    last.is_reached() and last.is_shown_by(result.0.outline.rows)
  }

  // No node has two edits, and a blocked run has none.
  claim if succeeds { edits_take_turns(@rows, result.0.outline.rows, result.1) }
  claim if succeeds { blocked_runs_have_no_edits(result.0.blocked, result.1) }

  // A node that keeps its parent has no edit, unless it's one of the selection's topmost.
  claim if succeeds {
    others_have_no_edits(@rows, result.0.outline.rows, selection, result.1)
  }

  outcome = @apply(selection, command, depth_limit)

  // The rules are asked again, so that apply does no work for callers who don't want edits.
  runs = find_runs(@rows, selection)
  moves = Rules.new(@rows, depth_limit).plan(runs, command).moves
  edits = find_edits(@rows, outcome.outline.rows, moves)

  // These come last, since a caller's release proves again every step that comes before a guard.
  spec request = Request { rows: @rows, runs, command, depth_limit }
  proof rearranging.command_rearranges(request, selection, moves, outcome.outline.rows)
  proof rearranging.blocked_nodes_stay(
    request, selection, moves, outcome.outline.rows, outcome.blocked,
  )
  (outcome, edits)
}

// Carries out the edits in order, and returns the new outline. No node may end up deeper than
// depth_limit, unless it was at least that deep already.
pub fn Outline.replay(self, edits: [Edit<Id>], depth_limit: Size? = none) -> Outline<Id>
    fails BadReplay<Id> {
  spec last = stage_after(@rows, edits)

  // If every edit fits, the result has just the nodes that they leave, each at its spot.
  claim if succeeds { last.is_reached() and last.is_shown_by(result.rows) }

  // No node is pushed past the depth limit.
  claim if succeeds and depth_limit is some(limit) { all_honor(result.rows, limit, @rows) }

  // What a refusal says is true.
  claim if fails :does_not_fit(position, reason) {
    not last.is_reached() and is_first_misfit(@rows, edits, position, reason)
  }

  claim if fails :too_deep(id) {
    last.is_reached() and depth_limit is some(limit) and any unlimited: Outline<Id> {
      last.is_shown_by(unlimited.rows) and is_first_too_deep(id, unlimited.rows, limit, @rows)
    }
  }

  outline = Outline { rows: replayed(@rows, edits) }
  if depth_limit is some(limit) { check_depths(@rows, outline.rows, limit) }
  outline
}

// Returns the edits that undo these ones. Replay them under the usual depth limit.
pub fn reverse_edits<Id: Key + Copy + Owned>(edits: [Edit<Id>]) -> List<Edit<Id>> {
  claim are_reversed(result, edits)

  List.filled_by(edits.size, at => match edits[edits.size - 1 - at] {
    :insert(id, takes_children, to) => Edit<Id>.remove(id, takes_children, to)
    :move(id, from, to) => :move(id, to, from)
    :remove(id, takes_children, from) => :insert(id, takes_children, from)
  })
}
