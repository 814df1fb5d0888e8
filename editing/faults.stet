// What each failure says is wrong, for the claims that it tells the truth. This is never run.
import ../outline { BadOutline, BadRequest, Command, Node, Place, Row }
import ./forest { are_rows_of, are_well_named, index_of, is_own_ancestor, parent_index }
import ./places { has_place }
import ./promises { honors }
import ./shape { copies, has_no_repeats, parent_of, skips_no_level, takes_children_at }

pub spec fn rows_have_fault<Id: Key + Copy + Owned>(
  rows: [Row<Id>],
  fault: BadOutline<Id>,
) -> Bool {
  match fault {
    :duplicate_id(id) => copies(rows, id) > 1
    :missing_parent(id) => any at, row in rows {
      row.id == id and row.depth > (rows.get(parent_of(rows, at))?.depth else -1) + 1
    }
    :parent_takes_no_children(id) => any at, row in rows {
      row.id == id and not takes_children_at(rows, parent_of(rows, at))
    }
    :cycle(_) => false
  }
}

pub spec fn nodes_have_fault<Id: Key + Copy + Owned>(
  nodes: [Node<Id>],
  fault: BadOutline<Id>,
) -> Bool {
  match fault {
    :duplicate_id(id) => any at, node in nodes { node.id == id and index_of(nodes, id) < at }
    :missing_parent(id) => any node in nodes {
      node.id == id and node.parent is some(parent) and index_of(nodes, parent) < 0
    }
    :parent_takes_no_children(id) => nodes.get(parent_index(nodes, index_of(nodes, id)))
        is some(parent)
      and not parent.takes_children
    :cycle(id) => is_own_ancestor(nodes, index_of(nodes, id))
  }
}

pub spec fn selection_has_fault<Id: Key + Copy + Owned>(
  selection: [Id],
  rows: [Row<Id>],
  fault: BadRequest<Id>,
) -> Bool {
  fault is :unknown_node(id) and selection.has(id) and copies(rows, id) == 0
}

pub spec fn place_has_fault<Id: Key + Copy + Owned>(
  place: Place<Id>,
  rows: [Row<Id>],
  fault: BadRequest<Id>,
) -> Bool {
  match place {
    :before(id) | :after(id) | :first_in(id) | :last_in(id) =>
      fault == :unknown_node(id) and copies(rows, id) == 0
    :top | :bottom => false
  }
}

// The command's place isn't in the outline, or its new ids won't do for this many runs.
pub spec fn is_bad_command<Id: Key + Copy + Owned>(
  command: Command<Id>,
  rows: [Row<Id>],
  run_count: Int,
) -> Bool {
  (command is :move_to(place) and not has_place(rows, place))
    or not are_usable(new_ids_of(command), rows, ids_needed(command, run_count))
}

pub spec fn command_has_fault<Id: Key + Copy + Owned>(
  command: Command<Id>,
  rows: [Row<Id>],
  run_count: Int,
  fault: BadRequest<Id>,
) -> Bool {
  (command is :move_to(place) and place_has_fault(place, rows, fault))
    or new_ids_have_fault(new_ids_of(command), rows, ids_needed(command, run_count), fault)
}

// The ids that the command gives for its groups.
pub spec fn new_ids_of<Id: Key + Copy + Owned>(command: Command<Id>) -> [Id] {
  match command {
    :group(ids) => ids
    :group_together(id) => [id]
    else => []
  }
}

// Group needs an id for each run, even one that's blocked. No other command can have too few.
pub spec fn ids_needed<Id: Key + Copy + Owned>(command: Command<Id>, run_count: Int) -> Int {
  if command is :group(_) { run_count } else { 0 }
}

pub spec fn are_usable<Id: Key + Copy + Owned>(ids: [Id], rows: [Row<Id>], needed: Int) -> Bool {
  needed <= ids.size and are_new(ids, rows)
}

// No id is in the outline already, or is given twice.
pub spec fn are_new<Id: Key + Copy + Owned>(ids: [Id], rows: [Row<Id>]) -> Bool {
  every id in ids { copies(rows, id) == 0 and ids.count_of(id) == 1 }
}

pub spec fn new_ids_have_fault<Id: Key + Copy + Owned>(
  ids: [Id],
  rows: [Row<Id>],
  needed: Int,
  fault: BadRequest<Id>,
) -> Bool {
  match fault {
    :id_in_use(id) => ids.has(id) and copies(rows, id) + ids.count_of(id) > 1
    :too_few_ids(count) => count == needed and ids.size < needed
    :unknown_node(_) => false
  }
}

// Of the rows that are past the limit, and are new or deeper than they were, this id's is the
// first.
pub spec fn is_first_too_deep<Id: Key + Copy + Owned>(
  id: Id,
  rows: [Row<Id>],
  limit: Int,
  old_rows: [Row<Id>],
) -> Bool {
  any at, row in rows {
    row.id == id
      and not honors(row, limit, old_rows)
      and every above in 0..at { honors(rows[above], limit, old_rows) }
  }
}

// Once the nodes are in reading order, any fault in their rows is one that the nodes have.
pub proof fn faults_carry_over<Id: Key + Copy + Owned>(rows: [Row<Id>], nodes: [Node<Id>]) {
  require are_well_named(nodes), are_rows_of(rows, nodes)
  require has_no_repeats(rows), skips_no_level(rows)
  claim every fault: BadOutline<Id> {
    if rows_have_fault(rows, fault) { nodes_have_fault(nodes, fault) }
  }

  prove every at, row in rows {
    row.depth <= (rows.get(parent_of(rows, at))?.depth else -1) + 1
  } by {
    prove rows[parent_of(rows, at) + 1].depth >= row.depth
  }

  prove every at, row in rows {
    takes_children_at(rows, parent_of(rows, at))
      or nodes_have_fault(nodes, :parent_takes_no_children(row.id))
  }
}
