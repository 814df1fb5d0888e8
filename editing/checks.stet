// Refuses a command whose new ids won't do, or a replay that ends too deep.
import ../outline { BadReplay, BadRequest, Command, Row }
import ./faults {
  are_new, are_usable, ids_needed, is_first_too_deep, new_ids_have_fault, new_ids_of,
}
import ./promises { all_honor }
import ./shape { has_no_repeats, position_of }

pub fn check_new_ids<Id: Key + Copy + Owned>(rows: [Row<Id>], command: Command<Id>, run_count: Size)
    fails BadRequest<Id> {
  spec needed = ids_needed(command, run_count)
  claim succeeds == are_usable(new_ids_of(command), rows, needed)
  claim if fails fault { new_ids_have_fault(new_ids_of(command), rows, needed, fault) }

  match command {
    :group(ids) => {
      if ids.size < run_count { fail :too_few_ids(run_count) }
      check_unused(rows, ids)
    }
    :group_together(id) => check_unused(rows, [id])
    :indent | :outdent(_) | :move_up | :move_down | :move_to(_) | :dissolve => {}
  }
}

fn check_unused<Id: Key + Copy + Owned>(rows: [Row<Id>], new_ids: [Id]) fails BadRequest<Id> {
  claim succeeds == are_new(new_ids, rows)
  claim if fails fault { new_ids_have_fault(new_ids, rows, 0, fault) }

  var fresh = Set<Id>()
  for at, id in new_ids {
    invariant every other: Id { new_ids[..at].count_of(other) == Int(fresh.has(other)) }

    if fresh.has(id) { fail :id_in_use(id) }
    fresh.add(id)
  }

  if rows.first_where(row => fresh.has(row.id)) is some(row) { fail :id_in_use(row.id) }
}

// A node may be past the limit only if it was at least that deep before.
pub fn check_depths<Id: Key + Copy + Owned>(before: [Row<Id>], after: [Row<Id>], limit: Size)
    fails BadReplay<Id> {
  proved require has_no_repeats(before)
  claim succeeds == all_honor(after, limit, before)
  claim if fails fault {
    fault is :too_deep(id) and is_first_too_deep(id, after, limit, before)
  }

  var past_limit = Map<Id, Size>()
  for at, row in before {
    invariant every id: Id {
      was = position_of(before, id)
      past_limit.get(id)
        == if 0 <= was < at and before[was].depth > limit { some(before[was].depth) } else { none }
    }

    if row.depth > limit { past_limit[row.id] = row.depth }
  }

  if after.first_where(row => row.depth > (past_limit.get(row.id) else limit)) is some(row) {
    fail :too_deep(row.id)
  }
}
