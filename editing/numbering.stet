// Gives each id a number, so that a draft can keep its nodes in a list, and follow a link without
// hashing an id. It also lets the work on edits be proved once, and not for each type of id.
import ../outline { Edit, Row, Spot }

// An id's number is its index in ids.
pub type Numbering<Id: Key + Copy + Owned> { pub readonly ids: List<Id>, numbers: Map<Id, Size> }
  claim every number, id in @ids { @numbers.get(id) == number }
  claim every id: Id {
    if @numbers.get(id) is some(number) { is_name(number, id, @ids) }
  }
  claim is_numbering(@ids)

pub fn Numbering.new() -> Numbering<Id> { Numbering { ids: [], numbers: Map() } }

pub fn Numbering.number_rows(edit self, rows: [Row<Id>]) -> List<Row<Size>> {
  claim (old @ids).is_prefix_of(@ids) and are_named_rows(result, rows, @ids)

  var numbered = List<Row<Size>>()
  for at, row in rows {
    invariant (old @ids).is_prefix_of(@ids) and are_named_rows(numbered, rows[..at], @ids)

    numbered.push(Row { id: @number(row.id), depth: row.depth, takes_children: row.takes_children })
  }

  numbered
}

pub fn Numbering.number_edits(edit self, edits: [Edit<Id>]) -> List<Edit<Size>> {
  claim (old @ids).is_prefix_of(@ids) and are_named_edits(result, edits, @ids)

  var numbered = List<Edit<Size>>()
  for at, change in edits {
    invariant (old @ids).is_prefix_of(@ids) and are_named_edits(numbered, edits[..at], @ids)

    numbered.push(@number_edit(change))
  }

  numbered
}

fn Numbering.number_edit(edit self, change: Edit<Id>) -> Edit<Size> {
  claim (old @ids).is_prefix_of(@ids) and is_named_edit(result, change, @ids)

  match change {
    :insert(id, takes_children, to) => :insert(@number(id), takes_children, @number_spot(to))
    :move(id, from, to) => :move(@number(id), @number_spot(from), @number_spot(to))
    :remove(id, takes_children, from) => :remove(@number(id), takes_children, @number_spot(from))
  }
}

fn Numbering.number_spot(edit self, spot: Spot<Id>) -> Spot<Size> {
  claim (old @ids).is_prefix_of(@ids) and is_named_spot(result, spot, @ids)

  var numbered = Spot<Size> {}
  if spot.parent is some(id) { numbered.parent = @number(id) }
  if spot.previous is some(id) { numbered.previous = @number(id) }
  numbered
}

fn Numbering.number(edit self, id: Id) -> Size {
  claim (old @ids).is_prefix_of(@ids) and is_name(result, id, @ids)

  if @numbers.get(id) is some(number) { return number }
  @numbers[id] = @ids.size
  @ids.push(id)
  @ids.size - 1
}

pub fn name_rows<Id: Key + Copy + Owned>(rows: [Row<Size>], ids: [Id]) -> List<Row<Id>> {
  proved require rows_are_below(rows, ids.size)
  claim are_named_rows(rows, result, ids)

  rows.map(row => Row { id: ids[row.id], depth: row.depth, takes_children: row.takes_children })
}

pub fn name_edits<Id: Key + Copy + Owned>(edits: [Edit<Size>], ids: [Id]) -> List<Edit<Id>> {
  proved require every change in edits { edit_is_below(change, ids.size) }
  claim are_named_edits(edits, result, ids)

  edits.map(change => match change {
    :insert(node, takes_children, to) =>
      Edit<Id>.insert(ids[node], takes_children, name_spot(to, ids))
    :move(node, from, to) => :move(ids[node], name_spot(from, ids), name_spot(to, ids))
    :remove(node, takes_children, from) => :remove(ids[node], takes_children, name_spot(from, ids))
  })
}

fn name_spot<Id: Key + Copy + Owned>(spot: Spot<Size>, ids: [Id]) -> Spot<Id> {
  proved require spot_is_below(spot, ids.size)
  claim is_named_spot(spot, result, ids)

  var named = Spot<Id> {}
  if spot.parent is some(node) { named.parent = ids[node] }
  if spot.previous is some(node) { named.previous = ids[node] }
  named
}

// The claims above are written in these terms.

pub spec fn rows_are_below(rows: [Row<Size>], count: Int) -> Bool {
  every row in rows { row.id < count }
}

pub spec fn edit_is_below(change: Edit<Size>, count: Int) -> Bool {
  match change {
    :insert(node, _, spot) | :remove(node, _, spot) => node < count and spot_is_below(spot, count)
    :move(node, from, to) =>
      node < count and spot_is_below(from, count) and spot_is_below(to, count)
  }
}

pub spec fn spot_is_below(spot: Spot<Size>, count: Int) -> Bool {
  (spot.parent else -1) < count and (spot.previous else -1) < count
}

// No id has two numbers, and every number is a Size.
pub spec fn is_numbering<Id: Key + Copy + Owned>(ids: [Id]) -> Bool {
  ids.size <= 1 << 48 and every later in 0..ids.size {
    every earlier in 0..later { ids[earlier] != ids[later] }
  }
}

pub spec fn is_name<Id: Key + Copy + Owned>(number: Size, id: Id, ids: [Id]) -> Bool {
  number < ids.size and ids[number] == id
}

pub spec fn is_name_or_none<Id: Key + Copy + Owned>(number: Size?, id: Id?, ids: [Id]) -> Bool {
  found = number else return id is none
  id is some(name) and is_name(found, name, ids)
}

pub spec fn is_named_spot<Id: Key + Copy + Owned>(
  spot: Spot<Size>,
  named: Spot<Id>,
  ids: [Id],
) -> Bool {
  is_name_or_none(spot.parent, named.parent, ids)
    and is_name_or_none(spot.previous, named.previous, ids)
}

pub spec fn are_named_rows<Id: Key + Copy + Owned>(
  rows: [Row<Size>],
  named: [Row<Id>],
  ids: [Id],
) -> Bool {
  rows.size == named.size and every at, row in rows {
    is_name(row.id, named[at].id, ids)
      and row.depth == named[at].depth
      and row.takes_children == named[at].takes_children
  }
}

pub spec fn are_named_edits<Id: Key + Copy + Owned>(
  edits: [Edit<Size>],
  named: [Edit<Id>],
  ids: [Id],
) -> Bool {
  edits.size == named.size and every at, change in edits { is_named_edit(change, named[at], ids) }
}

pub spec fn is_named_edit<Id: Key + Copy + Owned>(
  change: Edit<Size>,
  named: Edit<Id>,
  ids: [Id],
) -> Bool {
  match (change, named) {
    (:insert(node, takes, spot), :insert(id, named_takes, named_spot))
      | (:remove(node, takes, spot), :remove(id, named_takes, named_spot)) =>
        is_name(node, id, ids) and takes == named_takes and is_named_spot(spot, named_spot, ids)
    (:move(node, from, to), :move(id, named_from, named_to)) => is_name(node, id, ids)
      and is_named_spot(from, named_from, ids)
      and is_named_spot(to, named_to, ids)
    else => false
  }
}
