// Gives each id a number, so that a draft can keep its nodes in a list, and follow a link without
// hashing an id. It also lets the work on edits be proved once, and not for each type of id.
import ../outline { Edit, Row, Spot }

// An id's number is its index in ids.
pub type Numbering<Id: Key + Copy + Owned> { pub readonly ids: List<Id>, numbers: Map<Id, Size> }

pub fn Numbering.new() -> Numbering<Id> { Numbering { ids: [], numbers: Map() } }

pub fn Numbering.number_rows(edit self, rows: [Row<Id>]) -> List<Row<Size>> {
  var numbered = List<Row<Size>>()
  for row in rows {
    numbered.push(Row { id: @number(row.id), depth: row.depth, takes_children: row.takes_children })
  }

  numbered
}

pub fn Numbering.number_edits(edit self, edits: [Edit<Id>]) -> List<Edit<Size>> {
  var numbered = List<Edit<Size>>()
  for change in edits { numbered.push(@number_edit(change)) }
  numbered
}

fn Numbering.number_edit(edit self, change: Edit<Id>) -> Edit<Size> {
  match change {
    :insert(id, takes_children, to) => :insert(@number(id), takes_children, @number_spot(to))
    :move(id, from, to) => :move(@number(id), @number_spot(from), @number_spot(to))
    :remove(id, takes_children, from) => :remove(@number(id), takes_children, @number_spot(from))
  }
}

fn Numbering.number_spot(edit self, spot: Spot<Id>) -> Spot<Size> {
  var numbered = Spot<Size> {}
  if spot.parent is some(id) { numbered.parent = @number(id) }
  if spot.previous is some(id) { numbered.previous = @number(id) }
  numbered
}

fn Numbering.number(edit self, id: Id) -> Size {
  if @numbers.get(id) is some(number) { return number }
  @numbers[id] = @ids.size
  @ids.push(id)
  @ids.size - 1
}

pub fn name_rows<Id: Key + Copy + Owned>(rows: [Row<Size>], ids: [Id]) -> List<Row<Id>> {
  rows.map(row => Row { id: ids[row.id], depth: row.depth, takes_children: row.takes_children })
}

pub fn name_edits<Id: Key + Copy + Owned>(edits: [Edit<Size>], ids: [Id]) -> List<Edit<Id>> {
  edits.map(change => match change {
    :insert(node, takes_children, to) =>
      Edit<Id>.insert(ids[node], takes_children, name_spot(to, ids))
    :move(node, from, to) => :move(ids[node], name_spot(from, ids), name_spot(to, ids))
    :remove(node, takes_children, from) => :remove(ids[node], takes_children, name_spot(from, ids))
  })
}

fn name_spot<Id: Key + Copy + Owned>(spot: Spot<Size>, ids: [Id]) -> Spot<Id> {
  var named = Spot<Id> {}
  if spot.parent is some(node) { named.parent = ids[node] }
  if spot.previous is some(node) { named.previous = ids[node] }
  named
}
