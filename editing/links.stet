// Finds each row's relatives in one pass, so that no rule has to search for them.
import ../outline { Row }

// These are positions in the list of rows. The end is just past the row's last descendant.
pub data Links { parent: Size?, previous_sibling: Size?, end: Size }

pub fn link_rows<Id: Key + Copy + Owned>(rows: [Row<Id>]) -> List<Links> {
  var links = List<Links>()
  var open = List<Size>()  // The last row's ancestors from the top down, and then that row.
  for at, row in rows {
    previous_sibling = open.get(row.depth)
    for closed in open[row.depth..] { links[closed].end = at }
    open.truncate(row.depth)
    links.push(Links { parent: open.last(), previous_sibling, end: rows.size })
    open.push(at)
  }

  links
}
