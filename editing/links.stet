// Finds each row's relatives in one pass, so that no rule has to search for them.
import ../outline { Row }

// These are positions in the list of rows.
pub data Links { previous_sibling: Size? }

pub fn link_rows<Id: Key + Copy + Owned>(rows: [Row<Id>]) -> List<Links> {
  var links = List<Links>()
  var open = List<Size>()  // The last row's ancestors from the top down, and then that row.
  for at, row in rows {
    previous_sibling = open.get(row.depth)
    open.truncate(row.depth)
    links.push(Links { previous_sibling })
    open.push(at)
  }

  links
}
