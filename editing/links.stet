// Finds each row's relatives in one pass, so that no rule has to search for them.
import ../outline { Row }
import ./shape { end_of, is_nested, last_shallower, parent_of, previous_sibling_of }

// These are positions in the list of rows. The end is just past the row's last descendant.
pub data Links { parent: Size?, previous_sibling: Size?, end: Size }

pub fn link_rows<Id: Key + Copy + Owned>(rows: [Row<Id>]) -> List<Links> {
  proved require is_nested(rows)
  claim are_links(result, rows)

  var links = List<Links>()
  var open = List<Size>()  // The last row's ancestors from the top down, and then that row.
  for at, row in rows {
    invariant links.size == at and open.size == if at == 0 { 0 } else { rows[at - 1].depth + 1 }
    invariant every depth, ancestor in open {
      ancestor == last_shallower(rows, at, depth + 1) and rows[ancestor].depth == depth
    }

    invariant every done, link in links {
      link.end == if end_of(rows, done) < at { end_of(rows, done) } else { rows.size }
    }

    // The subtrees that end here are the open ones at this depth or deeper.
    prove every done in 0..at { (end_of(rows, done) == at) == open[row.depth..].has(done) } by {
      prove if end_of(rows, done) >= at {
        last_shallower(rows, at, rows[done].depth + 1) == done and open[rows[done].depth] == done
      }
    }

    previous_sibling = open.get(row.depth)
    spec unclosed = links
    for count, closed in open[row.depth..] {
      invariant links.size == at and every done, link in links {
        link == Links {
          ..unclosed[done],
          end: if open[row.depth..][..count].has(done) { at } else { unclosed[done].end },
        }
      }

      links[closed].end = at
    }

    open.truncate(row.depth)
    links.push(Links { parent: open.last(), previous_sibling, end: rows.size })
    open.push(at)
  }

  links
}

// The claims above are written in these terms.

pub spec fn are_links<Id: Key + Copy + Owned>(links: [Links], rows: [Row<Id>]) -> Bool {
  links.size == rows.size and every at, link in links {
    link.looks_up_from(rows, at) and link.end == end_of(rows, at)
  }
}

spec fn Links.looks_up_from<Id: Key + Copy + Owned>(self, rows: [Row<Id>], at: Int) -> Bool {
  (@parent else -1) == parent_of(rows, at)
    and (@previous_sibling else -1) == previous_sibling_of(rows, at)
}
