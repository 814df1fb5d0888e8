// Decides where each run goes, or why it can't. Every run is judged against the outline as it was
// before the command, and nothing here changes it.
import ../outline { Reason, Row }
import ./links { Links, link_rows }
import ./runs { Run }

// The run's members end up at this depth.
pub data Move { run: Run, depth: Size }

pub type Verdict = allowed(Move) | blocked(Run, Reason)

pub type Rules<Id: Key + Copy + Owned> { rows: [Row<Id>], links: List<Links>, depth_limit: Size? }

pub fn Rules.new(rows: [Row<Id>], depth_limit: Size?) -> Rules<Id> {
  Rules { rows, links: link_rows(rows), depth_limit }
}

pub fn Rules.indent(self, run: Run) -> Verdict {
  parent = @links[run.start].previous_sibling else return :blocked(run, :no_previous_sibling)
  if not @rows[parent].takes_children { return :blocked(run, :takes_no_children) }
  @within_limit(Move { run, depth: run.depth + 1 })
}

// Only a move that goes deeper is held to the limit, so an outline that's past it can be repaired.
fn Rules.within_limit(self, move: Move) -> Verdict {
  Move { run, depth } = move
  if depth > run.depth and @depth_limit is some(limit) {
    if @rows[run.start..run.end].any(row => row.depth - run.depth > limit - depth) {
      return :blocked(run, :too_deep)
    }
  }

  :allowed(move)
}
