// Decides where each run goes, or why it can't. Every run is judged against the outline as it was
// before the command, and nothing here changes it.
import ../outline { BadRequest, Blocked, Command, Place, Reason, Row }
import ../proofs/gathering
import ./faults { place_has_fault }
import ./links { Links, are_links, link_rows }
import ./places { has_place, place_gap, place_parent }
import ./request { Request, cannot_adopt }
import ./runs { Run, are_apart }
import ./shape { is_nested, is_shallow, parent_of, room_has_a_parent }

// The run's members end up at this depth, in the gap above the row that's now at this position.
// If they're dissolved, it's their children that do.
pub data Move { run: Run, depth: Size, gap: Size }

// Every run is in one of these lists, and both are in reading order.
pub data Plan<Id: Key + Copy + Owned> { moves: List<Move>, blocked: List<Blocked<Id>> }

type Verdict = allowed(Move) | blocked(Run, Reason)

// A Place, as positions in the list of rows.
data Target { parent: Size?, gap: Size }

pub type Rules<Id: Key + Copy + Owned> {
  pub readonly rows: [Row<Id>],
  pub readonly depth_limit: Size?,
  links: List<Links>,
}
  claim is_nested(@rows) and is_shallow(@rows) and are_links(@links, @rows)

pub fn Rules.new(rows: [Row<Id>], depth_limit: Size?) -> Rules<Id> {
  proved require is_nested(rows)

  Rules { rows, links: link_rows(rows), depth_limit }
}

pub fn Rules.plan(self, runs: [Run], command: Command<Id>) -> Plan<Id> fails BadRequest<Id> {
  proved require are_apart(runs) and every run in runs { run.is_in(@rows) }
  claim fails == (command is :move_to(place) and not has_place(@rows, place))
  claim if fails fault {
    command is :move_to(place) and place_has_fault(place, @rows, fault)
  }

  spec request = @request(runs, command)
  claim if succeeds {
    request.is_report(result.blocked, runs) and are_the_moves(result.moves, request, runs)
  }

  claim if succeeds { result.moves.size + result.blocked.size == runs.size }
  claim if succeeds {
    every move in result.moves { move.fits(@rows, @depth_limit) }
  }

  claim if succeeds and command is :group_together(_) { share_a_group(result.moves) }

  var moves = List<Move>(), blocked = List<Blocked<Id>>()
  for index, verdict in @judge(runs, command) {
    invariant request.is_report(blocked, runs[..index])
    invariant are_the_moves(moves, request, runs[..index])

    prove verdict.is_right(request, runs[index])

    match verdict {
      :allowed(move) => moves.push(move)
      :blocked(run, reason) => blocked.push(Blocked { run: run.members(@rows), reason })
    }
  }

  proof if command is :group_together(_) { gathering.anchor_moves(request, moves) }
  Plan { moves, blocked }
}

fn Rules.judge(self, runs: [Run], command: Command<Id>) -> List<Verdict> fails BadRequest<Id> {
  proved require are_apart(runs) and every run in runs { run.is_in(@rows) }
  claim fails == (command is :move_to(place) and not has_place(@rows, place))
  claim if fails fault {
    command is :move_to(place) and place_has_fault(place, @rows, fault)
  }

  claim if succeeds { are_right(result, @request(runs, command)) }

  match command {
    :indent => runs.map(run => @indent(run))
    :outdent(:stay) => runs.map(run => @outdent_past_siblings(run))
    :outdent(:adopt) => @outdent_adopting(runs)
    :move_up => runs.map(run => @move_up(run))
    :move_down => runs.map(run => @move_down(run))
    :move_to(place) => {
      target = @target(place)
      runs.map(run => @move_to(run, target))
    }
    :group(_) => runs.map(run => @group(run))
    :group_together(_) => @group_together(runs)
    :dissolve => runs.map(run => @dissolve(run))
  }
}

fn Rules.indent(self, run: Run) -> Verdict {
  proved require run.is_in(@rows)
  claim @is_right(result, run, :indent)

  parent = @links[run.start].previous_sibling else return :blocked(run, :no_previous_sibling)
  if not @rows[parent].takes_children { return :blocked(run, :takes_no_children) }
  @within_limit(Move { run, depth: run.depth + 1, gap: run.start })
}

fn Rules.outdent_past_siblings(self, run: Run) -> Verdict {
  proved require run.is_in(@rows)
  claim @is_right(result, run, :outdent(:stay))

  parent = @links[run.start].parent else return :blocked(run, :at_top_level)
  :allowed(Move { run, depth: run.depth - 1, gap: @links[parent].end })
}

// This works from the bottom up, since a blocked run holds back the runs that would adopt it.
fn Rules.outdent_adopting(self, runs: [Run]) -> List<Verdict> {
  proved require are_apart(runs) and every run in runs { run.is_in(@rows) }
  spec request = @request(runs, :outdent(:adopt))
  claim are_right(result, request)

  var verdicts = List<Verdict>(), parents_of_blocked = Set<Size>()
  for index, run in reverse runs {
    invariant verdicts.size == runs.size - index
    invariant every count, verdict in verdicts {
      verdict.is_right(request, runs[runs.size - 1 - count])
    }

    invariant every parent: Size {
      parents_of_blocked.has(parent) == any later in index..runs.size {
        parent_of(@rows, runs[later].start) == parent and cannot_adopt(@rows, runs[later])
      }
    }

    proof if run.depth > 0 { room_has_a_parent(@rows, run.start, run.depth) }

    // The set stands for all the later runs that would hold this one back.
    prove if @links[run.start].parent is some(parent) {
      parents_of_blocked.has(parent) == request.is_held_back(run)
    }

    verdicts.push(match @links[run.start].parent {
      none => :blocked(run, :at_top_level)
      some(parent) if not @can_adopt_rest(run) => {
        parents_of_blocked.add(parent)
        :blocked(run, :takes_no_children)
      }
      some(parent) if parents_of_blocked.has(parent) => :blocked(run, :would_adopt_blocked_run)
      some(_) => :allowed(Move { run, depth: run.depth - 1, gap: run.start })
    })
  }

  verdicts.reverse()
  verdicts
}

fn Rules.can_adopt_rest(self, run: Run) -> Bool {
  proved require run.is_in(@rows)
  claim result == not cannot_adopt(@rows, run)

  if not @has_later_siblings(run) { return true }
  last_member = @links[run.end].previous_sibling else panic("the next row is the run's sibling")
  @rows[last_member].takes_children
}

fn Rules.move_up(self, run: Run) -> Verdict {
  proved require run.is_in(@rows)
  claim @is_right(result, run, :move_up)

  previous = @links[run.start].previous_sibling else return :blocked(run, :no_previous_sibling)
  :allowed(Move { run, depth: run.depth, gap: previous })
}

fn Rules.move_down(self, run: Run) -> Verdict {
  proved require run.is_in(@rows)
  claim @is_right(result, run, :move_down)

  if not @has_later_siblings(run) { return :blocked(run, :no_next_sibling) }
  :allowed(Move { run, depth: run.depth, gap: @links[run.end].end })
}

fn Rules.target(self, place: Place<Id>) -> Target fails BadRequest<Id> {
  claim succeeds == has_place(@rows, place)
  claim if fails fault { place_has_fault(place, @rows, fault) }
  claim if succeeds { result.is_at(place, @rows) }

  match place {
    :top => Target { parent: none, gap: 0 }
    :bottom => Target { parent: none, gap: @rows.size }
    :before(id) | :after(id) => {
      at = @position(id)
      Target {
        parent: @links[at].parent,
        gap: if place is :before(_) { at } else { @links[at].end },
      }
    }
    :first_in(id) | :last_in(id) => {
      at = @position(id)
      Target { parent: at, gap: if place is :first_in(_) { at + 1 } else { @links[at].end } }
    }
  }
}

fn Rules.position(self, id: Id) -> Size fails BadRequest<Id> {
  @rows.find_where(row => row.id == id) else fail :unknown_node(id)
}

fn Rules.move_to(self, run: Run, target: Target) -> Verdict {
  proved require run.is_in(@rows) and (target.parent else -1) < @rows.size
  claim every place: Place<Id> {
    if target.is_at(place, @rows) { @is_right(result, run, :move_to(place)) }
  }

  parent = target.parent else return :allowed(Move { run, depth: 0, gap: target.gap })
  if run.start <= parent < run.end { return :blocked(run, :inside_itself) }
  if not @rows[parent].takes_children { return :blocked(run, :takes_no_children) }
  @within_limit(Move { run, depth: @rows[parent].depth + 1, gap: target.gap })
}

fn Rules.group(self, run: Run) -> Verdict {
  proved require run.is_in(@rows)
  claim every ids: List<Id> { @is_right(result, run, :group(ids)) }

  @within_limit(Move { run, depth: run.depth + 1, gap: run.start })
}

// The group takes the place of the first run that could be grouped where it stands.
fn Rules.group_together(self, runs: [Run]) -> List<Verdict> {
  proved require every run in runs { run.is_in(@rows) }
  claim every id: Id { are_right(result, @request(runs, :group_together(id))) }

  found = runs.first_where(run => @group(run) is :allowed(_))

  // The prover can work this out, but only after a long search.
  prove every id: Id {
    every run in runs { @request(runs, :group_together(id)).anchor(run) == found }
  }

  anchor = found else return runs.map(run => :blocked(run, :too_deep))
  runs.map(run => @within_limit(Move { run, depth: anchor.depth + 1, gap: anchor.start }))
}

// A node that can't take children is content, such as a shape, and dissolving it would delete it.
fn Rules.dissolve(self, run: Run) -> Verdict {
  proved require run.is_in(@rows)
  claim @is_right(result, run, :dissolve)

  if @rows[run.start..run.end].any(row => row.depth == run.depth and not row.takes_children) {
    return :blocked(run, :not_a_container)
  }

  :allowed(Move { run, depth: run.depth, gap: run.start })
}

fn Rules.has_later_siblings(self, run: Run) -> Bool {
  @rows.get(run.end) is some(next) and next.depth == run.depth
}

// Only a move that goes deeper is held to the limit, so an outline that's past it can be repaired.
fn Rules.within_limit(self, move: Move) -> Verdict {
  proved require move.run.is_in(@rows)
  claim result
    == if move.fits(@rows, @depth_limit) { :allowed(move) } else { :blocked(move.run, :too_deep) }

  Move { run, depth, .. } = move
  if depth > run.depth and @depth_limit is some(limit) {
    if @rows[run.start..run.end].any(row => row.depth - run.depth > limit - depth) {
      return :blocked(run, :too_deep)
    }
  }

  :allowed(move)
}

// The claims above are written in these terms.

// If the move goes deeper, none of its rows ends up past the limit.
pub spec fn Move.fits<Id: Key + Copy + Owned>(self, rows: [Row<Id>], depth_limit: Size?) -> Bool {
  limit = depth_limit else return true
  @depth <= @run.depth
    or (@run.end <= rows.size
      and every at in @run.start..@run.end { rows[at].depth - @run.depth + @depth <= limit })
}

// There's a move for each of these runs that isn't refused, to where the command should take it.
pub spec fn are_the_moves<Id: Key + Copy + Owned>(
  moves: [Move],
  request: Request<Id>,
  runs: [Run],
) -> Bool {
  never_overlap(moves)
    and (every move in moves { runs.has(move.run) and move.follows(request) })
    and every run in runs {
      if request.refusal(run) is none {
        any move in moves { move.run == run }
      }
    }
}

pub spec fn Move.follows<Id: Key + Copy + Owned>(self, request: Request<Id>) -> Bool {
  request.refusal(@run) is none
    and @depth == request.new_depth(@run)
    and @gap == request.new_gap(@run)
}

// The runs all go to one depth, which is a level down for one of them. So if that run fits under a
// limit then so does the group, even though the others may be rising from past it.
pub spec fn share_a_group(moves: [Move]) -> Bool {
  first = moves.first() else return true
  (every move in moves { move.depth == first.depth })
    and any move in moves { move.depth == move.run.depth + 1 }
}

// The moves are in reading order, and no row is in two of them.
pub spec fn never_overlap(moves: [Move]) -> Bool {
  every later in 0..moves.size {
    every earlier in 0..later { moves[earlier].run.end <= moves[later].run.start }
  }
}

spec fn Rules.request(self, runs: [Run], command: Command<Id>) -> Request<Id> {
  Request { rows: @rows, runs, command, depth_limit: @depth_limit }
}

spec fn Target.is_at<Id: Key + Copy + Owned>(self, place: Place<Id>, rows: [Row<Id>]) -> Bool {
  (@parent else -1) == place_parent(rows, place) and @gap == place_gap(rows, place)
}

// The verdict is right whatever the other runs are.
spec fn Rules.is_right(self, verdict: Verdict, run: Run, command: Command<Id>) -> Bool {
  every runs: List<Run> { verdict.is_right(@request(runs, command), run) }
}

spec fn are_right<Id: Key + Copy + Owned>(verdicts: [Verdict], request: Request<Id>) -> Bool {
  verdicts.size == request.runs.size
    and every index, run in request.runs { verdicts[index].is_right(request, run) }
}

spec fn Verdict.is_right<Id: Key + Copy + Owned>(self, request: Request<Id>, run: Run) -> Bool {
  match self {
    :allowed(move) =>
      move.run == run and move.follows(request) and move.fits(request.rows, request.depth_limit)
    :blocked(blocked, reason) => blocked == run and reason == request.refusal(run)
  }
}
