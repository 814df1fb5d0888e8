// What each command should do with a run, as README.md tells it. This is only for the claims. It's
// never run, and mustn't share code with the rules that it judges.
import ../outline { Blocked, Command, Reason, Row }
import ./places { has_place, place_gap, place_parent }
import ./runs { Run, are_apart, are_the_runs }
import ./shape {
  end_of, has_no_repeats, is_nested, parent_of, position_of, previous_sibling_of, takes_children_at,
}

pub spec data Request<Id: Key + Copy + Owned> {
  rows: List<Row<Id>>,
  runs: List<Run>,
  command: Command<Id>,
  depth_limit: Size?,
}

// The request is about a good outline, and has the runs of this selection.
pub spec fn Request.is_for(self, selection: [Id]) -> Bool {
  is_nested(@rows)
    and has_no_repeats(@rows)
    and are_the_runs(@runs, @rows, selection)
    and if @command is :move_to(place) { has_place(@rows, place) }
}

// Why the run is blocked, or none if it moves.
pub spec fn Request.refusal(self, run: Run) -> Reason? {
  opaque

  has_previous_sibling = previous_sibling_of(@rows, run.start) >= 0
  match @command {
    :indent | :move_up if not has_previous_sibling => :no_previous_sibling
    :move_down if not run.has_next_sibling(@rows) => :no_next_sibling
    :outdent(_) if run.depth == 0 => :at_top_level
    :outdent(:adopt) if cannot_adopt(@rows, run) => :takes_no_children
    :outdent(:adopt) if @is_held_back(run) => :would_adopt_blocked_run
    :move_to(place) if run.start <= place_parent(@rows, place) < run.end => :inside_itself
    :indent | :move_to(_) if not takes_children_at(@rows, @new_parent(run)) => :takes_no_children
    :group_together(_) if @anchor(run) is none => :too_deep
    :indent | :move_to(_) | :group(_) | :group_together(_) if @is_too_deep(run, @new_depth(run)) =>
      :too_deep
    :dissolve if has_content(@rows, run) => :not_a_container
    else => none
  }
}

// Taking the run to this depth would push one of its rows down past the limit.
pub spec fn Request.is_too_deep(self, run: Run, depth: Int) -> Bool {
  limit = @depth_limit else return false
  levels = depth - run.depth
  levels > 0
    and run.end <= @rows.size
    and any at in run.start..run.end { @rows[at].depth + levels > limit }
}

// Where a run goes, unless it's blocked. One whose group has no anchor always is.

// The old row that the run ends up under. A group comes between the two, and if the run is
// dissolved, it's its children that end up there.
pub spec fn Request.new_parent(self, run: Run) -> Int {
  match @command {
    :indent => previous_sibling_of(@rows, run.start)
    :outdent(_) => parent_of(@rows, parent_of(@rows, run.start))
    :move_to(place) => place_parent(@rows, place)
    :group(_) | :group_together(_) => parent_of(@rows, @anchor(run)?.start else -1)
    :move_up | :move_down | :dissolve => parent_of(@rows, run.start)
  }
}

pub spec fn Request.new_depth(self, run: Run) -> Int {
  match @command {
    :indent => run.depth + 1
    :group(_) | :group_together(_) => (@anchor(run)?.depth else -1) + 1
    :outdent(_) => run.depth - 1
    :move_to(place) => if @rows.get(place_parent(@rows, place)) is some(parent) {
      parent.depth + 1
    } else {
      0
    }
    :move_up | :move_down | :dissolve => run.depth
  }
}

// The run ends up in the gap above this old row.
pub spec fn Request.new_gap(self, run: Run) -> Int {
  match @command {
    :outdent(:stay) => end_of(@rows, parent_of(@rows, run.start))
    :move_up => previous_sibling_of(@rows, run.start)
    :move_down => end_of(@rows, run.end)
    :move_to(place) => place_gap(@rows, place)
    :group(_) | :group_together(_) => @anchor(run)?.start else -1
    :indent | :outdent(:adopt) | :dissolve => run.start
  }
}

// The rule for groups. Each group takes the place of one run, its anchor. The runs that join it go
// to the anchor's gap, a level deeper than the anchor was, and its own row is just above them.

// For group, each run is its own anchor. For group together, it's the first run that could be
// grouped where it stands. If there's no such run, refusal blocks them all as too deep.
pub spec fn Request.anchor(self, run: Run) -> Run? {
  match @command {
    :group(_) => run
    :group_together(_) => @runs.first_where(other => not @is_too_deep(other, other.depth + 1))
    else => none
  }
}

// A group's depth, and the first of the runs in it, which may come from above its anchor.
pub spec data Group { depth: Int, first: Run }

// The group that the run joins, or none if it's blocked or the command makes no groups.
pub spec fn Request.group_for(self, run: Run) -> Group? {
  if @refusal(run) is not none { return none }
  depth = (try @anchor(run)).depth
  if @command is :group(_) { return Group { depth, first: run } }
  Group { depth, first: try @runs.first_where(other => @refusal(other) is none) }
}

pub spec fn Request.position_of_group(self, after: [Row<Id>], group: Group) -> Int {
  @position_in(after, group.first.start) - 1
}

// Each group has a new row, which is at its depth and takes children.
pub spec fn Request.has_every_group(self, after: [Row<Id>]) -> Bool {
  every run in @runs {
    if @group_for(run) is some(group) {
      after.get(@position_of_group(after, group)) is some(row)
        and position_of(@rows, row.id) < 0
        and row.depth == group.depth
        and row.takes_children
    }
  }
}

// One of the groups belongs at this position, so the row there needn't be an old one.
pub spec fn Request.wants_group_at(self, after: [Row<Id>], now: Int) -> Bool {
  any run in @runs {
    @group_for(run) is some(group) and now == @position_of_group(after, group)
  }
}

// The result, for any command.

// These rows are the one outline that the request should give, but for the ids of its groups.
pub spec fn Request.is_result(self, after: [Row<Id>]) -> Bool {
  has_no_repeats(after)
    and (every at, row in @rows { @is_dissolved(at) or position_of(after, row.id) >= 0 })
    and @are_placed(after)
    and @are_in_order(after)
    and @has_every_group(after)
}

pub spec fn Request.are_placed(self, after: [Row<Id>]) -> Bool {
  every now, row in after {
    @is_placed(row, position_of(@rows, row.id)) or @wants_group_at(after, now)
  }
}

// The row is the old one at this position, at the depth that it should have now.
pub spec fn Request.is_placed(self, row: Row<Id>, was: Int) -> Bool {
  0 <= was < @rows.size
    and not @is_dissolved(was)
    and row.takes_children == @rows[was].takes_children
    and row.depth == @depth_after(was)
}

pub spec fn Request.are_in_order(self, after: [Row<Id>]) -> Bool {
  every later in 0..after.size {
    every earlier in 0..later {
      one = position_of(@rows, after[earlier].id)
      other = position_of(@rows, after[later].id)
      one < 0 or other < 0 or @turn(one).precedes(@turn(other))
    }
  }
}

// Each row has the parent that it should. For those in an adoption, see promises.stet.
pub spec fn Request.has_parents(self, after: [Row<Id>]) -> Bool {
  every at in 0..@rows.size {
    @is_dissolved(at) or @is_in_adoption(at) or @has_parent(after, at)
  }
}

pub spec fn Request.has_parent(self, after: [Row<Id>], at: Int) -> Bool {
  parent = parent_of(after, @position_in(after, at))
  expected = @position_in(after, @parent_after(at))
  if @moving_run(at) is some(run) and @group_for(run) is some(group) and @is_moving_member(at) {
    parent == @position_of_group(after, group) and parent_of(after, parent) == expected
  } else {
    parent == expected
  }
}

// Only a run's members get a new parent, or their children if they're dissolved.
pub spec fn Request.parent_after(self, at: Int) -> Int {
  if @rows.get(at) is some(row)
      and @moving_run(at) is some(run)
      and row.depth == run.depth + Int(@command is :dissolve) {
    @new_parent(run)
  } else {
    parent_of(@rows, at)
  }
}

// The row is a member of a run that's outdented to adopt, or is a later sibling of one.
pub spec fn Request.is_in_adoption(self, at: Int) -> Bool {
  @command is :outdent(:adopt)
    and (@is_moving_member(at) or any run in @runs {
      @refusal(run) is none
        and run.end <= at
        and parent_of(@rows, run.start) == parent_of(@rows, at)
    })
}

// Where an old row is now, or -1 if it's gone.
pub spec fn Request.position_in(self, after: [Row<Id>], at: Int) -> Int {
  if 0 <= at < @rows.size { position_of(after, @rows[at].id) } else { -1 }
}

// The run that holds this row, unless it's blocked.
pub spec fn Request.moving_run(self, at: Int) -> Run? {
  claim if result is some(run) {
    @runs.has(run) and run.start <= at < run.end and @refusal(run) is none
  }

  claim every run in @runs {
    if are_apart(@runs) and run.start <= at < run.end and @refusal(run) is none { result == run }
  }

  @runs.first_where(run => run.start <= at < run.end and @refusal(run) is none)
}

// The row is one of the siblings that make up a run, and that run isn't blocked.
pub spec fn Request.is_moving_member(self, at: Int) -> Bool {
  0 <= at < @rows.size and @moving_run(at) is some(run) and @rows[at].depth == run.depth
}

pub spec fn Request.is_dissolved(self, at: Int) -> Bool {
  @command is :dissolve and @is_moving_member(at)
}

// All the rows of a run go up or down by the same number of levels, and no other row does.
pub spec fn Request.depth_after(self, at: Int) -> Int {
  row = @rows.get(at) else return -1
  run = @moving_run(at) else return row.depth
  row.depth - run.depth + @new_depth(run) - Int(@command is :dissolve)
}

// A run that lands in a gap comes before the row below it, and a deeper run before a shallower one.
pub spec fn Request.turn(self, at: Int) -> Turn {
  run = @moving_run(at) else return Turn { gap: at, tie: 1, at }
  Turn { gap: @new_gap(run), tie: -@new_depth(run), at }
}

// A row's place in the new reading order, which goes by gap, then by tie, and then by old position.
pub spec data Turn { gap: Int, tie: Int, at: Int }

pub spec fn Turn.precedes(self, other: Turn) -> Bool {
  if @gap != other.gap { return @gap < other.gap }
  if @tie != other.tie { @tie < other.tie } else { @at < other.at }
}

// The list has each run that's refused, with its reason, in reading order, and has nothing else.
pub spec fn Request.is_report(self, blocked: [Blocked<Id>], runs: [Run]) -> Bool {
  refused = runs.filter(run => @refusal(run) is not none)
  blocked.size == refused.size and every index, run in refused {
    blocked[index].run == run.member_ids(@rows) and blocked[index].reason == @refusal(run)
  }
}

// A later run of the same siblings can't adopt those that follow it.
pub spec fn Request.is_held_back(self, run: Run) -> Bool {
  any later in @runs {
    later.start > run.start
      and parent_of(@rows, later.start) == parent_of(@rows, run.start)
      and cannot_adopt(@rows, later)
  }
}

// Siblings follow the run, and its last member can't take children.
pub spec fn cannot_adopt<Id: Key + Copy + Owned>(rows: [Row<Id>], run: Run) -> Bool {
  run.has_next_sibling(rows) and not takes_children_at(rows, previous_sibling_of(rows, run.end))
}

// One of the run's members can't take children.
spec fn has_content<Id: Key + Copy + Owned>(rows: [Row<Id>], run: Run) -> Bool {
  run.end <= rows.size
    and any at in run.start..run.end { rows[at].depth == run.depth and not rows[at].takes_children }
}
