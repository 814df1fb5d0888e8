// What each command should do with a run, as README.md tells it. This is only for the claims. It's
// never run, and mustn't share code with the rules that it judges.
import ../outline { Blocked, Command, Reason, Row }
import ./places { has_place, place_gap, place_parent }
import ./runs { Run, are_apart, are_the_runs }
import ./shape {
  end_of, has_no_repeats, is_nested, parent_of, position_of, previous_sibling_of, takes_children_at,
}

pub spec data Request<Id: Key + Copy + Owned> {
  rows: List<Row<Id>>,
  runs: List<Run>,
  command: Command<Id>,
  depth_limit: Size?,
}

// The request is about a good outline, and has the runs of this selection.
pub spec fn Request.is_for(self, selection: [Id]) -> Bool {
  is_nested(@rows)
    and has_no_repeats(@rows)
    and are_the_runs(@runs, @rows, selection)
    and if @command is :move_to(place) { has_place(@rows, place) }
}

// Why the run is blocked, or none if it moves.
pub spec fn Request.refusal(self, run: Run) -> Reason? {
  opaque

  has_previous_sibling = previous_sibling_of(@rows, run.start) >= 0
  match @command {
    :indent | :move_up if not has_previous_sibling => :no_previous_sibling
    :move_down if not run.has_next_sibling(@rows) => :no_next_sibling
    :outdent(_) if run.depth == 0 => :at_top_level
    :outdent(:adopt) if cannot_adopt(@rows, run) => :takes_no_children
    :outdent(:adopt) if @is_held_back(run) => :would_adopt_blocked_run
    :move_to(place) if run.start <= place_parent(@rows, place) < run.end => :inside_itself
    :indent | :move_to(_) if not takes_children_at(@rows, @new_parent(run)) => :takes_no_children
    :indent | :move_to(_) | :group(_) | :group_together(_) if @is_too_deep(run) => :too_deep
    :dissolve if has_content(@rows, run) => :not_a_container
    else => none
  }
}

// The run whose place is taken by this run's group. If group together has no place for one, each
// run is judged where it stands, and so is too deep.
pub spec fn Request.anchor(self, run: Run) -> Run {
  if @command is not :group_together(_) { return run }
  @runs.first_where(other => @can_group_in_place(other)) else run
}

pub spec fn Request.can_group_in_place(self, run: Run) -> Bool {
  limit = @depth_limit else return true
  run.end <= @rows.size and every at in run.start..run.end { @rows[at].depth < limit }
}

// The old row that the run ends up under. A group comes between the two, and if the run is
// dissolved, it's its children that end up there.
pub spec fn Request.new_parent(self, run: Run) -> Int {
  match @command {
    :indent => previous_sibling_of(@rows, run.start)
    :outdent(_) => parent_of(@rows, parent_of(@rows, run.start))
    :move_to(place) => place_parent(@rows, place)
    :group(_) | :group_together(_) => parent_of(@rows, @anchor(run).start)
    :move_up | :move_down | :dissolve => parent_of(@rows, run.start)
  }
}

pub spec fn Request.new_depth(self, run: Run) -> Int {
  match @command {
    :indent => run.depth + 1
    :group(_) | :group_together(_) => @anchor(run).depth + 1
    :outdent(_) => run.depth - 1
    :move_to(place) => if @rows.get(place_parent(@rows, place)) is some(parent) {
      parent.depth + 1
    } else {
      0
    }
    :move_up | :move_down | :dissolve => run.depth
  }
}

// The run ends up in the gap above this old row.
pub spec fn Request.new_gap(self, run: Run) -> Int {
  match @command {
    :outdent(:stay) => end_of(@rows, parent_of(@rows, run.start))
    :move_up => previous_sibling_of(@rows, run.start)
    :move_down => end_of(@rows, run.end)
    :move_to(place) => place_gap(@rows, place)
    :group(_) | :group_together(_) => @anchor(run).start
    :indent | :outdent(:adopt) | :dissolve => run.start
  }
}

// These rows are the one outline that the request should give, but for the ids of its groups.
pub spec fn Request.is_result(self, after: [Row<Id>]) -> Bool {
  has_no_repeats(after)
    and (every at, row in @rows { @is_dissolved(at) or position_of(after, row.id) >= 0 })
    and @are_placed(after)
    and @are_in_order(after)
    and @has_groups(after)
}

pub spec fn Request.are_placed(self, after: [Row<Id>]) -> Bool {
  every now, row in after {
    @is_placed(row, position_of(@rows, row.id)) or @is_group(after, now)
  }
}

// The row is the old one at this position, at the depth that it should have now.
pub spec fn Request.is_placed(self, row: Row<Id>, was: Int) -> Bool {
  0 <= was < @rows.size
    and not @is_dissolved(was)
    and row.takes_children == @rows[was].takes_children
    and row.depth == @depth_after(was)
}

pub spec fn Request.are_in_order(self, after: [Row<Id>]) -> Bool {
  every later in 0..after.size {
    every earlier in 0..later {
      one = position_of(@rows, after[earlier].id)
      other = position_of(@rows, after[later].id)
      one < 0 or other < 0 or @turn(one).precedes(@turn(other))
    }
  }
}

// Just above the first run of each group, there's a new row at the depth that its anchor had.
pub spec fn Request.has_groups(self, after: [Row<Id>]) -> Bool {
  every run in @runs {
    if @is_grouped(run) {
      after.get(@group_of(run, after)) is some(group)
        and position_of(@rows, group.id) < 0
        and group.depth == @anchor(run).depth
        and group.takes_children
    }
  }
}

pub spec fn Request.is_group(self, after: [Row<Id>], now: Int) -> Bool {
  any run in @runs { @is_grouped(run) and now == @group_of(run, after) }
}

pub spec fn Request.is_grouping(self) -> Bool { @command is :group(_) | :group_together(_) }

pub spec fn Request.is_grouped(self, run: Run) -> Bool { @is_grouping() and @refusal(run) is none }

pub spec fn Request.group_of(self, run: Run, after: [Row<Id>]) -> Int {
  @position_in(after, @first_in_group(run).start) - 1
}

// The first of the runs that share this run's group. It may come from above the anchor.
pub spec fn Request.first_in_group(self, run: Run) -> Run {
  if @command is not :group_together(_) { return run }
  @runs.first_where(other => @refusal(other) is none) else run
}

// Each row has the parent that it should. For those in an adoption, see promises.stet.
pub spec fn Request.has_parents(self, after: [Row<Id>]) -> Bool {
  every at in 0..@rows.size {
    @is_dissolved(at) or @is_in_adoption(at) or @has_parent(after, at)
  }
}

pub spec fn Request.has_parent(self, after: [Row<Id>], at: Int) -> Bool {
  parent = parent_of(after, @position_in(after, at))
  expected = @position_in(after, @parent_after(at))
  if @moving_run(at) is some(run) and @is_grouped(run) and @is_moving_member(at) {
    parent == @group_of(run, after) and parent_of(after, parent) == expected
  } else {
    parent == expected
  }
}

// Only a run's members get a new parent, or their children if they're dissolved.
pub spec fn Request.parent_after(self, at: Int) -> Int {
  if @rows.get(at) is some(row)
      and @moving_run(at) is some(run)
      and row.depth == run.depth + Int(@command is :dissolve) {
    @new_parent(run)
  } else {
    parent_of(@rows, at)
  }
}

// The row is a member of a run that's outdented to adopt, or is a later sibling of one.
pub spec fn Request.is_in_adoption(self, at: Int) -> Bool {
  @command is :outdent(:adopt)
    and (@is_moving_member(at) or any run in @runs {
      @refusal(run) is none
        and run.end <= at
        and parent_of(@rows, run.start) == parent_of(@rows, at)
    })
}

// Where an old row is now, or -1 if it's gone.
pub spec fn Request.position_in(self, after: [Row<Id>], at: Int) -> Int {
  if 0 <= at < @rows.size { position_of(after, @rows[at].id) } else { -1 }
}

// The run that holds this row, unless it's blocked.
pub spec fn Request.moving_run(self, at: Int) -> Run? {
  claim if result is some(run) {
    @runs.has(run) and run.start <= at < run.end and @refusal(run) is none
  }

  claim every run in @runs {
    if are_apart(@runs) and run.start <= at < run.end and @refusal(run) is none { result == run }
  }

  @runs.first_where(run => run.start <= at < run.end and @refusal(run) is none)
}

// The row is one of the siblings that make up a run, and that run isn't blocked.
pub spec fn Request.is_moving_member(self, at: Int) -> Bool {
  0 <= at < @rows.size and @moving_run(at) is some(run) and @rows[at].depth == run.depth
}

pub spec fn Request.is_dissolved(self, at: Int) -> Bool {
  @command is :dissolve and @is_moving_member(at)
}

// All the rows of a run go up or down by the same number of levels, and no other row does.
pub spec fn Request.depth_after(self, at: Int) -> Int {
  row = @rows.get(at) else return -1
  run = @moving_run(at) else return row.depth
  row.depth - run.depth + @new_depth(run) - Int(@command is :dissolve)
}

// A run that lands in a gap comes before the row below it, and a deeper run before a shallower one.
pub spec fn Request.turn(self, at: Int) -> Turn {
  run = @moving_run(at) else return Turn { gap: at, tie: 1, at }
  Turn { gap: @new_gap(run), tie: -@new_depth(run), at }
}

// A row's place in the new reading order, which goes by gap, then by tie, and then by old position.
pub spec data Turn { gap: Int, tie: Int, at: Int }

pub spec fn Turn.precedes(self, other: Turn) -> Bool {
  if @gap != other.gap { return @gap < other.gap }
  if @tie != other.tie { @tie < other.tie } else { @at < other.at }
}

// The list has each run that's refused, with its reason, in reading order, and has nothing else.
pub spec fn Request.is_report(self, blocked: [Blocked<Id>], runs: [Run]) -> Bool {
  refused = runs.filter(run => @refusal(run) is not none)
  blocked.size == refused.size and every index, run in refused {
    blocked[index].run == run.member_ids(@rows) and blocked[index].reason == @refusal(run)
  }
}

spec fn Request.is_too_deep(self, run: Run) -> Bool {
  limit = @depth_limit else return false
  levels = @new_depth(run) - run.depth
  levels > 0
    and run.end <= @rows.size
    and any at in run.start..run.end { @rows[at].depth + levels > limit }
}

// A later run of the same siblings can't adopt those that follow it.
pub spec fn Request.is_held_back(self, run: Run) -> Bool {
  any later in @runs {
    later.start > run.start
      and parent_of(@rows, later.start) == parent_of(@rows, run.start)
      and cannot_adopt(@rows, later)
  }
}

// Siblings follow the run, and its last member can't take children.
pub spec fn cannot_adopt<Id: Key + Copy + Owned>(rows: [Row<Id>], run: Run) -> Bool {
  run.has_next_sibling(rows) and not takes_children_at(rows, previous_sibling_of(rows, run.end))
}

// One of the run's members can't take children.
spec fn has_content<Id: Key + Copy + Owned>(rows: [Row<Id>], run: Run) -> Bool {
  run.end <= rows.size
    and any at in run.start..run.end { rows[at].depth == run.depth and not rows[at].takes_children }
}
