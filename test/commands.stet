// The one list of commands, which the scripts here and the tests in tests/ all go through.
import outline { Command, Place }

// Returns each command once, but for move_to, which comes once for each of the places.
pub fn all_commands<Id: Key + Copy + Owned>(
  places: [Place<Id>],
  group_ids: [Id],
  together_id: Id,
) -> List<Command<Id>> {
  var all: List<Command<Id>> = [:indent, :outdent(:stay), :outdent(:adopt), :move_up, :move_down]
  all.extend([:group(group_ids), :group_together(together_id), :dissolve])
  for place in places { all.push(:move_to(place)) }
  all
}

// A new command stops this from compiling. When it does, add that to the list above too.
pub fn name_of<Id: Key + Copy + Owned>(command: Command<Id>) -> Text {
  match command {
    :indent => "indent"
    :outdent(policy) => "outdent, {policy.name}"
    :move_up => "move_up"
    :move_down => "move_down"
    :move_to(_) => "move_to"
    :group(_) => "group"
    :group_together(_) => "group_together"
    :dissolve => "dissolve"
  }
}
