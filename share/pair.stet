// A joint goes by its two modules, and not by a number. So a lock moves with them, and a screen
// that's out of date can't lock a joint that it never showed.
import ./subject { Module, Slot, neighbor_of, position_of }

pub data Pair { west_id: Text, east_id: Text }

// Each joint, from west to east.
pub fn all_in(modules: [Module]) -> List<Pair> {
  List.filled_by(max(0, modules.size - 1), i => Pair {
    west_id: modules[i].id,
    east_id: modules[i + 1].id,
  })
}

// The joint that a slot is for. An inspection has none.
pub fn at_slot(modules: [Module], slot: Slot) -> Pair? {
  other = try neighbor_of(modules, slot)
  if slot.step is :west {
    Pair { west_id: other.id, east_id: slot.module_id }
  } else {
    Pair { west_id: slot.module_id, east_id: other.id }
  }
}

// Whether the two stand side by side, in this order.
pub fn Pair.meets_in(self, modules: [Module]) -> Bool {
  any i in 1..modules.size { modules[i - 1].id == @west_id and modules[i].id == @east_id }
}

// Whether both are there at all.
pub fn Pair.stays_in(self, modules: [Module]) -> Bool {
  position_of(modules, @west_id) is not none and position_of(modules, @east_id) is not none
}

// The server's refusals and the page's warnings both begin with this.
pub fn Pair.locked_words(self, modules: [Module]) -> Text {
  "{name_of(modules, @west_id)} and {name_of(modules, @east_id)} are locked together."
}

fn name_of(modules: [Module], id: Str) -> Text {
  modules[position_of(modules, id) else panic("a lock goes with its modules")].design.name
}
