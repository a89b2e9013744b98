// Who may sign in a slot. The mutations and `State.rules` both go by this.
import ../share/subject { Module, Slot, Step, neighbor_of }
import ./actors { Actor }
import ./lineup { Lineup }

// Whether the slot is one for this person's signature, now or when its turn comes.
pub fn is_signer(lineup: Lineup, slot: Slot, actor: Actor) -> Bool {
  // The second claim says nothing of a module that isn't in the lineup.
  claim if result { lineup.module(slot.module_id) is not none }
  claim every at, module in lineup.modules {
    if module.id == slot.module_id { result == may_sign(lineup, at, slot.step, actor) }
  }

  module = lineup.module(slot.module_id) else return false
  if module.owner_id == actor.id or passed_other_inspection(lineup, slot, actor.id) { return false }
  if needs_stand_in(lineup, slot) { return actor.role is :track_inspector | :coordinator }
  match slot.step {
    :track => actor.role is :track_inspector
    :wiring => actor.role is :wiring_inspector
    :west | :east => neighbor_of(lineup.modules, slot)?.owner_id == actor.id
  }
}

// Who signs, as NOTES.md has it. This goes by position, so that a slip in `neighbor_of` is caught.
spec fn may_sign(lineup: Lineup, at: Int, step: Step, actor: Actor) -> Bool {
  require 0 <= at < lineup.modules.size

  modules = lineup.modules
  module = modules[at]
  module.owner_id != actor.id and match step {
    :track =>
      actor.role is :track_inspector and not lineup.is_approved_by(module.id, :wiring, actor.id)
    :wiring =>
      actor.role is :wiring_inspector and not lineup.is_approved_by(module.id, :track, actor.id)
    :west => at > 0 and speaks_for(modules[at - 1], module, actor)
    :east => at < modules.size - 1 and speaks_for(modules[at + 1], module, actor)
  }
}

spec fn speaks_for(neighbor: Module, module: Module, actor: Actor) -> Bool {
  if neighbor.owner_id == module.owner_id {
    actor.role is :track_inspector | :coordinator
  } else {
    actor.id == neighbor.owner_id
  }
}

// When one member owns both sides of a joint, they can't sign as their own neighbor.
pub fn needs_stand_in(lineup: Lineup, slot: Slot) -> Bool {
  neighbor_of(lineup.modules, slot) is some(neighbor)
    and lineup.module(slot.module_id)?.owner_id == neighbor.owner_id
}

// Roles can change, so one person could otherwise pass both inspections.
pub fn passed_other_inspection(lineup: Lineup, slot: Slot, member_id: Str) -> Bool {
  other_inspection(slot.step) is some(step)
    and lineup.approver_id(Slot { ..slot, step }) == member_id
}

table other_inspection(step: Step) -> Step? {
  :track  => :wiring
  :wiring => :track
  else    => none
}
