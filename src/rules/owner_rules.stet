// What only a module's owner may do, and how a module changes hands.
import server/saved_state { Tx }
import ../../share/subject { Module, Slot, Step }
import ../actors { Actor }
import ../lineup { Lineup }
import ./change { Change }

pub fn enforce(change: Change, edit tx: Tx) {
  var kept = tx.keeps_rule(
    "only its owner submits or changes a module",
    change.all_lineups((was, now) => only_owners_write(was, now, change.actor)),
  )
  proved require kept

  kept = tx.keeps_rule(
    "only its owner or a coordinator hands a module over",
    change.is_by_coordinator
      or change.all_lineups((was, now) => keeps_others_owners(was, now, change.actor.id)),
  )
  proved require kept

  kept = tx.keeps_rule("a handover changes nothing else", change.all_lineups(hands_over_alone))
  proved require kept

  kept = tx.keeps_rule(
    "nobody is handed a module that they've approved",
    change.all_lineups(hands_to_no_approver),
  )
  proved require kept

  kept = tx.keeps_rule("a module counts its handovers", change.all_lineups(counts_handovers))
  proved require kept
}

pub fn only_owners_write(was: Lineup, now: Lineup, actor: Actor) -> Bool {
  now.modules.all(module => match was.module(module.id) {
    some(earlier) =>
      earlier.design == module.design or earlier.owner_id == module.owner_id == actor.id
    none => module.owner_id == actor.id
  })
}

// All that a member may hand over is their own module.
pub fn keeps_others_owners(was: Lineup, now: Lineup, member_id: Str) -> Bool {
  all_handed_over(was, now, (earlier, _) => earlier.owner_id == member_id)
}

pub fn hands_over_alone(was: Lineup, now: Lineup) -> Bool {
  all_handed_over(was, now, (earlier, module) => {
    module.design == earlier.design
      and now.modules == was.modules.map(it => if it.id == module.id { module } else { it })
      and now.signatures == was.signatures
      and now.locks == was.locks
  })
}

// Otherwise a module could be cleared on its owner's word, though they never signed as its owner.
pub fn hands_to_no_approver(was: Lineup, now: Lineup) -> Bool {
  all_handed_over(was, now, (_, module) => {
    Step.all.all(step => now.approver_id(Slot { module_id: module.id, step }) != module.owner_id)
  })
}

// A request that's out of date is told by this count, even if the module has come back to the same
// owner.
pub fn counts_handovers(was: Lineup, now: Lineup) -> Bool {
  now.modules.all(module => match was.module(module.id) {
    some(earlier) =>
      module.handovers - earlier.handovers == Int(earlier.owner_id != module.owner_id)
    none => module.handovers == 0
  })
}

// Tests each module that has a new owner, as it was and as it is now.
fn all_handed_over(was: Lineup, now: Lineup, is_allowed: fn(Module, Module) -> Bool) -> Bool {
  now.modules.all(module => {
    earlier = was.module(module.id) else return true
    earlier.owner_id == module.owner_id or is_allowed(earlier, module)
  })
}
