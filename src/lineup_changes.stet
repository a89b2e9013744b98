// The five things that can happen to a lineup's modules. The mutations decide who may do each one,
// and outcomes.stet says what it cancels. A handover cancels nothing. Each of the others takes the
// cause to give those signatures, which has to say what it does.
import ../share/design { Design }
import ../share/place { Place }
import ../share/subject { Module, Slot, subject_of }
import ./actors { Actor }
import ./lineup { Cause, Lineup, have_distinct_ids }
import ./outcomes
import ./readiness { is_sound }
import ./rules/owner_rules
import ./rules/place_rules

// Returns false if the modules on either side of that place are no longer next to each other, or
// are locked together.
pub fn add(edit lineup: Lineup, at: Place, added: Module, cause: Cause) -> Bool {
  proved require cause.change == :submitted(added.design.name)
  require lineup.module(added.id) is none
  claim every i in 0..=(old lineup).modules.size {
    if outcomes.is_place((old lineup).modules, i, at) {
      result == not (at.joint() is some(joint) and (old lineup).locks.has(joint))
    }
  }

  claim if result {
    outcomes.is_submission(old lineup, lineup, cause, at, added)
  } else {
    identical(lineup, old lineup)
  }

  claim if result { outcomes.only_cancels(old lineup, lineup, cause) }
  claim outcomes.keeps_locks(old lineup, lineup)
  claim every kept in lineup.modules { kept == added or (old lineup).module(kept.id) == kept }
  claim place_rules.keeps_places(old lineup, lineup, added.owner_id)
  claim place_rules.follows_lock_rules(old lineup, lineup)
  claim if is_sound(old lineup) { is_sound(lineup) }

  position = place.all_in(lineup.modules).find(at) else return false
  if at.joint() is some(joint) and lineup.locks.has(joint) { return false }
  var modules = copy lineup.modules
  modules.insert(position, added)

  spec was = lineup
  lineup.set_modules(modules, cause)
  prove every kept in lineup.modules { kept == added or was.module(kept.id) == kept }
  proof outcomes.submitting(was, lineup, cause, at, position, added)
  proof place_rules.adding_keeps_places(was, lineup, position, added, added.owner_id)
  proof readiness.stays_sound(was, lineup)
  true
}

pub fn redesign(edit lineup: Lineup, id: Str, design: Design, cause: Cause) {
  proved require cause.change == :edited(design.name)
  require lineup.module(id) is not none
  claim outcomes.is_edit(old lineup, lineup, cause, id, design)
  claim outcomes.only_cancels(old lineup, lineup, cause)
  claim outcomes.keeps_locks(old lineup, lineup)
  claim every member_id: Text { place_rules.keeps_places(old lineup, lineup, member_id) }
  claim every actor: Actor {
    if (old lineup).module(id)?.owner_id == actor.id {
      owner_rules.only_owners_write(old lineup, lineup, actor)
    }
  }

  claim if is_sound(old lineup) { is_sound(lineup) }

  spec was = lineup
  modules = lineup.modules.map(it => if it.id == id { Module { ..it, design } } else { it })
  lineup.set_modules(modules, cause)
  proof readiness.stays_sound(was, lineup)
}

pub fn take_out(edit lineup: Lineup, module: Module, cause: Cause) {
  proved require cause.change == :taken_out(module.design.name)
  require lineup.module(module.id) == module
  claim outcomes.is_withdrawal(old lineup, lineup, cause, module.id)
  claim outcomes.only_cancels(old lineup, lineup, cause)
  claim outcomes.keeps_locks(old lineup, lineup)
  claim place_rules.keeps_places(old lineup, lineup, module.owner_id)
  claim place_rules.follows_lock_rules(old lineup, lineup)
  claim every kept in lineup.modules { (old lineup).module(kept.id) == kept }
  claim if is_sound(old lineup) { is_sound(lineup) }

  spec was = lineup
  lineup.signatures.retain((slot, _) => slot.module_id != module.id)
  lineup.set_modules(lineup.modules.filter(it => it.id != module.id), cause)
  prove every kept in lineup.modules { was.module(kept.id) == kept }
  proof outcomes.withdrawing(was, lineup, cause, module.id)
  proof place_rules.removing_keeps_places(was, lineup, module)
  proof readiness.stays_sound(was, lineup)
}

pub fn hand_over(edit lineup: Lineup, module: Module, owner_id: Str) {
  require lineup.module(module.id) == module and owner_id != module.owner_id
  require lineup.steps_approved_by(module.id, owner_id).is_empty()
  claim lineup.module(module.id)?.owner_id == owner_id
  claim identical(lineup.signatures, (old lineup).signatures)
  claim identical(lineup.locks, (old lineup).locks)
  claim every id: Text {
    (lineup.module(id) is none) == ((old lineup).module(id) is none)
  }

  claim every slot: Slot {
    subject_of(lineup.modules, slot) == subject_of((old lineup).modules, slot)
  }

  claim every id: Text { lineup.is_cleared(id) == (old lineup).is_cleared(id) }
  claim every actor: Actor { owner_rules.only_owners_write(old lineup, lineup, actor) }
  claim every member_id: Text { place_rules.keeps_places(old lineup, lineup, member_id) }
  claim place_rules.follows_lock_rules(old lineup, lineup)
  claim owner_rules.keeps_others_owners(old lineup, lineup, module.owner_id)
  claim owner_rules.hands_over_alone(old lineup, lineup)
  claim owner_rules.hands_to_no_approver(old lineup, lineup)
  claim owner_rules.counts_handovers(old lineup, lineup)
  claim if is_sound(old lineup) { is_sound(lineup) }

  lineup.hand_over(module.id, owner_id)
}

// Returns false unless `order` has the id of each module once, and keeps every lock.
pub fn reorder(edit lineup: Lineup, order: [Text], cause: Cause) -> Bool {
  proved require cause.change is :reordered
  claim result
    == (is_permutation(order, (old lineup).modules.map(module => module.id))
      and every lock in (old lineup).locks {
        any i in 1..order.size { order[i - 1] == lock.west_id and order[i] == lock.east_id }
      })

  claim if result {
    outcomes.is_move(old lineup, lineup, cause, order)
  } else {
    identical(lineup, old lineup)
  }

  claim if result { outcomes.only_cancels(old lineup, lineup, cause) }
  claim outcomes.keeps_locks(old lineup, lineup)
  claim every kept in lineup.modules { (old lineup).module(kept.id) == kept }
  claim if is_sound(old lineup) { is_sound(lineup) }

  modules = in_order(lineup, order) else return false
  if lineup.lock_parted_by(modules) is not none { return false }
  spec was = lineup
  lineup.set_modules(modules, cause)
  proof outcomes.moving(was, lineup, cause, order)
  proof readiness.stays_sound(was, lineup)
  true
}

fn in_order(lineup: Lineup, order: [Text]) -> List<Module>? {
  claim (result is not none) == is_permutation(order, lineup.modules.map(module => module.id))
  claim if result is some(modules) {
    have_distinct_ids(modules)
      and modules.size == order.size == lineup.modules.size
      and (every module in lineup.modules { order.has(module.id) })
      and every i in 0..order.size { identical(lineup.module(order[i]), some(modules[i])) }
  }

  if order.sorted() != lineup.modules.map(module => module.id).sorted() { return none }

  spec ids = lineup.modules.map(module => module.id)
  prove is_permutation(order, ids)
  proof permutation_distinct(order, ids, id => id)
  prove ids.all_distinct(id => id)
  prove every i in 0..order.size {
    every j in 0..i { order[i] != order[j] }
  }

  modules = order.map(id => lineup.module(id) else panic("each id is one of the lineup's"))
  prove every i in 0..order.size { modules[i].id == order[i] }
  modules
}
