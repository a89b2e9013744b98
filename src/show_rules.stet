// The rules about one change to a lineup. `State.rules` holds every change to them.
import ../share/pair { Pair }
import ../share/subject { Module, Slot, Step, subject_of }
import ./lineup { Lineup, Signature }
import ./signers { Actor }

pub fn only_owners_write(was: Lineup, now: Lineup, actor: Actor) -> Bool {
  now.modules.all(module => match was.module(module.id) {
    some(earlier) =>
      earlier.design == module.design or earlier.owner_id == module.owner_id == actor.id
    none => module.owner_id == actor.id
  })
}

// Tests each module that has a new owner, as it was and as it is now.
pub fn all_handed_over(was: Lineup, now: Lineup, is_allowed: fn(Module, Module) -> Bool) -> Bool {
  now.modules.all(module => {
    earlier = was.module(module.id) else return true
    earlier.owner_id == module.owner_id or is_allowed(earlier, module)
  })
}

// All that a member may hand over is their own module.
pub fn keeps_others_owners(was: Lineup, now: Lineup, member_id: Str) -> Bool {
  all_handed_over(was, now, (earlier, _) => earlier.owner_id == member_id)
}

pub fn hands_over_alone(was: Lineup, now: Lineup) -> Bool {
  all_handed_over(was, now, (earlier, module) => {
    module.design == earlier.design
      and now.modules == was.modules.map(it => if it.id == module.id { module } else { it })
      and now.signatures == was.signatures
      and now.locks == was.locks
  })
}

// Otherwise a module could be cleared on its owner's word, though they never signed as its owner.
pub fn hands_to_no_approver(was: Lineup, now: Lineup) -> Bool {
  all_handed_over(was, now, (_, module) => {
    Step.all.all(step => now.approver_id(Slot { module_id: module.id, step }) != module.owner_id)
  })
}

// A request that's out of date is told by this count, even if the module has come back to the same
// owner.
pub fn counts_handovers(was: Lineup, now: Lineup) -> Bool {
  now.modules.all(module => match was.module(module.id) {
    some(earlier) =>
      module.handovers - earlier.handovers == Int(earlier.owner_id != module.owner_id)
    none => module.handovers == 0
  })
}

// All that a member may do to the order is add a module, or take out their own.
pub fn keeps_places(was: Lineup, now: Lineup, member_id: Str) -> Bool {
  was.modules.all(module => module.owner_id == member_id or now.module(module.id) is not none)
    and ids_also_in(was, now) == ids_also_in(now, was)
}

fn ids_also_in(lineup: Lineup, other: Lineup) -> List<Text> {
  lineup.modules.filter(module => other.module(module.id) is not none).map(module => module.id)
}

pub proof fn adding_keeps_places(
  was: Lineup,
  now: Lineup,
  at: Size,
  added: Module,
  member_id: Str,
) {
  require at <= was.modules.size and was.module(added.id) is none
  require identical(now.modules, was.modules[..at] + [added] + was.modules[at..])
  claim keeps_places(was, now, member_id)

  prove every module in was.modules { now.module(module.id) is not none }

  filter_all(was.modules, module => now.module(module.id) is not none)
  filter_all(was.modules[..at], module => was.module(module.id) is not none)
  filter_all(was.modules[at..], module => was.module(module.id) is not none)
  filter_join(
    was.modules[..at] + [added],
    was.modules[at..],
    module => was.module(module.id) is not none,
  )
  filter_join(was.modules[..at], [added], module => was.module(module.id) is not none)
  prove identical(now.modules.filter(module => was.module(module.id) is not none), was.modules)
}

pub proof fn removing_keeps_places(was: Lineup, now: Lineup, removed: Module) {
  require was.module(removed.id) == removed
  require identical(now.modules, was.modules.filter(module => module.id != removed.id))
  claim keeps_places(was, now, removed.owner_id)

  prove every module in was.modules { (now.module(module.id) is none) == (module.id == removed.id) }
  prove every module in now.modules { was.module(module.id) is not none }

  filter_all(now.modules, module => was.module(module.id) is not none)
  filter_same(
    was.modules,
    module => now.module(module.id) is not none,
    module => module.id != removed.id,
  )
}

// Two locked modules stay side by side, in the same order, unless one is taken out. So a change
// can't part them even by unlocking them as it does so.
pub fn parts_no_lock(was: Lineup, now: Lineup) -> Bool {
  was.locks.all(lock => not lock.stays_in(now.modules) or lock.meets_in(now.modules))
}

// A lock only comes or goes in a change that does nothing else, or else it goes with its module.
pub fn locks_change_alone(was: Lineup, now: Lineup) -> Bool {
  (was.modules == now.modules and was.signatures == now.signatures)
    or (now.locks.all(lock => was.locks.has(lock))
      and was.locks.all(lock => now.locks.has(lock) or not lock.stays_in(now.modules)))
}

// All that a member may do to the locks is lock or unlock a joint between two of their own modules.
pub fn keeps_others_locks(was: Lineup, now: Lineup, member_id: Str) -> Bool {
  now.locks.all(lock => was.locks.has(lock) or owns_both(now, lock, member_id))
    and was.locks.all(lock => {
      now.locks.has(lock) or not lock.stays_in(now.modules) or owns_both(now, lock, member_id)
    })
}

// All three of those, whoever makes the change.
pub spec fn follows_lock_rules(was: Lineup, now: Lineup) -> Bool {
  parts_no_lock(was, now)
    and locks_change_alone(was, now)
    and every member_id: Text { keeps_others_locks(was, now, member_id) }
}

fn owns_both(lineup: Lineup, joint: Pair, member_id: Str) -> Bool {
  lineup.module(joint.west_id)?.owner_id == member_id
    and lineup.module(joint.east_id)?.owner_id == member_id
}

// Tests each signature that the change has given, altered or brought back.
pub fn all_given(was: Lineup, now: Lineup, is_allowed: fn(Slot, Signature) -> Bool) -> Bool {
  now.signatures.all((slot, signature) => {
    signature.standing is not :current
      or was.signatures.get(slot) == signature
      or is_allowed(slot, signature)
  })
}

// Tests each signature that's new, or whose details have changed.
pub fn covers_current_details(was: Lineup, now: Lineup) -> Bool {
  now.signatures.all((slot, signature) => {
    details = subject_of(now.modules, slot)
    is_untouched =
      was.signatures.get(slot) == signature and subject_of(was.modules, slot) == details
    signature.standing is not :current or is_untouched or details == signature.examined
  })
}

// An approval only goes when what it examined changes, or a new signature takes its place.
pub fn other_approvals_stand(was: Lineup, now: Lineup) -> Bool {
  was.signatures.all((slot, signature) => {
    not was.is_approved(slot)
      or subject_of(now.modules, slot) != signature.examined
      or now.current(slot) is not none
  })
}

// A signature only goes with its module. Until then, a new one may take its place.
pub fn drops_no_signature(was: Lineup, now: Lineup) -> Bool {
  was.signatures.all((slot, _) => now.signatures.has(slot) or now.module(slot.module_id) is none)
}

// A signature is only canceled because what it examined has changed, and the rest of it is kept.
pub fn cancels_only_what_changed(was: Lineup, now: Lineup) -> Bool {
  now.signatures.all((slot, signature) => {
    if signature.standing is not :canceled { return true }
    earlier = was.signatures.get(slot) else return false
    signature == earlier
      or (signature == Signature { ..earlier, standing: :canceled, cause: signature.cause }
        and subject_of(now.modules, slot) != earlier.examined)
  })
}

// A signature that's canceled says who made the change, and when. It then stays as it is, until a
// new one takes its place.
pub fn names_who_canceled(was: Lineup, now: Lineup, member_id: Str, at: Moment) -> Bool {
  now.signatures.all((slot, signature) => {
    earlier = was.signatures.get(slot) else return true
    if signature.standing is not :canceled { return true }
    if earlier.standing is :canceled { return signature == earlier }
    signature.cause is some(cause) and cause.member_id == member_id and cause.at == at
  })
}

// An answer adds the owner's reply to a signature that sent their module back, and nothing else.
pub fn only_owners_answer(was: Lineup, now: Lineup, member_id: Str) -> Bool {
  now.signatures.all((slot, signature) => {
    :answered(reply) = signature.standing else return true
    earlier = was.signatures.get(slot) else return false
    signature == earlier
      or (signature == Signature { ..earlier, standing: :answered(reply) }
        and earlier.standing is :current
        and earlier.verdict is :sent_back
        and was.module(slot.module_id)?.owner_id == member_id
        and not reply.is_blank())
  })
}

// An owner's reply stays until a new signature takes its place, or it goes with its module.
pub fn keeps_replies(was: Lineup, now: Lineup) -> Bool {
  was.signatures.all((slot, earlier) => {
    if earlier.standing is not :answered(_) { return true }
    signature = now.signatures.get(slot) else return true
    signature == earlier or signature.standing is :current
  })
}
