// Who may change the order of a lineup, and the locks that hold two modules together.
import server/saved_state { Tx }
import ../../share/pair { Pair }
import ../../share/subject { Module }
import ../lineup { Lineup }
import ./change { Change }

pub fn enforce(change: Change, edit tx: Tx) {
  var kept = tx.keeps_rule(
    "only a coordinator moves modules, or takes out another's",
    change.is_by_coordinator
      or change.all_lineups((was, now) => keeps_places(was, now, change.actor.id)),
  )
  proved require kept

  kept = tx.keeps_rule("two locked modules stay side by side", change.all_lineups(parts_no_lock))
  proved require kept

  kept = tx.keeps_rule(
    "locking or unlocking changes nothing else",
    change.all_lineups(locks_change_alone),
  )
  proved require kept

  kept = tx.keeps_rule(
    "only a coordinator or the owner of both sides locks or unlocks",
    change.is_by_coordinator
      or change.all_lineups((was, now) => keeps_others_locks(was, now, change.actor.id)),
  )
  proved require kept
}

// All that a member may do to the order is add a module, or take out their own.
pub fn keeps_places(was: Lineup, now: Lineup, member_id: Str) -> Bool {
  was.modules.all(module => module.owner_id == member_id or now.module(module.id) is not none)
    and ids_also_in(was, now) == ids_also_in(now, was)
}

fn ids_also_in(lineup: Lineup, other: Lineup) -> List<Text> {
  lineup.modules.filter(module => other.module(module.id) is not none).map(module => module.id)
}

// Two locked modules stay side by side, in the same order, unless one is taken out. So a change
// can't part them even by unlocking them as it does so.
fn parts_no_lock(was: Lineup, now: Lineup) -> Bool {
  was.locks.all(lock => not lock.stays_in(now.modules) or lock.meets_in(now.modules))
}

// A lock only comes or goes in a change that does nothing else, or else it goes with its module.
fn locks_change_alone(was: Lineup, now: Lineup) -> Bool {
  (was.modules == now.modules and was.signatures == now.signatures)
    or (now.locks.all(lock => was.locks.has(lock))
      and was.locks.all(lock => now.locks.has(lock) or not lock.stays_in(now.modules)))
}

// All that a member may do to the locks is lock or unlock a joint between two of their own modules.
fn keeps_others_locks(was: Lineup, now: Lineup, member_id: Str) -> Bool {
  now.locks.all(lock => was.locks.has(lock) or owns_both(now, lock, member_id))
    and was.locks.all(lock => {
      now.locks.has(lock) or not lock.stays_in(now.modules) or owns_both(now, lock, member_id)
    })
}

fn owns_both(lineup: Lineup, joint: Pair, member_id: Str) -> Bool {
  lineup.module(joint.west_id)?.owner_id == member_id
    and lineup.module(joint.east_id)?.owner_id == member_id
}

// All three rules about locks, whoever makes the change.
pub spec fn follows_lock_rules(was: Lineup, now: Lineup) -> Bool {
  parts_no_lock(was, now)
    and locks_change_alone(was, now)
    and every member_id: Text { keeps_others_locks(was, now, member_id) }
}

// ## Proofs

pub proof fn adding_keeps_places(
  was: Lineup,
  now: Lineup,
  at: Size,
  added: Module,
  member_id: Str,
) {
  require at <= was.modules.size and was.module(added.id) is none
  require identical(now.modules, was.modules[..at] + [added] + was.modules[at..])
  claim keeps_places(was, now, member_id)

  prove every module in was.modules { now.module(module.id) is not none }

  filter_all(was.modules, module => now.module(module.id) is not none)
  filter_all(was.modules[..at], module => was.module(module.id) is not none)
  filter_all(was.modules[at..], module => was.module(module.id) is not none)
  filter_join(
    was.modules[..at] + [added],
    was.modules[at..],
    module => was.module(module.id) is not none,
  )
  filter_join(was.modules[..at], [added], module => was.module(module.id) is not none)
  prove identical(now.modules.filter(module => was.module(module.id) is not none), was.modules)
}

pub proof fn removing_keeps_places(was: Lineup, now: Lineup, removed: Module) {
  require was.module(removed.id) == removed
  require identical(now.modules, was.modules.filter(module => module.id != removed.id))
  claim keeps_places(was, now, removed.owner_id)

  prove every module in was.modules { (now.module(module.id) is none) == (module.id == removed.id) }
  prove every module in now.modules { was.module(module.id) is not none }

  filter_all(now.modules, module => was.module(module.id) is not none)
  filter_same(
    was.modules,
    module => now.module(module.id) is not none,
    module => module.id != removed.id,
  )
}
