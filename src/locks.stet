// Locking a joint, so that no submission or reorder parts its modules.
import calls { Seen }
import server/backend { Tx }
import ../share/pair { Pair }
import ./access
import ./state { State }

// `seen` is the joint that the member was shown.
export mutation set(edit db: State, edit tx: Tx, show_id: Text, seen: Seen<Pair>, is_locked: Bool) {
  // A lock isn't a signature, so it cancels nothing and clears nothing.
  claim if succeeds {
    (old db).shows.row(show_id) is some(was)
      and db.shows.row(show_id) is some(now)
      and identical(now.lineup.modules, was.lineup.modules)
      and identical(now.lineup.signatures, was.lineup.signatures)
      and every joint: Pair {
        now.lineup.locks.has(joint)
          == if joint == seen.value { is_locked } else { was.lineup.locks.has(joint) }
      }
  }

  claim if fails { identical(db, old db) }

  var show = access.open_show(db, tx, show_id)
  joint = seen.value
  if not joint.meets_in(show.lineup.modules) {
    fail calls.invalid("Those two modules no longer meet there, so nothing was saved.")
  }

  if not access.may_lock(access.actor(tx), show.lineup, joint) {
    fail calls.forbidden(
      "Only a coordinator, or the owner of both modules, can lock or unlock a joint."
    )
  }

  show.lineup.set_lock(joint, is_locked)
  db.shows.put(show_id, show)
}
