// What each change to a lineup cancels, and what it leaves standing, on every module's sheet. The
// functions in lineup_changes.stet claim these. Which signatures each one cancels goes by positions
// and measurements, so a slip in `subject_of` breaks its claim. Nothing here runs.
import ../share/design { Design }
import ../share/pair { Pair }
import ../share/place { Place }
import ../share/subject { Module, Slot, Step, position_of, subject_of }
import ./lineup { Cause, Lineup }

// None of these changes gives a signature, or does more to one than cancel it and say why.
pub spec fn only_cancels(was: Lineup, now: Lineup, cause: Cause) -> Bool {
  every slot: Slot {
    is_taken_out = was.module(slot.module_id) is not none and now.module(slot.module_id) is none
    identical(
      now.signatures.get(slot),
      if is_taken_out {
        none
      } else {
        was.signatures.get(slot).map(signature => {
          if subject_of(now.modules, slot) == signature.examined {
            signature
          } else {
            signature.as_canceled(cause)
          }
        })
      },
    )
  }
}

// None of them locks a joint, and a lock only goes if one of its modules does.
pub spec fn keeps_locks(was: Lineup, now: Lineup) -> Bool {
  every joint: Pair {
    now.locks.has(joint) == (was.locks.has(joint) and joint.stays_in(now.modules))
  }
}

// If a signature stood in this slot, it's either canceled or still stands just as it was.
spec fn has_fate(
  was: Lineup,
  now: Lineup,
  cause: Cause,
  module: Module,
  step: Step,
  is_canceled: Bool,
) -> Bool {
  slot = Slot { module_id: module.id, step }
  if was.current(slot) is some(signature) {
    if is_canceled {
      now.signatures.get(slot) == signature.as_canceled(cause)
    } else {
      now.current(slot) == signature
    }
  }
}

// Moving the west tracks cancels the track inspection, and the west joint on both of its sheets.
pub spec fn is_edit(was: Lineup, now: Lineup, cause: Cause, id: Str, design: Design) -> Bool {
  at = position_of(was.modules, id) else return false
  earlier = was.modules[at].design
  (west_moved, east_moved) = (design.west != earlier.west, design.east != earlier.east)
  now.modules == was.modules.with_item_at(at, Module { ..was.modules[at], design })
    and every i, module in was.modules {
      every step: Step {
        has_fate(was, now, cause, module, step, match step {
          :track => i == at
            and (west_moved or east_moved or design.tightest_curve != earlier.tightest_curve)
          :wiring => i == at and design.wiring != earlier.wiring
          :west => (i == at and west_moved) or (i == at + 1 and east_moved)
          :east => (i == at and east_moved) or (i == at - 1 and west_moved)
        })
      }
    }
}

// A new module cancels just the joint that it comes between.
pub spec fn is_submission(
  was: Lineup,
  now: Lineup,
  cause: Cause,
  place: Place,
  added: Module,
) -> Bool {
  at = position_of(now.modules, added.id) else return false
  at <= was.modules.size
    and now.modules == was.modules[..at] + [added] + was.modules[at..]
    and is_place(was.modules, at, place)
    and every i, module in was.modules {
      every step: Step {
        has_fate(
          was,
          now,
          cause,
          module,
          step,
          (i == at - 1 and step is :east) or (i == at and step is :west),
        )
      }
    }
}

pub spec fn is_place(modules: [Module], at: Int, place: Place) -> Bool {
  modules.get(at - 1)?.id == place.west_id and modules.get(at)?.id == place.east_id
}

// A module takes its own signatures with it, and cancels just its neighbors' joints with it.
pub spec fn is_withdrawal(was: Lineup, now: Lineup, cause: Cause, id: Str) -> Bool {
  at = position_of(was.modules, id) else return false
  now.modules == was.modules.without(at) and every i, module in was.modules {
    every step: Step {
      if i == at {
        not now.signatures.has(Slot { module_id: id, step })
      } else {
        has_fate(
          was,
          now,
          cause,
          module,
          step,
          (i == at - 1 and step is :east) or (i == at + 1 and step is :west),
        )
      }
    }
  }
}

// A move cancels no inspection, and just the joints of the modules that it parts.
pub spec fn is_move(was: Lineup, now: Lineup, cause: Cause, order: [Text]) -> Bool {
  now.modules.map(module => module.id) == order
    and now.modules.size == was.modules.size
    and every i, module in was.modules {
      position_of(now.modules, module.id) is some(j)
        and now.modules[j] == module
        and every step: Step {
          has_fate(was, now, cause, module, step, match step {
            :track | :wiring => false
            :west => was.modules.get(i - 1)?.id != now.modules.get(j - 1)?.id
            :east => was.modules.get(i + 1)?.id != now.modules.get(j + 1)?.id
          })
        }
    }
}

// ## Proofs

// What `Lineup.set_modules` does to the signature in one slot.
spec fn follows(was: Lineup, now: Lineup, cause: Cause, slot: Slot) -> Bool {
  if was.signatures.get(slot) is some(signature) {
    now.signatures.get(slot)
      == if subject_of(now.modules, slot) == signature.examined {
        signature
      } else {
        signature.as_canceled(cause)
      }
  }
}

proof fn ids_lead_to_positions(lineup: Lineup) {
  claim every i, module in lineup.modules { position_of(lineup.modules, module.id) == i }
}

// The three proofs below come down to this one, about a module that was at `i` and is now at `j`.
proof fn fate(was: Lineup, now: Lineup, cause: Cause, i: Int, j: Int, step: Step) {
  require 0 <= i < was.modules.size and 0 <= j < now.modules.size
  require was.modules[i].id == now.modules[j].id
  require follows(was, now, cause, Slot { module_id: was.modules[i].id, step })

  spec earlier = was.modules[i].design
  spec design = now.modules[j].design
  claim has_fate(was, now, cause, was.modules[i], step, not match step {
    :track => earlier.tightest_curve == design.tightest_curve
      and earlier.west == design.west
      and earlier.east == design.east
    :wiring => earlier.wiring == design.wiring
    :west => i > 0
      and j > 0
      and earlier.west == design.west
      and was.modules[i - 1].id == now.modules[j - 1].id
      and was.modules[i - 1].design.east == now.modules[j - 1].design.east
    :east => i + 1 < was.modules.size
      and j + 1 < now.modules.size
      and earlier.east == design.east
      and was.modules[i + 1].id == now.modules[j + 1].id
      and was.modules[i + 1].design.west == now.modules[j + 1].design.west
  })

  ids_lead_to_positions(was)
  ids_lead_to_positions(now)
}

pub proof fn submitting(
  was: Lineup,
  now: Lineup,
  cause: Cause,
  place: Place,
  at: Size,
  added: Module,
) {
  require at <= was.modules.size
  require identical(now.modules, was.modules[..at] + [added] + was.modules[at..])
  require is_place(was.modules, at, place)
  require every slot: Slot { follows(was, now, cause, slot) }
  claim is_submission(was, now, cause, place, added)

  ids_lead_to_positions(now)
  prove now.modules[at] == added
  prove every i, module in was.modules {
    every step: Step {
      has_fate(
        was,
        now,
        cause,
        module,
        step,
        (i == at - 1 and step is :east) or (i == at and step is :west),
      )
    }
  } by {
    fate(was, now, cause, i, if i < at { i } else { i + 1 }, step)
  }
}

pub proof fn withdrawing(was: Lineup, now: Lineup, cause: Cause, id: Str) {
  require was.module(id) is not none
  require identical(now.modules, was.modules.filter(module => module.id != id))
  require every slot: Slot {
    if slot.module_id == id { not now.signatures.has(slot) } else { follows(was, now, cause, slot) }
  }

  claim is_withdrawal(was, now, cause, id)

  at = position_of(was.modules, id) else return
  (west, east) = (was.modules[..at], was.modules[at + 1..])
  prove identical(was.modules, west + [was.modules[at]] + east)
  filter_all(west, module => module.id != id)
  filter_all(east, module => module.id != id)
  filter_join(west + [was.modules[at]], east, module => module.id != id)
  filter_join(west, [was.modules[at]], module => module.id != id)
  prove identical(now.modules, was.modules.without(at))

  prove every i, module in was.modules {
    every step: Step {
      if i != at {
        has_fate(
          was,
          now,
          cause,
          module,
          step,
          (i == at - 1 and step is :east) or (i == at + 1 and step is :west),
        )
      }
    }
  } by {
    fate_once_one_has_gone(was, now, cause, at, i, step)
  }
}

proof fn fate_once_one_has_gone(
  was: Lineup,
  now: Lineup,
  cause: Cause,
  at: Int,
  i: Int,
  step: Step,
) {
  require 0 <= at < was.modules.size and 0 <= i < was.modules.size and i != at
  require identical(now.modules, was.modules.without(at))
  require follows(was, now, cause, Slot { module_id: was.modules[i].id, step })
  claim has_fate(
    was,
    now,
    cause,
    was.modules[i],
    step,
    (i == at - 1 and step is :east) or (i == at + 1 and step is :west),
  )

  if i < at { fate(was, now, cause, i, i, step) } else { fate(was, now, cause, i, i - 1, step) }
}

pub proof fn moving(was: Lineup, now: Lineup, cause: Cause, order: [Text]) {
  require now.modules.size == order.size == was.modules.size
  require every i in 0..order.size { identical(was.module(order[i]), some(now.modules[i])) }
  require every module in was.modules { order.has(module.id) }
  require every slot: Slot { follows(was, now, cause, slot) }
  claim is_move(was, now, cause, order)

  ids_lead_to_positions(was)
  ids_lead_to_positions(now)
  prove every i, module in was.modules {
    every j, moved in now.modules {
      every step: Step {
        if moved.id == module.id {
          has_fate(was, now, cause, module, step, match step {
            :track | :wiring => false
            :west => was.modules.get(i - 1)?.id != now.modules.get(j - 1)?.id
            :east => was.modules.get(i + 1)?.id != now.modules.get(j + 1)?.id
          })
        }
      }
    }
  } by {
    fate(was, now, cause, i, j, step)
  }
}
