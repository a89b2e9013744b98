// The harm that the club wants to avoid is a module that was cleared, and then doesn't work on the
// show's first morning. The other rules are each about one change. This file adds them up, and says
// what "Cleared" means after any number of changes. Nothing in it runs.
import ../share/joint { Joint }
import ../share/subject { Module, Slot, Step, neighbor_of, subject_of }
import ./lineup { Lineup, Signature }

// A show starts out with a sound lineup, and `State.rules` proves that every change keeps it so.
pub spec fn is_sound(lineup: Lineup) -> Bool {
  every slot, signature in lineup.signatures {
    if signature.standing is :current and signature.verdict is :approved {
      is_deserved(lineup, slot, signature)
    }
  }
}

spec fn is_deserved(lineup: Lineup, slot: Slot, approval: Signature) -> Bool {
  module = lineup.module(slot.module_id) else return false
  subject_of(lineup.modules, slot) == approval.examined
    and approval.examined.is_within_tolerances()
    and approval.signer_id != module.owner_id
    and (if neighbor_of(lineup.modules, slot) is some(neighbor)
        and have_first_owners(module, neighbor) {
          neighbor.owner_id == approval.signer_id or neighbor.owner_id == module.owner_id
        })
    and (if slot.step is :track {
      not lineup.is_approved_by(module.id, :wiring, approval.signer_id)
    })
}

// Once either has been handed over, their joint may stand on the word of someone who could sign for
// it at the time: a former owner, or a stand-in.
spec fn have_first_owners(module: Module, neighbor: Module) -> Bool {
  module.handovers == 0 and neighbor.handovers == 0
}

pub proof fn a_new_lineup_is_sound() { claim is_sound(Lineup()) }

// This is for a change that gives no signature, and no module a new owner.
pub proof fn stays_sound(was: Lineup, now: Lineup) {
  require every module in now.modules {
    if was.module(module.id) is some(earlier) {
      earlier.owner_id == module.owner_id and earlier.handovers == module.handovers
    }
  }

  require every slot, signature in now.signatures {
    if signature.standing is :current {
      was.signatures.get(slot) == signature and subject_of(now.modules, slot) == signature.examined
    }
  }

  claim if is_sound(was) { is_sound(now) }
}

pub proof fn a_cleared_module_is_ready(lineup: Lineup, at: Size) {
  require is_sound(lineup) and at < lineup.modules.size
  require lineup.is_cleared(lineup.modules[at].id)

  spec module = lineup.modules[at]
  spec design = module.design

  // As it's described today, it's within the club's figures, and meets both of its neighbors.
  claim if design.tightest_curve is some(radius) { radius >= 750 }
  claim every end in [design.west, design.east] {
    end.tracks.is_empty() or (end.rail_height is some(height) and 7.0 <= height <= 9.0)
  }

  claim design.wiring.control is not :dc
    and design.wiring.bus_gauge <= 14
    and design.wiring.connector is :powerpole
  claim if lineup.modules.get(at - 1) is some(west) {
    Joint { west: west.design.east, east: design.west }.is_safe()
  }

  claim if lineup.modules.get(at + 1) is some(east) {
    Joint { west: design.east, east: east.design.west }.is_safe()
  }

  // Two different people inspected it, and each neighbor agreed to it, unless one of the two has
  // changed hands. Its owner did none of that, however they came by it.
  claim signer_id(lineup, module, :track) != signer_id(lineup, module, :wiring)
  claim if lineup.modules.get(at - 1) is some(west)
      and west.owner_id != module.owner_id
      and have_first_owners(module, west) {
    signer_id(lineup, module, :west) == west.owner_id
  }

  claim if lineup.modules.get(at + 1) is some(east)
      and east.owner_id != module.owner_id
      and have_first_owners(module, east) {
    signer_id(lineup, module, :east) == east.owner_id
  }

  claim every step: Step { not lineup.is_approved_by(module.id, step, module.owner_id) }
}

spec fn signer_id(lineup: Lineup, module: Module, step: Step) -> Text? {
  lineup.signatures.get(Slot { module_id: module.id, step })?.signer_id
}
