// A show's modules from west to east, the latest signature in each of their slots, and the joints
// that are locked.
import server/store
import ../share/design { ModuleName, Note }
import ../share/pair { Pair }
import ../share/subject { Module, Slot, Step, Subject, position_of, subject_of }

pub type Verdict = approved | sent_back

// The module's name is as the change left it, or as it was when it was taken out.
pub data LineupChange =
  | edited(name: ModuleName)
  | submitted(name: ModuleName)
  | taken_out(name: ModuleName)
  | reordered

// Who changed a lineup, when, and how.
pub data Cause { member_id: Text, at: Moment, change: LineupChange }

// A signature is `canceled` when what it examined changes. One that sent a module back is
// `answered` when the owner replies, and asks for another look.
pub data Standing = current | canceled | answered(reply: Note)

pub data Signature {
  id: Text,
  signer_id: Text,
  signed_at: Moment,
  examined: Subject,
  verdict: Verdict,
  note: Note,
  standing: Standing = :current,
  cause: Cause? = none,  // What canceled it, unless that was before causes were saved.
} where cause is none or standing is :canceled

pub type Lineup {
  pub readonly modules: List<Module> = [],
  pub signatures: Map<Slot, Signature> = Map(),
  pub readonly locks: Set<Pair> = Set(),
}
  // A module is found by its id, so a second one with the same id would escape every rule.
  claim have_distinct_ids(@modules)
  claim every lock in @locks { lock.meets_in(@modules) }

pub Lineup is store.Row

pub fn Lineup.new() -> Lineup { Lineup {} }

// Nothing is signed yet.
pub fn Lineup.of(modules: List<Module>) -> Lineup {
  proved require have_distinct_ids(modules)

  Lineup { modules }
}

pub fn have_distinct_ids(modules: [Module]) -> Bool {
  every i in 0..modules.size {
    every j in 0..i { modules[i].id != modules[j].id }
  }
}

pub fn Lineup.module(self, id: Str) -> Module? { @modules[try position_of(@modules, id)] }

pub fn Lineup.mentions(self, member_id: Str) -> Bool {
  @modules.any(module => module.owner_id == member_id)
    or @signatures.any((_, signature) => signature.signer_id == member_id)
}

fn Lineup.needs(self, slot: Slot) -> Bool { subject_of(@modules, slot) is not none }

// The slot's signature, if it still stands for the details as they are now.
pub fn Lineup.current(self, slot: Slot) -> Signature? {
  signature = try @signatures.get(slot)
  is_current = signature.standing is :current and subject_of(@modules, slot) == signature.examined
  if is_current { signature } else { none }
}

pub fn Lineup.approver_id(self, slot: Slot) -> Text? {
  signature = try @current(slot)
  if signature.verdict is :approved { signature.signer_id } else { none }
}

pub fn Lineup.is_approved(self, slot: Slot) -> Bool {
  claim result == @has_current_approval(slot.module_id, slot.step)

  @approver_id(slot) is not none
}

pub fn Lineup.is_cleared(self, module_id: Str) -> Bool {
  claim result
    == (position_of(@modules, module_id) is some(at)
      and @has_current_approval(module_id, :track)
      and @has_current_approval(module_id, :wiring)
      and (at == 0 or @has_current_approval(module_id, :west))
      and (at == @modules.size - 1 or @has_current_approval(module_id, :east)))

  @module(module_id) is not none and Step.all.all(step => {
    slot = Slot { module_id, step }
    not @needs(slot) or @is_approved(slot)
  })
}

spec fn Lineup.has_current_approval(self, module_id: Str, step: Step) -> Bool {
  @signatures.get(Slot { module_id, step }) is some(signature)
    and signature.verdict is :approved
    and signature.standing is :current
    and subject_of(@modules, Slot { module_id, step }) == signature.examined
}

pub spec fn Lineup.is_approved_by(self, module_id: Str, step: Step, member_id: Str) -> Bool {
  @has_current_approval(module_id, step)
    and @signatures.get(Slot { module_id, step })?.signer_id == member_id
}

pub fn Lineup.steps_approved_by(self, module_id: Str, member_id: Str) -> List<Step> {
  claim result.is_empty() == every step: Step { not @is_approved_by(module_id, step, member_id) }

  Step.all.filter(step => @approver_id(Slot { module_id, step }) == member_id)
}

// The first of the module's earlier steps that hasn't been approved.
pub fn Lineup.held_by(self, slot: Slot) -> Step? {
  claim result
    == if slot.step is not :track and not @has_current_approval(slot.module_id, :track) {
      some(Step.track)
    } else if slot.step is :west | :east and not @has_current_approval(slot.module_id, :wiring) {
      some(Step.wiring)
    } else {
      none
    }

  Step.all.first_where(
    step => step.stage < slot.step.stage and not @is_approved(Slot { ..slot, step })
  )
}

pub fn Lineup.set_lock(edit self, joint: Pair, is_locked: Bool) {
  proved require joint.meets_in(@modules)

  if is_locked { @locks.add(joint) } else { @locks.swap_remove(joint) }
}

// The westernmost locked joint that `proposed` doesn't have.
pub fn Lineup.lock_parted_by(self, proposed: [Module]) -> Pair? {
  claim (result is none) == every lock in @locks { lock.meets_in(proposed) }

  pair.all_in(@modules).first_where(joint => @locks.has(joint) and not joint.meets_in(proposed))
}

// Nobody examines who owns a module, so this cancels nothing.
pub fn Lineup.hand_over(edit self, id: Str, owner_id: Str) {
  require @module(id) is not none
  claim identical(@signatures, old @signatures) and identical(@locks, old @locks)
  claim position_of(old @modules, id) is some(at)
    and @modules[at].handovers == (old @modules)[at].handovers + 1
    and identical(@modules, (old @modules).with_item_at(at, Module {
      ..(old @modules)[at],
      owner_id,
      handovers: @modules[at].handovers,
    }))

  claim every other: Text {
    position_of(@modules, other) == position_of(old @modules, other)
  }

  claim every slot: Slot { subject_of(@modules, slot) == subject_of(old @modules, slot) }

  at = position_of(@modules, id) else panic("it's in the lineup")
  @modules[at].owner_id = owner_id
  @modules[at].handovers += 1
}

// Every other change to the modules goes through here, whether one is added, edited, moved or taken
// out. It can't part a locked joint, and a lock goes when one of its modules does.
pub fn Lineup.set_modules(edit self, modules: List<Module>, cause: Cause) {
  proved require have_distinct_ids(modules)
  proved require every lock in @locks {
    if lock.stays_in(modules) { lock.meets_in(modules) }
  }

  claim identical(@modules, modules)
  claim every joint: Pair {
    @locks.has(joint) == ((old @locks).has(joint) and joint.stays_in(modules))
  }

  claim every slot: Slot {
    identical(
      @signatures.get(slot),
      (old @signatures).get(slot).map(signature => {
        if subject_of(modules, slot) == signature.examined {
          signature
        } else {
          signature.as_canceled(cause)
        }
      }),
    )
  }

  @modules = modules
  @locks.retain(lock => lock.stays_in(modules))
  for slot, edit signature in @signatures {
    if signature.standing is :current and subject_of(modules, slot) != signature.examined {
      signature = Signature { ..signature, standing: :canceled, cause }
    }
  }
}

// One that no longer stands has nothing to cancel, so it keeps its first cause, or its reply.
pub spec fn Signature.as_canceled(self, cause: Cause) -> Signature {
  if @standing is :current { Signature { ..self, standing: :canceled, cause } } else { self }
}
