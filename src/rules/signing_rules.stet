// What it takes to give a signature. signature_rules.stet says what may happen to it afterward.
import server/saved_state { Tx }
import ../../share/subject { Slot }
import ../actors { Actor }
import ../lineup { Lineup, Signature }
import ../signers
import ./change { Change }

pub fn enforce(change: Change, edit tx: Tx) {
  var kept = tx.keeps_rule("nobody signs for their own module", all_given(change, is_not_by_owner))
  proved require kept

  kept = tx.keeps_rule(
    "two people pass a module's two inspections",
    all_given(change, (lineup, slot, _) => has_two_inspectors(lineup, slot)),
  )
  proved require kept

  kept = tx.keeps_rule(
    "only the right person signs, in their own name",
    all_given(
      change,
      (lineup, slot, signature) => is_by_signer(lineup, slot, signature, change.actor),
    ),
  )
  proved require kept

  kept = tx.keeps_rule("approvals come in order", all_given(change, is_in_order))
  proved require kept

  kept = tx.keeps_rule(
    "nothing out of tolerance is approved",
    all_given(change, (_, _, signature) => is_in_tolerance(signature)),
  )
  proved require kept

  kept = tx.keeps_rule(
    "sending a module back takes a reason",
    all_given(change, (_, _, signature) => gives_reason(signature)),
  )
  proved require kept
}

fn is_not_by_owner(lineup: Lineup, slot: Slot, signature: Signature) -> Bool {
  lineup.module(slot.module_id) is some(module) and module.owner_id != signature.signer_id
}

fn has_two_inspectors(lineup: Lineup, slot: Slot) -> Bool {
  track = lineup.approver_id(Slot { ..slot, step: :track })
  slot.step is :west | :east
    or track is none
    or track != lineup.approver_id(Slot { ..slot, step: :wiring })
}

fn is_by_signer(lineup: Lineup, slot: Slot, signature: Signature, actor: Actor) -> Bool {
  signature.signer_id == actor.id and signers.is_signer(lineup, slot, actor)
}

fn is_in_order(lineup: Lineup, slot: Slot, signature: Signature) -> Bool {
  signature.verdict is :sent_back or lineup.held_by(slot) is none
}

fn is_in_tolerance(signature: Signature) -> Bool {
  signature.verdict is :sent_back or signature.examined.faults().is_empty()
}

fn gives_reason(signature: Signature) -> Bool {
  signature.verdict is :approved or not signature.note.is_blank()
}

// Tests each signature that the change has given, altered or brought back, in its lineup as that is
// now.
fn all_given(change: Change, is_allowed: fn(Lineup, Slot, Signature) -> Bool) -> Bool {
  change.all_lineups((was, now) => now.signatures.all((slot, signature) => {
    signature.standing is not :current
      or was.signatures.get(slot) == signature
      or is_allowed(now, slot, signature)
  }))
}
