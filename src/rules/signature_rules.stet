// What may happen to a signature once it's been given.
import server/saved_state { Tx }
import ../../share/subject { subject_of }
import ../lineup { Lineup, Signature }
import ./change { Change }

pub fn enforce(change: Change, edit tx: Tx) {
  var kept = tx.keeps_rule(
    "a signature is canceled when what it examined changes",
    change.all_lineups(covers_current_details),
  )
  proved require kept

  kept = tx.keeps_rule("the other approvals stand", change.all_lineups(other_approvals_stand))
  proved require kept

  kept =
    tx.keeps_rule("a signature only goes with its module", change.all_lineups(drops_no_signature))
  proved require kept

  kept = tx.keeps_rule(
    "only a change cancels a signature, and it isn't rewritten",
    change.all_lineups(cancels_only_what_changed),
  )
  proved require kept

  kept = tx.keeps_rule(
    "only its owner answers for a module that was sent back",
    change.all_lineups((was, now) => only_owners_answer(was, now, change.actor.id)),
  )
  proved require kept

  kept = tx.keeps_rule(
    "an owner's reply stays until the next signature",
    change.all_lineups(keeps_replies),
  )
  proved require kept

  kept = tx.keeps_rule(
    "a canceled signature names whoever canceled it, for good",
    change.all_lineups((was, now) => names_who_canceled(was, now, change.actor.id, tx.now)),
  )
  proved require kept
}

// Tests each signature that's new, or whose details have changed.
fn covers_current_details(was: Lineup, now: Lineup) -> Bool {
  now.signatures.all((slot, signature) => {
    details = subject_of(now.modules, slot)
    is_untouched =
      was.signatures.get(slot) == signature and subject_of(was.modules, slot) == details
    signature.standing is not :current or is_untouched or details == signature.examined
  })
}

// An approval only goes when what it examined changes, or a new signature takes its place.
fn other_approvals_stand(was: Lineup, now: Lineup) -> Bool {
  was.signatures.all((slot, signature) => {
    not was.is_approved(slot)
      or subject_of(now.modules, slot) != signature.examined
      or now.current(slot) is not none
  })
}

// A signature only goes with its module. Until then, a new one may take its place.
fn drops_no_signature(was: Lineup, now: Lineup) -> Bool {
  was.signatures.all((slot, _) => now.signatures.has(slot) or now.module(slot.module_id) is none)
}

// A signature is only canceled because what it examined has changed, and the rest of it is kept.
fn cancels_only_what_changed(was: Lineup, now: Lineup) -> Bool {
  now.signatures.all((slot, signature) => {
    if signature.standing is not :canceled { return true }
    earlier = was.signatures.get(slot) else return false
    signature == earlier
      or (signature == Signature { ..earlier, standing: :canceled, cause: signature.cause }
        and subject_of(now.modules, slot) != earlier.examined)
  })
}

// An answer adds the owner's reply to a signature that sent their module back, and nothing else.
fn only_owners_answer(was: Lineup, now: Lineup, member_id: Str) -> Bool {
  now.signatures.all((slot, signature) => {
    :answered(reply) = signature.standing else return true
    earlier = was.signatures.get(slot) else return false
    signature == earlier
      or (signature == Signature { ..earlier, standing: :answered(reply) }
        and earlier.standing is :current
        and earlier.verdict is :sent_back
        and was.module(slot.module_id)?.owner_id == member_id
        and not reply.is_blank())
  })
}

// An owner's reply stays until a new signature takes its place, or it goes with its module.
fn keeps_replies(was: Lineup, now: Lineup) -> Bool {
  was.signatures.all((slot, earlier) => {
    if earlier.standing is not :answered(_) { return true }
    signature = now.signatures.get(slot) else return true
    signature == earlier or signature.standing is :current
  })
}

// A signature that's canceled says who made the change, and when. It then stays as it is, until a
// new one takes its place.
fn names_who_canceled(was: Lineup, now: Lineup, member_id: Str, at: Moment) -> Bool {
  now.signatures.all((slot, signature) => {
    earlier = was.signatures.get(slot) else return true
    if signature.standing is not :canceled { return true }
    if earlier.standing is :canceled { return signature == earlier }
    signature.cause is some(cause) and cause.member_id == member_id and cause.at == at
  })
}
