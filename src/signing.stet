// Approving a module or sending it back, and its owner's reply.
import calls { Seen }
import server/backend { Tx }
import ../share/design { Note }
import ../share/stale_press { details_changed }
import ../share/subject { Slot, Subject, subject_of }
import ./access
import ./lineup { Lineup, Signature, Verdict }
import ./state { State }

// All that a decision depends on: what there is to examine, and which signature is there already.
// The page passes back the one that it showed, so a change to anything else doesn't get in the way.
pub data Review { slot: Slot, subject: Subject, signature_id: Text? }

pub fn review_of(lineup: Lineup, slot: Slot) -> Review? {
  Review {
    slot,
    subject: try subject_of(lineup.modules, slot),
    signature_id: lineup.signatures.get(slot)?.id,
  }
}

// `is_overtaken` says that the details changed while the page was showing them, and that the signer
// hasn't been told. share/stale_press.stet says how that differs from checking `seen`.
export mutation sign(
  edit db: State,
  edit tx: Tx,
  show_id: Text,
  seen: Seen<Review>,
  verdict: Verdict,
  note: Note,
  is_overtaken: Bool = false,
) {
  claim if is_overtaken { fails }

  // A signature is only saved for the details that its signer saw, and it says what they decided.
  claim if succeeds {
    db.shows.row(show_id)?.lineup.current(seen.value.slot) is some(signature)
      and signature.examined == seen.value.subject
      and signature.verdict == verdict
  }

  // It doesn't overrule a decision that they hadn't seen, and it signs nothing else.
  claim if succeeds {
    (old db).shows.row(show_id) is some(was)
      and db.shows.row(show_id) is some(now)
      and was.lineup.signatures.get(seen.value.slot)?.id == seen.value.signature_id
      and now.lineup.modules == was.lineup.modules
      and every other: Slot {
        other == seen.value.slot
          or now.lineup.signatures.get(other) == was.lineup.signatures.get(other)
      }
  }

  claim every id: Text { id == show_id or db.shows.row(id) == (old db).shows.row(id) }
  claim if fails { identical(db, old db) }

  var show = access.open_show(db, tx, show_id)
  if is_overtaken { fail details_changed() }
  Review { slot, subject: examined, .. } = unchanged_review(show.lineup, seen)
  if access.signing_refusal(access.actor(tx), show.lineup, slot, verdict) is some(reason) {
    fail calls.forbidden(reason)
  }

  check_grounds(examined, verdict, note)
  prove every module in show.lineup.modules {
    identical(show.lineup.module(module.id), some(module))
  }

  show.lineup.signatures[slot] = Signature {
    id: tx.new_id(),
    signer_id: tx.user_id,
    signed_at: tx.now,
    examined,
    verdict,
    note,
  }

  db.shows.put(show_id, show)
}

// For a fault that was mended with no change to the measurements, such as a loose feeder.
export mutation ask_again(
  edit db: State,
  edit tx: Tx,
  show_id: Text,
  seen: Seen<Review>,
  reply: Note,
) {
  var show = access.open_show(db, tx, show_id)
  slot = unchanged_review(show.lineup, seen).slot
  _ = access.module_for(show, access.actor(tx), slot.module_id, :change)
  if reply.is_blank() {
    fail calls.invalid("Say what you've done about it.", field: "reply")
  }

  if show.lineup.current(slot) is some(signature) and signature.verdict is :sent_back {
    show.lineup.signatures[slot] = Signature { ..signature, standing: :answered(reply) }
    db.shows.put(show_id, show)
  } else {
    fail calls.invalid("That step isn't waiting on you.")
  }
}

// This is the last of the three layers in share/stale_press.stet.
fn unchanged_review(lineup: Lineup, seen: Seen<Review>) -> Review {
  claim if succeeds {
    result == seen.value
      and subject_of(lineup.modules, result.slot) == result.subject
      and lineup.signatures.get(result.slot)?.id == result.signature_id
  }

  current = review_of(lineup, seen.value.slot)
    else fail calls.invalid("The lineup has changed, and there's no longer anything to sign there.")
  seen.check_unchanged(
    current,
    message: if current.subject == seen.value.subject {
      "Someone has signed this since you looked, so nothing was saved. Read what they decided first."
    } else {
      details_changed().message
    },
  )

  current
}

fn check_grounds(examined: Subject, verdict: Verdict, note: Str) {
  if verdict is :approved and examined.faults().first() is some(fault) {
    fail calls.invalid("This is outside the club's tolerances, so it can't be approved. {fault}")
  }

  if verdict is :sent_back and note.is_blank() {
    fail calls.invalid("Tell the owner what needs to change.", field: "note")
  }
}
