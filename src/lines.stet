// One line of a module's sheet, as the page sees it: where it stands, and whom it's waiting on.
import ../share/pair
import ../share/subject { Slot, Step, Subject, subject_of }
import ./access
import ./actors { Actor }
import ./lineup { Lineup, LineupChange, Standing, Verdict }
import ./signers
import ./signing { Review }
import ./state { State }

// A line is `held` while an earlier step hasn't been approved. Once its turn has come, it's `ready`
// unless it's `out_of_tolerance`, and then its signer can only send it back.
pub type Status = approved | sent_back | out_of_tolerance | ready | held

pub data ShownCause { member: Text, at: Moment, change: LineupChange }

pub data ShownSignature {
  signer: Text,
  signed_at: Moment,
  examined: Subject,
  verdict: Verdict,
  note: Text,
  standing: Standing,
  cause: ShownCause?,
}

// Any one of `waiting_on` can move the line along. If the club has nobody who can, that says who's
// needed instead.
pub data Line {
  key step: Step,
  review: Review,
  status: Status,
  signature: ShownSignature?,
  waiting_on: List<Text>,
  needs_stand_in: Bool,
  is_my_turn: Bool,
  may_approve: Bool,
  may_send_back: Bool,
  may_lock: Bool,
}

// `roster` has those who could be asked to act in this show. `may_act` is false if the viewer
// can't, or if it's over.
pub data Context {
  lineup: Lineup,
  viewer: Actor,
  roster: List<Actor>,
  is_over: Bool,
  may_act: Bool,
}

// This is none for a slot that needs no signature.
pub fn line(db: State, context: Context, slot: Slot) -> Line? {
  Context { lineup, viewer, is_over, may_act, .. } = context
  review = try signing.review_of(lineup, slot)
  status = status_of(lineup, slot)
  Line {
    step: slot.step,
    review,
    status,
    signature: shown_signature(db, lineup, slot),
    waiting_on: if is_over or status is :approved { [] } else { waiting_on(db, context, slot) },
    needs_stand_in: signers.needs_stand_in(lineup, slot),
    is_my_turn: may_act and is_turn_of(lineup, slot, viewer),
    may_approve: status is not :approved
      and context.may_sign(slot, :approved)
      and review.subject.faults().is_empty(),
    may_send_back: status is not :sent_back and context.may_sign(slot, :sent_back),
    may_lock: may_act
      and pair.at_slot(lineup.modules, slot) is some(joint)
      and access.may_lock(viewer, lineup, joint),
  }
}

fn Context.may_sign(self, slot: Slot, verdict: Verdict) -> Bool {
  @may_act and access.signing_refusal(@viewer, @lineup, slot, verdict) is none
}

fn status_of(lineup: Lineup, slot: Slot) -> Status {
  match lineup.current(slot)?.verdict {
    some(:approved) => :approved
    some(:sent_back) => :sent_back
    none if lineup.held_by(slot) is not none => :held
    none if subject_of(lineup.modules, slot)?.faults().is_empty() == false => :out_of_tolerance
    none => :ready
  }
}

fn is_turn_of(lineup: Lineup, slot: Slot, member: Actor) -> Bool {
  match lineup.current(slot)?.verdict {
    some(:approved) => false
    some(:sent_back) => lineup.module(slot.module_id)?.owner_id == member.id
    none => lineup.held_by(slot) is none and signers.is_signer(lineup, slot, member)
  }
}

fn waiting_on(db: State, context: Context, slot: Slot) -> List<Text> {
  var next = copy slot
  if context.lineup.current(slot) is none and context.lineup.held_by(slot) is some(step) {
    next.step = step
  }

  members = context.roster.filter(member => is_turn_of(context.lineup, next, member))
  if members.is_empty() { return [missing_person(context.lineup, next)] }
  members.map(member => Text(db.name_of(member.id))).sorted()
}

fn missing_person(lineup: Lineup, slot: Slot) -> Text {
  needs_signer = status_of(lineup, slot) is :ready | :out_of_tolerance
  if needs_signer and slot.step is :wiring { return "a new wiring inspector" }
  if needs_signer and (slot.step is :track or signers.needs_stand_in(lineup, slot)) {
    return "a new track inspector"
  }

  "an owner who has left"
}

fn shown_signature(db: State, lineup: Lineup, slot: Slot) -> ShownSignature? {
  it = try lineup.signatures.get(slot)
  ShownSignature {
    signer: db.name_of(it.signer_id),
    signed_at: it.signed_at,
    examined: it.examined,
    verdict: it.verdict,
    note: it.note,
    standing: it.standing,
    cause: it.cause.map(cause => ShownCause {
      member: db.name_of(cause.member_id),
      at: cause.at,
      change: cause.change,
    }),
  }
}
