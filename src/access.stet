// Who may do what. Every member may read every show. Each `refusal` gives the reason why someone
// may not act, or none if they may. The board asks these too, so the page offers only what the
// server would allow.
import calls
import server/backend { Staff, Tx, User }
import server/members { Members }
import ../share/pair { Pair }
import ../share/subject { Module, Slot }
import ./actors { Actor }
import ./lineup { Cause, Lineup, LineupChange, Verdict }
import ./people
import ./roles
import ./sample_members { is_sample_member }
import ./show { Show, sample_show_id }
import ./signers
import ./state { database, State }

pub fn viewer(user: User) -> Actor { Actor(database.members(), user.id, user.role) }
pub fn actor(tx: Tx) -> Actor { Actor(tx.members, tx.user_id, tx.role) }

pub fn cause(tx: Tx, change: LineupChange) -> Cause {
  Cause { member_id: tx.user_id, at: tx.now, change }
}

const kept_to_sample = "A sample member can't change any show but the sample."

// This comes before the other refusals, whatever the change to the show would be.
pub fn show_refusal(who: Actor, show_id: Str) -> Str? {
  if who.is_sample and show_id != sample_show_id { kept_to_sample } else { none }
}

// A new show is never the sample, so a sample coordinator can't add one.
pub fn check_may_add_show(who: Actor) {
  if who.is_sample { fail calls.forbidden(kept_to_sample) }
}

// Whether the page offers to add a show, and offers People and the sample club's panel. The server
// refuses the first in `check_may_add_show`, and the other two in `check_manages_club`.
pub fn manages_club(who: Actor) -> Bool { who.role is :coordinator and not who.is_sample }

// For all that's done with people and with the sample club. `Staff` isn't enough, since anyone may
// have been given the sample members' password.
pub fn check_manages_club(everyone: Members, staff: Staff) {
  if is_sample_member(everyone, staff.id) {
    fail calls.forbidden("A sample coordinator only manages the sample show.")
  }
}

// It takes this to change anyone else's account.
pub fn account_permission(tx: Tx, staff: Staff) -> members.Permission {
  claim succeeds == not is_sample_member(tx.members, staff.id)

  check_manages_club(tx.members, staff)
  members.as_staff(staff)
}

// Gives the ids and the shows, with the earliest first.
pub fn shows(db: State) -> List<(Text, Show)> {
  db.shows.all().map(row => (row.key(), row.value())).sorted_by(it => it.1.details.first_day)
}

pub fn show(db: State, id: Str) -> Show {
  db.shows.get(id) else fail calls.not_found("There's no such show. It may have been deleted.")
}

pub fn show_to_change(db: State, tx: Tx, id: Str) -> Show {
  if show_refusal(actor(tx), id) is some(reason) { fail calls.forbidden(reason) }
  show(db, id)
}

// A show whose lineup can still change.
pub fn open_show(db: State, tx: Tx, id: Str) -> Show {
  found = show_to_change(db, tx, id)
  if found.details.is_over(tx.now) {
    fail calls.forbidden("That show is over, so its lineup and signatures can't change.")
  }

  found
}

pub fn module(within: Show, id: Str) -> Module {
  within.lineup.module(id) else fail calls.not_found("That module is no longer in the lineup.")
}

pub type ModuleAction = change | withdraw | hand_over

pub fn module_refusal(who: Actor, target: Module, action: ModuleAction) -> Str? {
  module_rules(action, is_owner: target.owner_id == who.id, role: who.role)
}

// The first row that matches wins.
table module_rules(action: ModuleAction, is_owner: Bool, role: roles.Role) -> Str? {
  _                       | true | _            => none
  :withdraw or :hand_over | _    | :coordinator => none
  :hand_over              | _    | _            => "Only its owner or a coordinator can hand a module over."
  :withdraw               | _    | _            => "Only its owner or a coordinator can take a module out."
  :change                 | _    | _            => "Only the module's owner can do that."
}

pub fn module_for(within: Show, who: Actor, id: Str, action: ModuleAction) -> Module {
  found = module(within, id)
  if module_refusal(who, found, action) is some(reason) { fail calls.forbidden(reason) }
  found
}

// A module only goes to someone who can act for it. An invitation may yet be withdrawn.
pub fn recipient_refusal(everyone: Members, id: Str, show_id: Str) -> Text? {
  recipient = people.active_member(everyone, id)
    else return "They've left the club, or haven't joined it yet."
  show_refusal(recipient, show_id).map(reason => Text(reason))
}

// Whoever may lock a joint may also unlock it.
pub fn may_lock(who: Actor, lineup: Lineup, joint: Pair) -> Bool {
  who.role is :coordinator
    or (lineup.module(joint.west_id)?.owner_id == who.id
      and lineup.module(joint.east_id)?.owner_id == who.id)
}

pub fn signing_refusal(who: Actor, lineup: Lineup, slot: Slot, verdict: Verdict) -> Text? {
  if not signers.is_signer(lineup, slot, who) { return why_not_signer(who, lineup, slot) }

  // An approval can be taken back at any time.
  if verdict is :sent_back and lineup.is_approved(slot) { return none }
  lineup.held_by(slot).map(step => "The {step.title.lower_ascii()} has to be passed first.")
}

fn why_not_signer(who: Actor, lineup: Lineup, slot: Slot) -> Text {
  if lineup.module(slot.module_id)?.owner_id == who.id {
    "You can't sign for your own module."
  } else if signers.needs_stand_in(lineup, slot) {
    "One member owns both modules, so a track inspector or a coordinator signs for this joint."
  } else if slot.step is :west | :east {
    "Only the owner of the module to the {slot.step.name} can sign for this joint."
  } else if signers.passed_other_inspection(lineup, slot, who.id) {
    "You passed this module's other inspection, and it needs two inspectors."
  } else {
    "Only a {slot.step.name} inspector can sign for this."
  }
}
