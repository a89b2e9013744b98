// What the server saves, and the rules that it follows. Rows are held in memory, and each change is
// synced to a log on disk before the reply is sent.
import calls
import server/members
import server/saved_state
import server/store
import ../share/subject { Slot }
import ./lineup { Lineup, Signature }
import ./naming
import ./readiness { is_sound }
import ./roles { Role }
import ./sample { is_sample_member }
import ./show { Show, sample_show_id }
import ./show_rules
import ./signers { Actor }

// A form shows the message that follows each `where`.
pub type UserName = Text
  where not it.is_blank() and it.char_count() <= 40, "Enter a name of up to 40 characters."

// Every member may see all of these rows. Email addresses are kept with the accounts, and not here.
pub type State {
  // By user id. Show these to others, and not email addresses.
  pub names: store.Table<Text, UserName> = store.Table(),
  pub shows: store.Table<Text, Show> = store.Table(),  // by id
}

pub State is store.Tables

pub const database = saved_state.Database<State>.new()

// Users sign in with an email address that they've shown is theirs. Their session is in a cookie.
pub const store_options: saved_state.Options = saved_state.Options {
  members: members.Options {
    token_transport: :cookie,
    names: :confirmed_emails,
    // This lets one coordinator demote or disable another who has left.
    top_role: Role.coordinator.rank(),
  },
}

pub State is saved_state.Stored {
  keeps_members = true
  keeps_jobs = true
  staff_role = Role.coordinator.rank()  // The lowest rank for an export that takes `Staff`.

  // This runs after every change, whichever mutation, job or sign-in made it. If a rule is broken,
  // nothing is saved. A `proved require` also shows that no change can break it.
  fn rules(before: State, after: State, edit tx: saved_state.Tx) {
    State { names, shows } = after
    is_coordinator = tx.role >= Role.coordinator.rank()
    is_sample = is_sample_member(tx.members, tx.user_id)
    actor = Actor { id: tx.user_id, role: roles.with_rank(tx.role), is_sample }

    only_own_name = names.all_changes(before.names, (member_id, _, _) => member_id == tx.user_id)
    kept_names =
      tx.keeps_rule("only a coordinator sets someone else's name", is_coordinator or only_own_name)
    proved require kept_names

    tx.guard_rule("a sample member sets nobody else's name", not is_sample or only_own_name)

    // A signature is shown under its signer's name, so that has to say who they are.
    are_distinct = names.all_changes(before.names, (member_id, old_name, new_name) => {
      name = new_name else return true
      old_name == name or after.is_name_free(name, member_id)
    })

    tx.guard_rule("nobody is given another member's name", are_distinct)
    tx.guard_rule("a name that's given can be read", gives_readable_names(before, after))

    same_shows = shows.all_changes(before.shows, (_, was, now) => was?.details == now?.details)
    kept_shows = tx.keeps_rule("only a coordinator manages shows", is_coordinator or same_shows)
    proved require kept_shows

    // The coordinator knows the sample members' password, so they don't count as other people.
    in_bounds = not is_sample or shows.all_changes(before.shows, (id, _, _) => id == sample_show_id)
    kept_bounds = tx.keeps_rule("a sample member changes no show but the sample", in_bounds)
    proved require kept_bounds

    past_is_kept = shows.all_changes(before.shows, (_, old_show, new_show) => {
      (some(was), some(now)) = (old_show, new_show) else return true
      not was.details.is_over(tx.now) or was.lineup == now.lineup
    })

    kept_past = tx.keeps_rule("a show that's over keeps its lineup", past_is_kept)
    proved require kept_past

    by_owners =
      all_lineups(before, after, (was, now) => show_rules.only_owners_write(was, now, actor))
    kept_owners = tx.keeps_rule("only its owner submits or changes a module", by_owners)
    proved require kept_owners

    by_givers = is_coordinator
      or all_lineups(
        before,
        after,
        (was, now) => show_rules.keeps_others_owners(was, now, actor.id),
      )
    kept_givers = tx.keeps_rule("only its owner or a coordinator hands a module over", by_givers)
    proved require kept_givers

    just_owner = all_lineups(before, after, show_rules.hands_over_alone)
    kept_rest = tx.keeps_rule("a handover changes nothing else", just_owner)
    proved require kept_rest

    to_others = all_lineups(before, after, show_rules.hands_to_no_approver)
    kept_takers = tx.keeps_rule("nobody is handed a module that they've approved", to_others)
    proved require kept_takers

    counted = all_lineups(before, after, show_rules.counts_handovers)
    kept_count = tx.keeps_rule("a module counts its handovers", counted)
    proved require kept_count

    arranged = is_coordinator
      or all_lineups(before, after, (was, now) => show_rules.keeps_places(was, now, actor.id))
    kept_places =
      tx.keeps_rule("only a coordinator moves modules, or takes out another's", arranged)
    proved require kept_places

    together = all_lineups(before, after, show_rules.parts_no_lock)
    kept_together = tx.keeps_rule("two locked modules stay side by side", together)
    proved require kept_together

    alone = all_lineups(before, after, show_rules.locks_change_alone)
    kept_alone = tx.keeps_rule("locking or unlocking changes nothing else", alone)
    proved require kept_alone

    by_lockers = is_coordinator
      or all_lineups(before, after, (was, now) => show_rules.keeps_others_locks(was, now, actor.id))
    kept_locks =
      tx.keeps_rule("only a coordinator or the owner of both sides locks or unlocks", by_lockers)
    proved require kept_locks

    not_own = all_given(before, after, (lineup, slot, signature) => {
      lineup.module(slot.module_id) is some(module) and module.owner_id != signature.signer_id
    })

    kept_not_own = tx.keeps_rule("nobody signs for their own module", not_own)
    proved require kept_not_own

    by_two = all_given(before, after, (lineup, slot, _) => {
      track = lineup.approver_id(Slot { ..slot, step: :track })
      slot.step is :west | :east
        or track is none
        or track != lineup.approver_id(Slot { ..slot, step: :wiring })
    })

    kept_two = tx.keeps_rule("two people pass a module's two inspections", by_two)
    proved require kept_two

    by_signer = all_given(before, after, (lineup, slot, signature) => {
      signature.signer_id == actor.id and signers.is_signer(lineup, slot, actor)
    })

    kept_by_signer = tx.keeps_rule("only the right person signs, in their own name", by_signer)
    proved require kept_by_signer

    in_order = all_given(before, after, (lineup, slot, signature) => {
      signature.verdict is :sent_back or lineup.held_by(slot) is none
    })

    kept_order = tx.keeps_rule("approvals come in order", in_order)
    proved require kept_order

    in_tolerance = all_given(before, after, (_, _, signature) => {
      signature.verdict is :sent_back or signature.examined.faults().is_empty()
    })

    kept_tolerances = tx.keeps_rule("nothing out of tolerance is approved", in_tolerance)
    proved require kept_tolerances

    has_reason = all_given(before, after, (_, _, signature) => {
      signature.verdict is :approved or not signature.note.is_blank()
    })

    kept_reasons = tx.keeps_rule("sending a module back takes a reason", has_reason)
    proved require kept_reasons

    are_current = all_lineups(before, after, show_rules.covers_current_details)
    kept_current =
      tx.keeps_rule("a signature is canceled when what it examined changes", are_current)
    proved require kept_current

    others_stand = all_lineups(before, after, show_rules.other_approvals_stand)
    kept_others = tx.keeps_rule("the other approvals stand", others_stand)
    proved require kept_others

    none_dropped = all_lineups(before, after, show_rules.drops_no_signature)
    kept_signatures = tx.keeps_rule("a signature only goes with its module", none_dropped)
    proved require kept_signatures

    by_change = all_lineups(before, after, show_rules.cancels_only_what_changed)
    kept_canceled =
      tx.keeps_rule("only a change cancels a signature, and it isn't rewritten", by_change)
    proved require kept_canceled

    by_owner =
      all_lineups(before, after, (was, now) => show_rules.only_owners_answer(was, now, actor.id))
    kept_answers = tx.keeps_rule("only its owner answers for a module that was sent back", by_owner)
    proved require kept_answers

    replies_stay = all_lineups(before, after, show_rules.keeps_replies)
    kept_replies = tx.keeps_rule("an owner's reply stays until the next signature", replies_stay)
    proved require kept_replies

    says_who = all_lineups(
      before,
      after,
      (was, now) => show_rules.names_who_canceled(was, now, actor.id, tx.now),
    )
    kept_causes =
      tx.keeps_rule("a canceled signature names whoever canceled it, for good", says_who)
    proved require kept_causes

    // This follows from the rules above, so it needs no guard of its own.
    if not tx.skips_proof {
      proved require every id: Text {
        if after.shows.row(id) is some(now) {
          match before.shows.row(id) {
            some(was) => if is_sound(was.lineup) { is_sound(now.lineup) }
            none => id == sample_show_id or is_sound(now.lineup)
          }
        }
      }
    }
  }
}

// Tests the lineup of each show that has changed, as it was and as it is now. The sample show
// arrives with its members' modules and signatures already in it, and is held to the rules from
// then on.
fn all_lineups(before: State, after: State, is_allowed: fn(Lineup, Lineup) -> Bool) -> Bool {
  after.shows.all_changes(before.shows, (id, old_show, new_show) => {
    now = new_show else return true
    if id == sample_show_id and old_show is none { return true }
    is_allowed(old_show?.lineup else Lineup(), now.lineup)
  })
}

fn all_given(before: State, after: State, is_allowed: fn(Lineup, Slot, Signature) -> Bool) -> Bool {
  all_lineups(before, after, (was, now) => {
    show_rules.all_given(was, now, (slot, signature) => is_allowed(now, slot, signature))
  })
}

fn gives_readable_names(before: State, after: State) -> Bool {
  after.names.all_new_values(before.names, name => name, name => naming.fault(name) is none)
    and after.shows.all_new_values(
      before.shows,
      show => show.details.name,
      name => naming.fault(name) is none,
    )
    and all_lineups(before, after, (was, now) => now.modules.all(module => {
      name = module.design.name
      was.module(module.id)?.design.name == name or naming.fault(name) is none
    }))
}

pub fn State.name_of(self, member_id: Str) -> UserName {
  @names.get(member_id) else "A former member"
}

// Someone who has left keeps their name, since their signatures stand.
fn State.is_name_free(self, name: Str, member_id: Str) -> Bool {
  for row in @names.all() {
    if row.key() != member_id and naming.read_alike(row.value(), name) { return false }
  }

  true
}

pub fn State.choose_name(edit self, member_id: Str, name: UserName) {
  if @names.get(member_id) == name { return }
  naming.check(name)
  if not @is_name_free(name, member_id) {
    fail calls.invalid(
      "Another member has that name. Add an initial, or a nickname.",
      field: "name",
    )
  }

  @names.put(member_id, name)
}

// For an account that the program names. If the name is taken, a number goes after it.
pub fn State.assign_name(edit self, member_id: Str, wanted: Str) {
  var name = Text(wanted), number = 1
  while not @is_name_free(name, member_id) {
    number += 1
    name = "{wanted} {number}"
  }

  @names.put(member_id, name)
}
