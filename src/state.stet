// What the server saves, and the rules that it follows. Rows are held in memory, and each change is
// synced to a log on disk before the reply is sent.
import calls
import server/members
import server/saved_state
import server/store
import ./naming
import ./readiness { is_sound }
import ./roles { Role }
import ./rules/change { Change }
import ./rules/owner_rules
import ./rules/place_rules
import ./rules/show_rules
import ./rules/signature_rules
import ./rules/signing_rules
import ./sample { is_sample_member }
import ./show { Show, sample_show_id }
import ./signers { Actor }

// A form shows the message that follows each `where`.
pub type UserName = Text
  where not it.is_blank() and it.char_count() <= 40, "Enter a name of up to 40 characters."

// Every member may see all of these rows. Email addresses are kept with the accounts, and not here.
pub type State {
  // By user id. Show these to others, and not email addresses.
  pub names: store.Table<Text, UserName> = store.Table(),
  pub shows: store.Table<Text, Show> = store.Table(),  // by id
}

pub State is store.Tables

pub const database = saved_state.Database<State>.new()

// Users sign in with an email address that they've shown is theirs. Their session is in a cookie.
pub const store_options: saved_state.Options = saved_state.Options {
  members: members.Options {
    token_transport: :cookie,
    names: :confirmed_emails,
    // This lets one coordinator demote or disable another who has left.
    top_role: Role.coordinator.rank(),
  },
}

pub State is saved_state.Stored {
  keeps_members = true
  keeps_jobs = true
  staff_role = Role.coordinator.rank()  // The lowest rank for an export that takes `Staff`.

  // This runs after every change, whichever mutation, job or sign-in made it. If a rule is broken,
  // nothing is saved. A `proved require` also shows that no change can break it.
  fn rules(before: State, after: State, edit tx: saved_state.Tx) {
    State { names, shows } = after
    is_coordinator = tx.role >= Role.coordinator.rank()
    is_sample = is_sample_member(tx.members, tx.user_id)
    actor = Actor { id: tx.user_id, role: roles.with_rank(tx.role), is_sample }
    change = Change { before: before.shows, after: shows, actor, is_by_coordinator: is_coordinator }

    only_own_name = names.all_changes(before.names, (member_id, _, _) => member_id == tx.user_id)
    kept_names =
      tx.keeps_rule("only a coordinator sets someone else's name", is_coordinator or only_own_name)
    proved require kept_names

    tx.guard_rule("a sample member sets nobody else's name", not is_sample or only_own_name)

    // A signature is shown under its signer's name, so that has to say who they are.
    are_distinct = names.all_changes(before.names, (member_id, old_name, new_name) => {
      name = new_name else return true
      old_name == name or after.is_name_free(name, member_id)
    })

    tx.guard_rule("nobody is given another member's name", are_distinct)
    tx.guard_rule("a name that's given can be read", gives_readable_names(before, after, change))

    show_rules.enforce(change, edit tx)
    owner_rules.enforce(change, edit tx)
    place_rules.enforce(change, edit tx)
    signing_rules.enforce(change, edit tx)
    signature_rules.enforce(change, edit tx)

    // This follows from the rules above, so it needs no guard of its own.
    if not tx.skips_proof {
      proved require every id: Text {
        if after.shows.row(id) is some(now) {
          match before.shows.row(id) {
            some(was) => if is_sound(was.lineup) { is_sound(now.lineup) }
            none => id == sample_show_id or is_sound(now.lineup)
          }
        }
      }
    }
  }
}

fn gives_readable_names(before: State, after: State, change: Change) -> Bool {
  after.names.all_new_values(before.names, name => name, name => naming.fault(name) is none)
    and after.shows.all_new_values(
      before.shows,
      show => show.details.name,
      name => naming.fault(name) is none,
    )
    and change.all_lineups((was, now) => now.modules.all(module => {
      name = module.design.name
      was.module(module.id)?.design.name == name or naming.fault(name) is none
    }))
}

pub fn State.name_of(self, member_id: Str) -> UserName {
  @names.get(member_id) else "A former member"
}

// Someone who has left keeps their name, since their signatures stand.
fn State.is_name_free(self, name: Str, member_id: Str) -> Bool {
  for row in @names.all() {
    if row.key() != member_id and naming.read_alike(row.value(), name) { return false }
  }

  true
}

pub fn State.choose_name(edit self, member_id: Str, name: UserName) {
  if @names.get(member_id) == name { return }
  naming.check(name)
  if not @is_name_free(name, member_id) {
    fail calls.invalid(
      "Another member has that name. Add an initial, or a nickname.",
      field: "name",
    )
  }

  @names.put(member_id, name)
}

// For an account that the program names. If the name is taken, a number goes after it.
pub fn State.assign_name(edit self, member_id: Str, wanted: Str) {
  var name = Text(wanted), number = 1
  while not @is_name_free(name, member_id) {
    number += 1
    name = "{wanted} {number}"
  }

  @names.put(member_id, name)
}
