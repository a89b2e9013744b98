// What the server saves, and the rules that it follows. Rows are held in memory, and each change is
// synced to a log on disk before the reply is sent.
import server/members
import server/saved_state
import server/store
import ./actors { Actor }
import ./readiness { is_sound }
import ./roles { Role }
import ./rules/change { Change }
import ./rules/name_rules { UserName }
import ./rules/owner_rules
import ./rules/place_rules
import ./rules/show_rules
import ./rules/signature_rules
import ./rules/signing_rules
import ./show { Show, sample_show_id }

// Every member may see all of these rows. Email addresses are kept with the accounts, and not here.
pub type State {
  pub names: store.Table<Text, UserName> = store.Table(),  // by member's id
  pub shows: store.Table<Text, Show> = store.Table(),      // by id
}

pub State is store.Tables

pub const database = saved_state.Database<State>.new()

// Members sign in with an email address that they've shown is theirs. Their session is in a cookie.
pub const store_options: saved_state.Options = saved_state.Options {
  members: members.Options {
    token_transport: :cookie,
    names: :confirmed_emails,
    // This lets one coordinator demote or disable another who has left.
    top_role: Role.coordinator.rank(),
  },
}

pub State is saved_state.Stored {
  keeps_members = true
  keeps_jobs = true
  staff_role = Role.coordinator.rank()  // So an export that takes `Staff` is for coordinators.

  // This runs after every change, whichever mutation, job or sign-in made it. If a rule is broken,
  // nothing is saved. Each file in rules/ has one subject's rules, and below them their conditions.
  // A rule that's followed by a `proved require` is also proved of every change.
  fn rules(before: State, after: State, edit tx: saved_state.Tx) {
    State { names, shows } = after
    change = Change {
      before: before.shows,
      after: shows,
      actor: Actor(tx.members, tx.user_id, tx.role),
      is_by_coordinator: tx.role >= Role.coordinator.rank(),
    }

    name_rules.enforce(change, before.names, names, edit tx)
    show_rules.enforce(change, edit tx)
    owner_rules.enforce(change, edit tx)
    place_rules.enforce(change, edit tx)
    signing_rules.enforce(change, edit tx)
    signature_rules.enforce(change, edit tx)

    // This follows from the rules above, so it needs no guard of its own.
    if not tx.skips_proof {
      proved require every id: Text {
        if after.shows.row(id) is some(now) {
          match before.shows.row(id) {
            some(was) => if is_sound(was.lineup) { is_sound(now.lineup) }
            none => id == sample_show_id or is_sound(now.lineup)
          }
        }
      }
    }
  }
}

pub fn State.name_of(self, member_id: Str) -> UserName {
  @names.get(member_id) else "A former member"
}
