// A coordinator loads the sample club to try the app, and removes it afterward.
import calls
import time
import server/backend { After, Staff, Tx }
import server/members { Members, PasswordHash }
import ./access
import ./actors { Actor }
import ./rules/name_rules
import ./sample_club { sample_lineup }
import ./sample_members { SampleMember, is_sample_member, sample_accounts }
import ./show { Show, ShowDetails, sample_show_id }
import ./state { database, State }

export query is_loaded(staff: Staff) -> Bool {
  access.check_manages_club(database.members(), staff)
  not sample_accounts(database.members()).is_empty()
}

// The sample members all get `password`, so that the coordinator can sign in as each of them.
export mutation load(_: Staff, password: Text) -> After<Loading, Text> {
  After(Loading { password: members.hash_password(password, database) })
}

type Loading { password: PasswordHash }

Loading is backend.Change {
  fn save(self, staff: Staff, edit db: State, edit tx: Tx) -> Text {
    permission = access.account_permission(tx, staff)
    if db.shows.has(sample_show_id) or not sample_accounts(tx.members).is_empty() {
      fail calls.invalid("The sample club is already loaded.")
    }

    var added = List<Actor>()
    for member in SampleMember.all {
      id = members.add_account(edit tx, member.email(), @password, database).id
      members.set_role(edit tx, id, member.role.rank(), permission, database)
      name_rules.assign(edit db.names, id, member.full_name)
      added.push(Actor(tx.members, id, member.role.rank()))
    }

    details = ShowDetails {
      name: "Valley Train Show (sample)",
      venue: "County Fairgrounds, Hall B",
      first_day: time.date(tx.now + 24h * 26),
      last_day: time.date(tx.now + 24h * 27),
    }

    db.shows.insert(sample_show_id, Show { details, lineup: sample_lineup(added, tx.now) })
    sample_show_id
  }
}

// A sample member's name is only kept if another show still has their module or their signature.
export mutation remove(staff: Staff, edit db: State, edit tx: Tx) {
  claim if succeeds { db.shows.row(sample_show_id) is none }

  // A show in which a real member owns a module is left just as it was.
  claim every id: Text {
    if (old db).shows.row(id) is some(was)
        and was.lineup.modules.any(it => not is_sample_member((old tx).members, it.owner_id)) {
      db.shows.row(id) == was
    }
  }

  permission = access.account_permission(tx, staff)
  if db.shows.get(sample_show_id) is some(show) { check_no_real_modules(show, tx.members) }
  db.shows.remove(sample_show_id)
  for member in sample_accounts(tx.members) {
    members.remove_account(edit tx, member.id, permission, database)
    if not access.shows(db).any(((_, show)) => show.lineup.mentions(member.id)) {
      db.names.remove(member.id)
    }
  }
}

fn check_no_real_modules(show: Show, everyone: Members) {
  count = show.lineup.modules.count(it => not is_sample_member(everyone, it.owner_id))
  if count == 0 { return }

  (modules, them) = if count == 1 {
    ("1 module that a real member owns", "it")
  } else {
    ("{count} modules that real members own", "them")
  }

  fail calls.invalid(
    "{show.details.name} has {modules}, so nothing was removed. Take {them} out or delete the show first."
  )
}
