// Handing a module over to another member.
import calls { Seen }
import unicode
import server/backend { Tx, User }
import server/http { Request }
import ../share/subject { Module }
import ./access
import ./lineup_changes
import ./people
import ./state { database, State }

// All that a handover depends on, so an edit or a move doesn't get in its way.
pub data Ownership { module_id: Text, handovers: Size }

pub fn ownership_of(module: Module) -> Ownership {
  Ownership { module_id: module.id, handovers: module.handovers }
}

pub data Recipient { key id: Text, name: Text }

// The other members who can act in this show, by name.
export query recipients(_: User, request: Request, show_id: Text, id: Text) -> List<Recipient> {
  able = people.roster()
    .filter(it => access.recipient_refusal(database.members(), it.id, show_id) is none)
  database.read(request, db => {
    owner_id = access.module(access.show(db, show_id), id).owner_id
    others = able.filter(it => it.id != owner_id)
    others
      .map(it => Recipient { id: it.id, name: db.name_of(it.id) })
      .sorted_by(it => unicode.lower(it.name))
  })
}

export mutation hand_over(
  edit db: State,
  edit tx: Tx,
  show_id: Text,
  seen: Seen<Ownership>,
  recipient_id: Text,
) {
  // It goes to the member who was chosen, and only if it hasn't changed hands since it was shown.
  claim if succeeds {
    (old db).shows.row(show_id)?.lineup.module(seen.value.module_id)?.handovers
        == seen.value.handovers
      and db.shows.row(show_id)?.lineup.module(seen.value.module_id)?.owner_id == recipient_id
  }

  // The club has nothing to sign again.
  claim if succeeds {
    (old db).shows.row(show_id) is some(was)
      and db.shows.row(show_id) is some(now)
      and every id: Text { now.lineup.is_cleared(id) == was.lineup.is_cleared(id) }
  }

  claim every id: Text { id == show_id or db.shows.row(id) == (old db).shows.row(id) }
  claim if fails { identical(db, old db) }

  var show = access.open_show(db, tx, show_id)
  module = access.module_for(show, access.actor(tx), seen.value.module_id, :hand_over)
  seen.check_unchanged(
    ownership_of(module),
    message: "This module has changed hands since you looked, so nothing was saved. Cancel, and check who owns it.",
  )

  if recipient_id == module.owner_id { fail calls.invalid("They already own this module.") }
  if access.recipient_refusal(tx.members, recipient_id, show_id) is some(reason) {
    fail calls.invalid(reason)
  }

  approved = show.lineup.steps_approved_by(module.id, recipient_id)
  if not approved.is_empty() {
    steps = approved.map(step => step.title.lower_ascii()).join(" and ")
    fail calls.invalid(
      "Nobody approves their own module, and {db.name_of(recipient_id)} has approved this one's {steps}. Have that sent back first, and someone else can sign after the handover."
    )
  }

  lineup_changes.hand_over(edit show.lineup, module, recipient_id)
  db.shows.put(show_id, show)
}
