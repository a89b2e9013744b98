// Submitting a module, changing it and taking it out.
import calls { Edit, Seen }
import server/backend { Tx }
import ../share/design { Design }
import ../share/place { Place }
import ../share/subject { Module }
import ./access
import ./lineup_changes
import ./rules/name_rules
import ./rules/place_rules
import ./state { State }

const max_modules = 60

// Gives the new module's id.
export mutation submit(
  edit db: State,
  edit tx: Tx,
  show_id: Text,
  at: Place,
  design: Design,
) -> Text {
  var show = access.open_show(db, tx, show_id)
  if show.lineup.modules.size >= max_modules {
    fail calls.invalid("The lineup is full. It holds {max_modules} modules.")
  }

  module = Module { id: tx.new_id(), owner_id: tx.user_id, design }
  cause = access.cause(tx, :submitted(design.name))
  if not lineup_changes.add(edit show.lineup, at, module, cause) {
    if at.joint() is some(joint) and show.lineup.locks.has(joint) {
      fail calls.invalid(
        "{joint.locked_words(show.lineup.modules)} Choose another place, and submit again."
      )
    }

    fail calls.invalid(
      "The lineup has changed around that place. Check who your neighbors would be, and submit again."
    )
  }

  name_rules.check_module(show.lineup, module)
  db.shows.put(show_id, show)
  module.id
}

export mutation change(
  edit db: State,
  edit tx: Tx,
  show_id: Text,
  id: Text,
  design: Edit<Design>,
) -> Design {
  claim if fails { identical(db, old db) }

  var show = access.open_show(db, tx, show_id)
  var module = access.module_for(show, access.actor(tx), id, :change)
  old_name = copy module.design.name
  module.design = design.over(module.design)
  if module.design.name != old_name { name_rules.check_module(show.lineup, module) }

  cause = access.cause(tx, :edited(module.design.name))
  spec was = show.lineup
  lineup_changes.redesign(edit show.lineup, id, module.design, cause)
  prove place_rules.keeps_places(was, show.lineup, tx.user_id)
  db.shows.put(show_id, show)
  module.design
}

export mutation withdraw(edit db: State, edit tx: Tx, show_id: Text, seen: Seen<Module>) {
  var show = access.open_show(db, tx, show_id)
  module = access.module_for(show, access.actor(tx), seen.value.id, :withdraw)
  seen.check_unchanged(module)

  cause = access.cause(tx, :taken_out(module.design.name))
  lineup_changes.take_out(edit show.lineup, module, cause)
  db.shows.put(show_id, show)
}
