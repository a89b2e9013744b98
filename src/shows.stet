// The club's shows.
import calls { Edit, Seen }
import server/backend { Now, Staff, Tx, User }
import ./access
import ./lineup_changes
import ./rules/name_rules
import ./show { Show, ShowDetails, sample_show_id }
import ./state { State }

pub data ListedShow {
  key id: Text,
  details: ShowDetails,
  is_sample: Bool,
  is_over: Bool,
  module_count: Int,
  cleared_count: Int,
}

export query list(_: User, db: State, now: Now) -> List<ListedShow> {
  access.shows(db).map(((id, Show { details, lineup })) => ListedShow {
    id,
    details,
    is_sample: id == sample_show_id,
    is_over: details.is_over(now),
    module_count: lineup.modules.size,
    cleared_count: lineup.modules.count(module => lineup.is_cleared(module.id)),
  })
}

export mutation add(_: Staff, edit db: State, edit tx: Tx, details: ShowDetails) -> Text {
  access.check_may_add_show(access.actor(tx))
  name_rules.check_readable(details.name)
  check_dates(details, tx.now)
  id = tx.new_id()
  db.shows.insert(id, Show { details })
  id
}

export mutation change(
  _: Staff,
  edit db: State,
  edit tx: Tx,
  id: Text,
  details: Edit<ShowDetails>,
) -> ShowDetails {
  var saved = access.show_to_change(db, tx, id)
  edited = details.over(saved.details)
  if edited.name != saved.details.name { name_rules.check_readable(edited.name) }
  if edited.first_day != saved.details.first_day or edited.last_day != saved.details.last_day {
    check_dates(edited, tx.now)
  }

  saved.details = edited
  db.shows.put(id, saved)
  saved.details
}

// What a coordinator knows a show by, when they delete it.
pub data ShowOutline { details: ShowDetails, module_ids: List<Text> }

export mutation delete(_: Staff, edit db: State, edit tx: Tx, id: Text, seen: Seen<ShowOutline>) {
  Show { details, lineup } = access.show_to_change(db, tx, id)
  seen.check_unchanged(
    ShowOutline { details, module_ids: lineup.modules.map(module => module.id) },
    message: "The show has changed since you looked, so it wasn't deleted.",
  )

  db.shows.remove(id)
}

// `seen` has the ids of the modules that the coordinator was shown, in order.
export mutation reorder(
  _: Staff,
  edit db: State,
  edit tx: Tx,
  id: Text,
  seen: Seen<List<Text>>,
  order: List<Text>,
) {
  var saved = access.open_show(db, tx, id)
  seen.check_unchanged(
    saved.lineup.modules.map(module => module.id),
    message: "The lineup has changed since you looked, so nothing was saved.",
  )

  if not lineup_changes.reorder(edit saved.lineup, order, access.cause(tx, :reordered)) {
    if saved.lineup.lock_parted_by(order.filter_map(it => saved.lineup.module(it))) is some(lock) {
      fail calls.invalid(
        "{lock.locked_words(saved.lineup.modules)} This order parts them, so nothing was saved."
      )
    }

    fail calls.invalid("List each module once.")
  }

  db.shows.put(id, saved)
}

fn check_dates(details: ShowDetails, now: Moment) {
  if details.last_day < details.first_day {
    fail calls.invalid("A show can't end before it begins.", field: "last_day")
  }

  if details.is_over(now) {
    fail calls.invalid("That day has already passed.", field: "last_day")
  }
}
