// The club's shows.
import calls
import server/backend { Now, Staff, Tx, User }
import ./show { Show, ShowDetails }
import ./state { State }

pub data ListedShow { key id: Text, details: ShowDetails, is_over: Bool }

// Gives the earliest show first.
export query list(_: User, db: State, now: Now) -> List<ListedShow> {
  var listed = List<ListedShow>()
  for row in db.shows.all() {
    details = row.value().details
    listed.push(ListedShow { id: row.key(), details, is_over: details.is_over(now) })
  }

  listed.sorted_by(it => it.details.first_day)
}

export mutation add(_: Staff, edit db: State, edit tx: Tx, details: ShowDetails) -> Text {
  check_dates(details, tx.now)
  id = tx.new_id()
  db.shows.insert(id, Show { details })
  id
}

fn check_dates(details: ShowDetails, now: Moment) {
  if details.last_day < details.first_day {
    fail calls.invalid("A show can't end before it begins.", field: "last_day")
  }

  if details.is_over(now) {
    fail calls.invalid("That day has already passed.", field: "last_day")
  }
}
