import time
import server/scenarios { wait }
import ./account { signed_in }
import ./main { play }
import ./people { invited }

with scenarios

// A scene starts on March 1, 2027.
pub fn show_details(name: Str, first: Str = "2027-04-10", last: Str = "2027-04-11") -> ShowDetails {
  ShowDetails { name, venue: "Grange Hall", first_day: day(first), last_day: day(last) }
}

fn day(text: Str) -> time.Date { time.Date.parse(text) else panic("that isn't a date") }

test "only a coordinator adds a show, and every member sees them by date" {
  play(() => {
    (coordinator, (tess, _)) = (signed_in("admin"), invited("Tess", :track_inspector))
    _ = coordinator.send(Server.shows.add(show_details("Fall Meet", "2027-10-02", "2027-10-02")))
    _ = coordinator.send(Server.shows.add(show_details("Spring Meet")))
    expect tess.send(Server.shows.add(show_details("Mine"))) fails e and e.kind is :forbidden
    expect tess.send(Server.shows.list()).map(it => it.details.name) == ["Spring Meet", "Fall Meet"]
  })
}

test "a show can't be in the past, or end before it begins" {
  play(() => {
    coordinator = signed_in("admin")
    past = show_details("Past", "2027-02-26", "2027-02-27")
    expect coordinator.send(Server.shows.add(past)) fails e
      and e.message == "That day has already passed."
    backward = show_details("Backward", "2027-04-11", "2027-04-10")
    expect coordinator.send(Server.shows.add(backward)) fails e
      and e.message == "A show can't end before it begins."
  })
}

test "a show is over once its last day has ended everywhere" {
  play(() => {
    coordinator = signed_in("admin")
    _ = coordinator.send(Server.shows.add(show_details("Honolulu", "2027-02-28", "2027-02-28")))
    wait(2h)
    expect not coordinator.send(Server.shows.list())[0].is_over
    wait(1h)
    expect coordinator.send(Server.shows.list())[0].is_over
  })
}
