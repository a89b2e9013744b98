import test_tabs { BrowserTab, css }
import server/scenarios { wait }
import ./clients { invited, signed_in }
import ./club { Club, day, show_details, until_show_is_over }
import ./main { play }
import ./tabs { drag_east, reorder_dialog, shown }

with scenarios

test "only a coordinator adds a show, and every member sees them by date" {
  play(() => {
    (coordinator, (tess, _)) = (signed_in("admin"), invited("Tess", :track_inspector))
    _ = coordinator.send(Server.shows.add(show_details("Fall Meet", "2027-10-02", "2027-10-02")))
    _ = coordinator.send(Server.shows.add(show_details("Spring Meet")))
    expect tess.send(Server.shows.add(show_details("Mine"))) fails e and e.kind is :forbidden
    expect tess.send(Server.shows.list()).map(it => it.details.name) == ["Spring Meet", "Fall Meet"]
  })
}

test "a show can't be in the past, or end before it begins" {
  play(() => {
    coordinator = signed_in("admin")
    past = show_details("Past", "2027-02-26", "2027-02-27")
    expect coordinator.send(Server.shows.add(past)) fails e
      and e.message == "That day has already passed."
    backward = show_details("Backward", "2027-04-11", "2027-04-10")
    expect coordinator.send(Server.shows.add(backward)) fails e
      and e.message == "A show can't end before it begins."
  })
}

test "a show is over once its last day has ended everywhere" {
  play(() => {
    coordinator = signed_in("admin")
    _ = coordinator.send(Server.shows.add(show_details("Honolulu", "2027-02-28", "2027-02-28")))
    wait(2h)
    expect not coordinator.send(Server.shows.list())[0].is_over
    wait(1h)
    expect coordinator.send(Server.shows.list())[0].is_over
  })
}

test "a show that's over can be renamed, and stays over" {
  play(() => {
    club = Club()
    wait(until_show_is_over)
    _ = club.coordinator.send(club.editing_show(it => it.name = "Spring Meet 2027"))
    expect club.board(club.ann).details.name == "Spring Meet 2027" and club.board(club.ann).is_over
  })
}

test "an edit is refused just when it moves a show's dates into the past" {
  play(() => {
    coordinator = signed_in("admin")
    saved = show_details("Spring Meet", "2027-03-02", "2027-03-03")
    id = coordinator.send(Server.shows.add(saved))
    wait(each(0h, until_show_is_over))

    (first, last) =
      each(("2027-03-02", "2027-03-03"), ("2027-02-20", "2027-02-21"), ("2027-02-20", "2027-04-11"))

    edited = ShowDetails { ..show_details(each("Spring Meet", "Renamed"), first, last), venue: "" }
    reply = coordinator.post_call(Server.shows.change(id, Edit.of(saved, edited)))
    is_refused = last == "2027-02-21"
    expect reply.contains("That day has already passed.") == is_refused
    expect coordinator.send(Server.shows.list())[0].details
      == if is_refused { saved } else { edited }
  })
}

test "a new order has to list each module of the lineup as it is now" {
  play(() => {
    club = Club()
    doubling = club.reordering(["Alder", "Alder", "Birch"])
    expect club.coordinator.send(doubling) fails e and e.message == "List each module once."

    (reversing, deleting) = (club.reordering(club.order().reversed()), club.deleting_show())
    club.submit(club.ann, "Aspen")
    expect club.coordinator.send(reversing) fails e
      and e.message.starts_with("The lineup has changed")
    expect club.coordinator.send(deleting) fails e and e.message.starts_with("The show has changed")
  })
}

// ## Through the page

test "a coordinator adds a show, renames it and deletes it" with test_tabs {
  play(() => {
    tab = signed_in("admin").open_tab("/shows")
    tab.click("Add a show")
    tab.type("Name", "Spring Meet")
    tab.type("First day", "2027-04-10")
    tab.type("Last day", "2027-04-09")
    tab.click("Save")
    expect tab.is_visible("A show can't end before it begins.")
    tab.type("Last day", "2027-04-11")
    tab.click("Save")
    expect tab.is_visible("Apr 10 – Apr 11, 2027")

    tab.click("Manage")
    tab.click("Edit the show")
    tab.type("Name", "Easter Meet")
    tab.click("Save")
    expect shown(tab, "h1") == ["Easter Meet"]

    tab.click("Manage")
    tab.click("Delete the show")
    tab.click("Delete it")
    expect tab.address() == "/shows" and not tab.has_text(css("body"), "Easter Meet")
  })
}

test "a show isn't deleted if it's made into another while the question is up" with test_tabs {
  play(() => {
    (club, (other, _)) = (Club(), invited("Di", :coordinator))
    tab = club.coordinator.open_tab("/shows/{club.show_id}")
    tab.click("Manage")
    tab.click("Delete the show")
    _ = other.send(club.editing_show(it => it = show_details("Easter Meet")))
    wait(5s)
    expect tab.is_visible("Delete Spring Meet?")
    tab.click("Delete it")
    expect other.send(Server.shows.list()).map(it => it.details.name) == ["Easter Meet"]
  })
}

test "a first day that's in another year says so" with test_tabs {
  play(() => {
    coordinator = signed_in("admin")
    _ = coordinator.send(Server.shows.add(show_details("Mistyped", "2026-04-10", "2027-04-11")))
    expect shown(coordinator.open_tab("/shows"), ".list small")
      == ["Apr 10, 2026 – Apr 11, 2027 · Grange Hall"]
  })
}

test "shows with different dates never read the same" with test_tabs {
  play(() => {
    coordinator = signed_in("admin")
    days = ["2027-04-10", "2027-04-11", "2027-05-10", "2028-04-10", "2028-04-11", "2029-04-10"]
    for i, last in days {
      for first in days[..i + 1] {
        _ = coordinator.send(Server.shows.add(show_details("Meet", first, last)))
      }
    }

    expect Set.of(shown(coordinator.open_tab("/shows"), ".list small")).size == 21
  })
}

// Leaves the dialog open, with Birch, Cedar and Alder in it.
fn dragging_alder_east(club: Club) -> BrowserTab {
  tab = reorder_dialog(club)
  drag_east(tab, 1, 2)
  tab
}

test "moving a module cancels just the joints that are broken" with test_tabs {
  play(() => {
    club = Club()
    club.clear_all()
    tab = dragging_alder_east(club)
    expect shown(tab, ".consequences li")
      == ["Alder: east joint, by Bo", "Birch: west joint, by Ann"]
    tab.click("Save order")
    expect shown(tab, ".tile strong") == ["Birch", "Cedar", "Alder"]
    expect shown(tab, ".joint-tag") == ["Agreed", "Fits Ann Cy"]
  })
}

test "the dialog marks and counts the joints that wouldn't fit, as it's dragged" with test_tabs {
  play(() => {
    tab = reorder_dialog(Club.with_misfits())
    expect tab.is_visible("Joints that don't fit: 2 now, and 2 afterward.")
    expect shown(tab, ".order-row") == [
      "Alder Doesn't fit the next module. Tracks: 2 to 1",
      "Birch Doesn't fit the next module. Tracks: 1 to 2",
      "Cedar",
      "Dogwood",
    ]

    drag_east(tab, 1, 1)
    expect tab.is_visible("Joints that don't fit: 2 now, and 1 afterward.")
    expect shown(tab, ".order-row")
      == ["Birch Doesn't fit the next module. Tracks: 1 to 2", "Alder", "Cedar", "Dogwood"]
  })
}

test "the dialog counts the tracks that are left over at a joint" with test_tabs {
  play(() => {
    club = Club()
    club.change(club.cy, "Cedar", it => it.west.tracks = [150, 200])
    tab = reorder_dialog(club)
    expect shown(tab, ".order-row")
      == ["Alder", "Birch Doesn't fit the next module. 2 unmatched", "Cedar"]
    expect tab.is_visible("Joints that don't fit: 1 now, and 1 afterward.")
  })
}

test "a coordinator's new order outlasts a module that arrives while they're working"
    with test_tabs {
  play(() => {
    club = Club()
    tab = dragging_alder_east(club)
    club.submit(club.ann, "Dogwood")
    wait(5s)
    expect shown(tab, "dialog li") == ["Birch", "Cedar", "Dogwood", "Alder"]

    // The first press only tells them that the lineup has changed.
    tab.click("Save order")
    expect club.order() == ["Alder", "Birch", "Cedar", "Dogwood"]
    wait(1s)
    tab.click("Save order")
    expect club.order() == ["Birch", "Cedar", "Dogwood", "Alder"]
      and not tab.is_visible("Save order")
  })
}

type Interruption =
  | submission(at: Int)
  | withdrawal(name: Text)
  | move
  | signatures
  | new_details(ShowDetails)

fn interrupt(club: Club, interruption: Interruption) {
  match interruption {
    :submission(at) => _ = club.ann.send(club.submitting("Dogwood", club.place(at)))
    :withdrawal(name) => club.coordinator.send(club.taking_out(name))
    :move => club.coordinator.send(club.reordering(club.order().reversed()))
    :signatures => club.clear_all()
    :new_details(details) => _ = club.coordinator.send(club.editing_show(it => it = details))
  }
}

test "whatever others do meanwhile, the dialog has each module once, in the order it was dragged to"
    with test_tabs {
  set_time_limit(3m)
  interruption = each(
    Interruption.submission(each(0..=3)),
    :withdrawal(each("Alder", "Birch", "Cedar")),
    :move,
    :signatures,
  )

  play(() => {
    club = Club()
    tab = dragging_alder_east(club)
    interrupt(club, interruption)
    wait(5s)
    (listed, saved) = (shown(tab, "dialog li:not(.consequences li)"), club.order())
    dragged: List<Text> = ["Birch", "Cedar", "Alder"]
    expect listed.sorted() == saved.sorted()
    expect listed.filter(name => dragged.has(name)) == dragged.filter(name => saved.has(name))
  })
}

test "a deletion that arrives late only goes through if the show and its modules are the same"
    with test_tabs {
  saved = show_details("Spring Meet", "2027-03-02", "2027-03-03")
  interruption = each(
    Interruption.new_details(ShowDetails { ..saved, name: "Easter Meet" }),
    :new_details(ShowDetails { ..saved, venue: "The Armory" }),
    :new_details(ShowDetails { ..saved, first_day: day("2027-03-03") }),
    :new_details(ShowDetails { ..saved, last_day: day("2027-03-04") }),
    :submission(0),
    :withdrawal("Birch"),
    :move,
    :signatures,
  )

  play(() => {
    club = Club()
    tab = club.coordinator.open_tab("/shows/{club.show_id}")
    tab.click("Manage")
    tab.click("Delete the show")
    tab.set_network(:late_request(5s))
    tab.click("Delete it")
    interrupt(club, interruption)
    wait(10s)
    expect club.ann.send(Server.shows.list()).is_empty() == (interruption is :signatures)
  })
}

test "a coordinator loads the sample club, and removes it" with test_tabs {
  play(() => {
    tab = signed_in("admin").open_tab("/shows")
    tab.type("A password for the sample members", "all-aboard-now")
    tab.click("Load the sample club")
    expect tab.is_visible("5 of 12 cleared")
    tab.click("Remove the sample club")
    tab.click("Remove it")
    expect not tab.is_visible("5 of 12 cleared")
  })
}
