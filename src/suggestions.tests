// These use "Suggest an order" and "Best place" on the page. share/ordering.tests checks how each
// is worked out.
import test_tabs { BrowserTab, css }
import server/scenarios { becomes_true }
import ../share/design { End, Millimeters }
import ./clients { with_sample }
import ./club { Club, blank_end, single_end }
import ./main { play }
import ./tabs { drag_east, reorder_dialog, shown }

with scenarios

const found_better = "This order is better than the saved one, and isn't saved yet."
const found_nothing = "Nothing better was found, so this is the saved order."
const cut_off = "No train can cross"
const may_be_better = "With more than 12 modules, a better order may exist."

fn suggesting(club: Club) -> BrowserTab {
  tab = reorder_dialog(club)
  tab.click("Suggest an order")
  tab
}

fn listed(tab: BrowserTab) -> List<Text> { shown(tab, ".order-row > div") }

test "a suggestion mends the joints, and nothing is saved until the order is" with test_tabs {
  play(() => {
    club = Club.with_misfits()
    before = club.board(club.ann)
    tab = suggesting(club)
    expect shown(tab, ".order-row") == ["Alder", "Cedar", "Dogwood", "Birch"]
    expect shown(tab, ".suggested") == [found_better]
    expect tab.is_visible("Joints that don't fit: 2 now, and 0 afterward.")
    tab.click("Cancel")
    expect club.board(club.ann) == before

    suggesting(club).click("Save order")
    expect club.order() == ["Alder", "Cedar", "Dogwood", "Birch"]
    again = suggesting(club)
    expect shown(again, ".suggested") == [found_nothing] and listed(again) == club.order()
  })
}

test "a suggestion can be dragged, and the next starts from the saved order again" with test_tabs {
  play(() => {
    tab = suggesting(Club.with_misfits())
    drag_east(tab, 1, 1)
    expect listed(tab) == ["Cedar", "Alder", "Dogwood", "Birch"]
      and tab.count(css(".suggested")) == 0
    tab.click("Suggest an order")
    expect listed(tab) == ["Alder", "Cedar", "Dogwood", "Birch"]
  })
}

test "a suggestion keeps a lock on a joint that doesn't fit, until it's unlocked" with test_tabs {
  play(() => {
    club = Club.with_misfits()
    club.ann.send(club.locking("Alder", "Birch"))
    tab = reorder_dialog(club)
    drag_east(tab, 3, 1)
    tab.click("Suggest an order")
    expect shown(tab, ".suggested") == [found_nothing] and listed(tab) == club.order()

    club.ann.send(club.locking("Alder", "Birch", is_locked: false))
    expect becomes_true(5s, () => tab.count(css(".suggested")) == 0)
    tab.click("Suggest an order")
    expect listed(tab) == ["Alder", "Cedar", "Dogwood", "Birch"]
  })
}

// Ann owns all of these, so Tess stands in at each joint. They're inspected, but no joint is
// signed.
fn club_with_yards(names: [Str]) -> Club {
  club = Club.with_no_modules()
  for name in names {
    match name {
      "West Yard" => club.submit(club.ann, name, west: blank_end)
      "East Yard" => club.submit(club.ann, name, east: blank_end)
      else => club.submit(club.ann, name)
    }

    club.inspect(name)
  }

  club
}

fn agree(club: Club, west: Str, east: Str) {
  club.tess.send(club.deciding(west, :east))
  club.tess.send(club.deciding(east, :west))
}

test "a suggestion moves two blank ends apart, though that cancels their joint" with test_tabs {
  play(() => {
    names: [Str] = ["Alder", "East Yard", "West Yard", "Birch"]
    club = club_with_yards(names)
    for i in 1..4 { agree(club, names[i - 1], names[i]) }
    tab = suggesting(club)
    expect listed(tab) == ["West Yard", "Birch", "Alder", "East Yard"]
    expect tab.is_visible("Joints that don't fit: 0 now, and 0 afterward.")
    expect tab.is_visible("Joints that no train can cross: 1 now, and 0 afterward.")
    expect not tab.has_text(css("dialog"), "No train can cross")
    expect shown(tab, ".consequences li")
      == ["East Yard: east joint, by Tess", "West Yard: west joint, by Tess"]

    tab.click("Save order")
    expect club.order().map(name => club.statuses(name)) == [
      "approved approved approved",
      "approved approved approved ready",
      "approved approved ready approved",
      "approved approved approved",
    ]
    expect club.sheet("West Yard").is_cleared and club.sheet("East Yard").is_cleared
  })
}

test "the dialog marks and counts the joints that no train can cross, if there are any"
    with test_tabs {
  play(() => {
    club = Club.with_no_modules()
    club.submit(club.ann, "West Yard", west: blank_end)
    club.submit(club.bo, "Fir", east: single_end)
    club.submit(club.cy, "East Yard", east: blank_end)
    tab = reorder_dialog(club)
    expect not tab.has_text(css("dialog"), "cross")

    tab.click("Suggest an order")
    expect shown(tab, ".order-row") == ["East Yard {cut_off}", "West Yard", "Fir"]
    expect tab.is_visible("Joints that don't fit: 1 now, and 0 afterward.")
    expect tab.is_visible("Joints that no train can cross: 0 now, and 1 afterward.")

    // A blank end against tracks is only a joint that doesn't fit.
    drag_east(tab, 2, 1)
    expect listed(tab) == ["East Yard", "Fir", "West Yard"]
    expect tab.is_visible("Joints that don't fit: 1 now, and 2 afterward.")
    expect not tab.has_text(css("dialog"), "cross")
  })
}

test "the sample's suggestion says where it cuts the railroad in two" with test_tabs {
  play(() => {
    tab = with_sample().open_tab("/shows/sample")
    tab.click("Manage")
    tab.click("Reorder the lineup")
    tab.click("Suggest an order")
    rows = shown(tab, ".order-row")
    at = rows.find("Summit Loop {cut_off}") else panic("it isn't marked")
    expect rows[at + 1] == "Harbor Terminal" and rows.count(it => it.contains(cut_off)) == 1
    expect tab.is_visible("Joints that no train can cross: 0 now, and 1 afterward.")
  })
}

// Its four joints have 2, 1, 0 and 2 current approvals. The third has one that was canceled, and
// one that sent its module back.
fn partly_agreed_club() -> Club {
  club = club_with_yards(["West Yard", "Alder", "Birch", "Cedar", "East Yard"])
  club.tess.send(club.deciding("Cedar", :west))
  club.change(club.ann, "Birch", it => it.east.rail_height = 8.1)
  club.inspect("Birch")
  club.tess.send(club.deciding("Birch", :east, :sent_back, "The end plate is warped."))

  agree(club, "West Yard", "Alder")
  club.tess.send(club.deciding("Birch", :west))
  agree(club, "Cedar", "East Yard")
  club
}

test "a suggestion parts the unlocked joint that has the fewest approvals" with test_tabs {
  play(() => {
    club = partly_agreed_club()
    club.submit(club.bo, "Elm")
    tab = suggesting(club)
    expect listed(tab) == ["West Yard", "Alder", "Birch", "Elm", "Cedar", "East Yard"]
    expect tab.count(css(".consequences")) == 0

    club.coordinator.send(club.locking("Birch", "Cedar"))
    locked = suggesting(club)
    expect listed(locked) == ["West Yard", "Alder", "Elm", "Birch", "Cedar", "East Yard"]
    expect shown(locked, ".consequences li") == ["Birch: west joint, by Tess"]
  })
}

fn one_track(position: Int) -> End {
  End { tracks: [Millimeters.units(10 * position)], rail_height: 8 }
}

test "a backward lineup is turned around, and past twelve modules a better one may exist"
    with test_tabs {
  set_time_limit(3m)
  count = each(12, 13, 60)
  play(() => {
    club = Club.with_no_modules()
    for k in reverse 1..=count {
      club.submit(club.ann, "M{k}", west: one_track(100 + 5 * k), east: one_track(105 + 5 * k))
    }

    caveat = if count > 12 { " {may_be_better}" } else { Text() }
    tab = suggesting(club)
    expect listed(tab) == List.filled_by(count, at => "M{at + 1}")
    expect tab.is_visible("Joints that don't fit: {count - 1} now, and 0 afterward.")
    expect shown(tab, ".suggested") == ["{found_better}{caveat}"]

    tab.click("Save order")
    expect shown(suggesting(club), ".suggested") == ["{found_nothing}{caveat}"]
  })
}

// ## The best place

fn places(tab: BrowserTab) -> List<Text> { shown(tab, ".place-picker option") }
fn selected(tab: BrowserTab) -> Text { tab.value("Place in the lineup") }

test "each place says how the typed ends would fit, and the best one mends a joint" with test_tabs {
  play(() => {
    club = Club.with_misfits()
    before = club.board(club.ann)
    tab = club.cy.open_tab("/shows/{club.show_id}/submit")
    tab.resize(390, 800)
    tab.click("Remove last west track")
    expect places(tab) == [
      "At the west end, before Alder: fits",
      "Between Alder and Birch: 2 don't fit",
      "Between Birch and Cedar: fits",
      "Between Cedar and Dogwood: 1 doesn't fit",
      "At the east end, after Dogwood: fits",
    ]
    expect selected(tab) == "4"
    tab.click("Best place")
    expect shown(tab, ".place-picker small") == ["Between Birch and Cedar: fits"]
    expect selected(tab) == "2" and club.board(club.ann) == before

    club.coordinator.send(club.locking("Birch", "Cedar"))
    expect becomes_true(5s, () => not places(tab).any(it => it.starts_with("Between Birch")))
    tab.click("Best place")
    tab.type("Name", "Fir")
    tab.click("Submit for sign-off")
    expect club.order() == ["Alder", "Birch", "Cedar", "Dogwood", "Fir"]
  })
}

test "places are only compared for valid ends, and typing never changes the selected one"
    with test_tabs {
  play(() => {
    club = Club()
    tab = club.cy.open_tab("/shows/{club.show_id}/submit")
    tab.type("Place in the lineup", "Between Alder and Birch: fits")
    tab.type("Length (mm)", "")
    for (field, typed, fit) in [
      ("West track 2 (mm)", "152", ": 1 doesn't fit"),
      ("East rail height (mm)", "", ""),
      ("East rail height (mm)", "9.5", ": 2 don't fit"),
      ("West track 2 (mm)", "110", ""),
    ] {
      tab.type(field, typed)
      expect places(tab)[1] == "Between Alder and Birch{fit}" and selected(tab) == "1"
      expect tab.is_disabled("Best place") == fit.is_empty()
    }
  })
}

test "the best place is at the joint that has the fewest approvals, if neither end fits"
    with test_tabs {
  play(() => {
    club = partly_agreed_club()
    tab = club.bo.open_tab("/shows/{club.show_id}/submit")
    tab.click("Best place")
    expect selected(tab) == "3" and tab.count(css(".consequences")) == 0
  })
}
