// These read back a show's screen. The answers were worked out by hand from sample_club.stet.
import test_tabs { css }
import server/scenarios { becomes_true, wait }
import ./clients { sample_member, with_sample }
import ./club { Club, until_show_is_over }
import ./main { play }
import ./tabs { shown }

with scenarios

test "the strip shows every joint, and whom it's waiting on" with test_tabs {
  play(() => {
    tab = with_sample().open_tab("/shows/sample")
    expect shown(tab, ".joint-tag") == [
      "Agreed",
      "Agreed",
      "Agreed",
      "3.5 mm off Hank Moreau",
      "Fits June Whitlock",
      "Fits Coordinator, Ivan Petrov, or Tess Okafor",
      "Tracks: 3 to 2 Omar Haddad June Whitlock",
      "Fits Gus Tanaka",
      "Fits Gus Tanaka",
      "Fits Walt Lindqvist",
      "Fits Walt Lindqvist Ivan Petrov or Tess Okafor",
    ]
    expect shown(tab, ".stats dd") == ["5 of 12", "3 of 11", "2", "20.1 m"]
    expect shown(tab, ".tile.is-approved strong")
      == ["Harbor Terminal", "Cannery Row", "Miller's Trestle", "Elkhorn Yard West", "Tunnel No. 9"]
    expect shown(tab, "tbody .badge")[3..6] == ["3 of 4 signed", "Sent back", "Cleared"]
    expect tab.attribute(css(".strip > li:nth-child(5) .lamp.is-sent_back"), "aria-label")
      == "West joint: sent back"
  })
}

test "the strip follows other people's changes" with test_tabs {
  play(() => {
    club = Club()
    club.clear_all()
    tab = club.coordinator.open_tab("/shows/{club.show_id}")
    club.change(club.bo, "Birch", it => it.west.rail_height = 8.7)
    expect becomes_true(5s, () => shown(tab, ".joint-tag") == ["0.7 mm step Bo Tess", "Agreed"])
    expect shown(tab, ".stats dd") == ["1 of 3", "1 of 2", "1", "3.6 m"]
  })
}

test "a member's desk lists what's waiting on them, and their own modules" with test_tabs {
  play(() => {
    _ = with_sample()
    tab = sample_member("hank").open_tab("/")
    expect tab.is_visible("2 things are waiting on you.")
    expect shown(tab, ".turns a") == ["Dry Gulch", "Copper Junction"]
    expect shown(tab, ".turns small")
      == ["Sign the east joint for Priya Nair", "Sent back at its west joint"]
    expect shown(tab, ".mine a") == ["Copper Junction"]
    expect shown(tab, ".mine small") == ["Waiting on Hank Moreau; June Whitlock"]
  })
}

test "a show leaves the desk once it's over" with test_tabs {
  play(() => {
    club = Club()
    wait(until_show_is_over)
    tab = club.tess.open_tab("/")
    expect tab.is_visible("Nothing is waiting on you.")
      and tab.is_visible("No show is planned yet.")
    tab.click("Shows")
    expect tab.is_visible("Past shows") and tab.is_visible("0 of 3 cleared")
  })
}

test "each tile and tag is for its own module, and has its own color" with test_tabs {
  play(() => {
    club = Club()
    club.inspect("Birch")
    club.cy.send(club.deciding("Birch", :east, :sent_back, "The end plate is warped."))
    tab = club.ann.open_tab("/shows/{club.show_id}")
    expect shown(tab, ".tile small") == ["Ann", "1", "Bo", "2", "Cy", "3"]
    expect shown(tab, ".tile.is-ready strong") == ["Alder", "Cedar"]
    expect shown(tab, ".tile.is-sent_back strong") == ["Birch"]
    expect shown(tab, ".joint-tag.is-ready") == ["Fits Tess Ann"]
    expect shown(tab, ".joint-tag.is-sent_back") == ["Sent back Bo Tess"]
    expect tab.count(css(".joint-tag.misfit")) == 0
    expect tab.attribute(css(".joint-tag.is-ready"), "href") == "{club.address("Alder")}#step-east"
  })
}

test "the table says how far each module has come, and can be sorted by that" with test_tabs {
  play(() => {
    club = Club()
    club.inspect("Birch")
    club.tess.send(club.deciding("Cedar", :track))
    club.cy.send(club.deciding("Birch", :east))
    tab = club.ann.open_tab("/shows/{club.show_id}")
    expect shown(tab, "tbody td") == [
      "1", "Alder", "Ann", "0 of 3 signed", "Tess",
      "2", "Birch", "Bo", "3 of 4 signed", "Ann",
      "3", "Cedar", "Cy", "1 of 3 signed", "Walt",
    ]
    tab.click(css("th button", text: "Status"))
    expect shown(tab, "tbody .row-link") == ["Birch", "Cedar", "Alder"]
  })
}

test "a desk adds up all the coming shows, and marks what's out of tolerance" with test_tabs {
  play(() => {
    spring = Club()
    fall = spring.in_new_show("Fall Meet")
    fall.submit(fall.ann, "Aspen")
    spring.change(spring.bo, "Birch", it => it.tightest_curve = 600)
    tab = spring.tess.open_tab("/")
    expect tab.is_visible("4 things are waiting on you.")
    expect shown(tab, ".turns li") == [
      "Alder Sign the track inspection for Ann",
      "Birch Sign the track inspection for Bo Out of tolerance",
      "Cedar Sign the track inspection for Cy",
      "Aspen Sign the track inspection for Ann",
    ]
  })
}

test "a show is marked as ready only once all its modules are cleared" with test_tabs {
  play(() => {
    club = Club()
    club.clear_all()
    tab = club.ann.open_tab("/shows")
    expect shown(tab, ".badge.success") == ["3 of 3 cleared"]
    club.change(club.cy, "Cedar", it => it.tightest_curve = 900)
    expect becomes_true(5s, () => tab.is_visible("2 of 3 cleared"))
    expect tab.count(css(".badge.success")) == 0
  })
}

test "only a coordinator is offered a show's menu, and nobody a place once it's over"
    with test_tabs {
  play(() => {
    club = Club()
    address: Text = "/shows/{club.show_id}"
    tess = club.tess.open_tab(address)
    expect tess.is_visible("Submit a module") and not tess.is_visible("Manage")
    tess.close()
    wait(until_show_is_over)
    coordinator = club.coordinator.open_tab(address)
    expect coordinator.is_visible("Manage") and not coordinator.is_visible("Submit a module")
  })
}
