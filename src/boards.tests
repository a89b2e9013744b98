// These read back a show's screen. The answers were worked out by hand from sample_club.stet.
import test_tabs { BrowserTab, css }
import server/scenarios { becomes_true, wait }
import ./club { Club }
import ./main { play }
import ./sample { sample_member, with_sample }

with scenarios

// The text of each element that matches, on one line.
pub fn shown(tab: BrowserTab, selector: Str) -> List<Text> {
  tab.texts(css(selector)).map(text => text.replace("\n", " "))
}

test "the strip shows every joint, and whom it's waiting on" with test_tabs {
  play(() => {
    tab = with_sample().open_tab("/shows/sample")
    expect shown(tab, ".joint-tag") == [
      "Agreed",
      "Agreed",
      "Agreed",
      "3.5 mm off Hank Moreau",
      "Fits June Whitlock",
      "Fits Coordinator, Ivan Petrov, or Tess Okafor",
      "Tracks: 3 to 2 Omar Haddad June Whitlock",
      "Fits Gus Tanaka",
      "Fits Gus Tanaka",
      "Fits Walt Lindqvist",
      "Fits Walt Lindqvist Ivan Petrov or Tess Okafor",
    ]
    expect shown(tab, ".stats dd") == ["5 of 12", "3 of 11", "2", "20.1 m"]
    expect shown(tab, ".tile.is-approved strong")
      == ["Harbor Terminal", "Cannery Row", "Miller's Trestle", "Elkhorn Yard West", "Tunnel No. 9"]
    expect shown(tab, "tbody .badge")[3..6] == ["3 of 4 signed", "Sent back", "Cleared"]
    expect tab.attribute(css(".strip > li:nth-child(5) .lamp.is-sent_back"), "aria-label")
      == "West joint: sent back"
  })
}

test "the strip follows other people's changes" with test_tabs {
  play(() => {
    club = Club()
    club.clear_all()
    tab = club.coordinator.open_tab("/shows/{club.show_id}")
    club.change(club.bo, "Birch", it => it.west.rail_height = 8.7)
    expect becomes_true(5s, () => shown(tab, ".joint-tag") == ["0.7 mm step Bo Tess", "Agreed"])
    expect shown(tab, ".stats dd") == ["1 of 3", "1 of 2", "1", "3.6 m"]
  })
}

test "a member's desk lists what's waiting on them, and their own modules" with test_tabs {
  play(() => {
    _ = with_sample()
    tab = sample_member("hank").open_tab("/")
    expect tab.is_visible("2 things are waiting on you.")
    expect shown(tab, ".turns a") == ["Dry Gulch", "Copper Junction"]
    expect shown(tab, ".turns small")
      == ["Sign the east joint for Priya Nair", "Sent back at its west joint"]
    expect shown(tab, ".mine a") == ["Copper Junction"]
    expect shown(tab, ".mine small") == ["Waiting on Hank Moreau; June Whitlock"]
  })
}

test "a show leaves the desk once it's over" with test_tabs {
  play(() => {
    club = Club()
    wait(76h)
    tab = club.tess.open_tab("/")
    expect tab.is_visible("Nothing is waiting on you.")
      and tab.is_visible("No show is planned yet.")
    tab.click("Shows")
    expect tab.is_visible("Past shows") and tab.is_visible("0 of 3 cleared")
  })
}
