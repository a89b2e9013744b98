// These check where things are drawn, so most of them run in Chromium. No two ends in the lineup
// are alike, so a joint that's drawn from the wrong end, or the wrong way round, reads differently.
import calls { Edit }
import test_tabs { BrowserTab, css }
import server/scenarios { TestClient }
import ../share/design { End, Tracks }
import ./account
import ./club { Club }
import ./main { play }
import ./tabs { drag_east, shown }

with scenarios

fn uneven_club() -> Club {
  club = Club()
  set_ends(
    club,
    club.ann,
    "Alder",
    End { tracks: [70], rail_height: 7.2 },
    End { tracks: [100, 150], rail_height: 8 },
  )
  set_ends(
    club,
    club.bo,
    "Birch",
    End { tracks: [99.6, 153.5, 200], rail_height: 8.9 },
    End { tracks: [103, 151.5], rail_height: 8.2 },
  )
  set_ends(
    club,
    club.cy,
    "Cedar",
    End { tracks: [101, 149], rail_height: 7.7 },
    End { tracks: [230], rail_height: 7.5 },
  )
  club
}

fn set_ends(club: Club, owner: TestClient, name: Str, west: End, east: End) {
  club.change(owner, name, design => {
    design.west = west
    design.east = east
  })
}

// The name, the tracks and the rail height that are drawn on each side, from top to bottom.
fn sides(tab: BrowserTab, within: Str) -> List<Text> {
  drawing = tab.bounding_box(css("{within} .joint svg"))
  middle = drawing.x + drawing.width / 2.0
  parts = "{within} .names b, {within} .track, {within} .profile"
  (texts, boxes) = (shown(tab, parts), tab.bounding_boxes(css(parts)))
  downward =
    List.filled_by(boxes.size, i => i).sorted_by(i => boxes[i].y.to_int_clamped(-9999, 9999))
  left = downward.filter(i => boxes[i].x + boxes[i].width <= middle)
  right = downward.filter(i => boxes[i].x >= middle)
  [left.map(i => texts[i]).join(" "), right.map(i => texts[i]).join(" ")]
}

test "a joint has its west module on the left, on both of its sheets" with test_tabs {
  play(() => {
    club = uneven_club()
    for (name, within) in [("Alder", "#step-east"), ("Birch", "#step-west")] {
      tab = club.ann.open_tab(club.address(name))
      expect sides(tab, within) == ["Alder 150.0 100.0 8.0", "Birch 200.0 153.5 99.6 8.9"]
      expect tab.attribute(css("{within} svg[role=img]"), "aria-label")
        == "Alder meets Birch. Tracks: 2 to 3."

      // Birch's rails are the higher ones.
      rails = tab.bounding_boxes(css("{within} .profile .rail"))
        .sorted_by(it => it.x.to_int_clamped(0, 9999))
      expect rails[1].y < rails[0].y

      // The measurement's lines lead down to the west track, and up to the east one.
      expect tab.attribute(css("{within} svg > g:nth-of-type(2) .gap path"), "d")
        == "M190 7 H240 V-7 H290"
    }
  })
}

test "a mismatch is marked once it's past its own tolerance" with test_tabs {
  play(() => {
    club = uneven_club()
    tab = club.cy.open_tab(club.address("Birch"))
    expect shown(tab, "#step-east .gap.misfit") == ["2.5 mm", "2.0 mm"]
    expect shown(tab, "#step-east .gap.is-approved") == ["0.5 mm"]
    expect shown(tab, "#step-east .faults p") == [
      "The tracks at 103.0 and 101.0 mm miss by 2.0 mm.",
      "The tracks at 151.5 and 149.0 mm miss by 2.5 mm.",
    ]
    expect tab.has_text(css("#step-east figcaption"), "miss by 1.0 mm, and rail heights by 0.5 mm")

    club.change(club.bo, "Birch", it => it.east = End { tracks: [102, 150.1], rail_height: 8.3 })
    tab.reload()
    expect shown(tab, "#step-east .gap.misfit") == ["1.1 mm", "0.6 mm"]
    expect shown(tab, "#step-east .gap.is-approved") == ["1.0 mm"]
  })
}

test "tracks that meet are drawn in line, whatever the others do" with test_tabs {
  miss = "The tracks at"
  cases: List<(Tracks, Tracks, List<Text>, List<Text>, Text)> = [
    (
      [100, 150],
      [150, 200],
      ["No mate", "In line", "No mate"],
      [unmet("100.0"), unmet("200.0")],
      "2 unmatched",
    ),
    (
      [100, 150],
      [151, 200],
      ["No mate", "1.0 mm", "No mate"],
      [unmet("100.0"), unmet("200.0")],
      "2 unmatched",
    ),
    (
      [100, 150],
      [151.1, 200],
      ["50.0 mm", "51.1 mm"],
      ["{miss} 100.0 and 151.1 mm miss by 51.1 mm.", "{miss} 150.0 and 200.0 mm miss by 50.0 mm."],
      "51.1 mm off",
    ),
    (
      [100, 150],
      [100.5, 160],
      ["10.0 mm", "0.5 mm"],
      ["{miss} 150.0 and 160.0 mm miss by 10.0 mm."],
      "10.0 mm off",
    ),
    (
      [100, 150, 400],
      [150, 200],
      ["200.0 mm", "In line", "No mate"],
      [unmet("100.0"), "{miss} 400.0 and 200.0 mm miss by 200.0 mm."],
      "Tracks: 3 to 2",
    ),
    (
      [100, 150, 400],
      [150, 200, 300],
      ["100.0 mm", "No mate", "In line", "No mate"],
      [unmet("100.0"), unmet("200.0"), "{miss} 400.0 and 300.0 mm miss by 100.0 mm."],
      "2 unmatched",
    ),
  ]

  (birchs, cedars, gaps, faults, tag) = each(cases)
  play(() => {
    club = Club()
    club.change(club.bo, "Birch", it => it.east.tracks = birchs)
    club.change(club.cy, "Cedar", it => it.west.tracks = cedars)
    tab = club.cy.open_tab(club.address("Birch"))
    expect shown(tab, "#step-east .gap") == gaps + ["Level"]
    expect shown(tab, "#step-east .faults p") == faults
    tab.visit("/shows/{club.show_id}")
    expect shown(tab, ".joint-tag.misfit b") == [tag]
  })
}

fn unmet(track: Str) -> Text { "The track at {track} mm has nothing to meet." }

test "a module's own tracks run through it, even if they shift by a track's spacing"
    with test_tabs {
  play(() => {
    club = Club()
    club.change(club.cy, "Cedar", it => it.east.tracks = [150, 200])
    tab = club.cy.open_tab("/shows/{club.show_id}")
    expect tab.count(css(".strip > li:last-child .track-plan .rails")) == 2
  })
}

const west_fields = ".pairs > .card:nth-child(3)"
const east_fields = ".pairs > .card:nth-child(4)"

test "a form draws each end against the neighbor's end that it would meet" with test_tabs {
  play(() => {
    club = uneven_club()
    tab = club.bo.open_tab("{club.address("Birch")}/edit")
    expect sides(tab, west_fields) == ["Alder 150.0 100.0 8.0", "Your module 200.0 153.5 99.6 8.9"]
    expect sides(tab, east_fields) == ["Your module 151.5 103.0 8.2", "Cedar 149.0 101.0 7.7"]

    tab.visit("/shows/{club.show_id}/submit")
    tab.type("Place in the lineup", "Between Birch and Cedar: 1 doesn't fit")
    expect sides(tab, west_fields) == ["Birch 151.5 103.0 8.2", "Your module 150.0 100.0 8.0"]
    expect sides(tab, east_fields) == ["Your module 150.0 100.0 8.0", "Cedar 149.0 101.0 7.7"]
  })
}

test "the strip draws each module's tracks from its west end to its east" with test_tabs {
  play(() => {
    club = uneven_club()
    tab = club.coordinator.open_tab("/shows/{club.show_id}")

    // The plans span 40 to 260 mm in 44 units, with the front at the bottom, so y is (260 - mm)
    // / 5.
    alder = ".strip > li:first-child .track-plan"
    expect tab.attribute(css("{alder} path:nth-of-type(2)"), "d") == "M0 38 C70 38 70 32 140 32"
    expect tab.attribute(css("{alder} path:nth-of-type(4)"), "d") == "M140 22 H45 m0 -3 v6"

    // A tag gives the worst mismatch.
    expect shown(tab, ".joint-tag.misfit b") == ["Tracks: 2 to 3", "2.5 mm off"]
  })
}

test "a joint's lamp points toward that joint" with test_tabs {
  play(() => {
    club = Club()
    tab = club.bo.open_tab(club.address("Birch"))

    // The arrowhead's tip is at x = 5 in the first, and at 19 in the second.
    expect tab.attribute(css("#step-west .lamp path"), "d") == "M12 19l-7-7 7-7M19 12H5"
    expect tab.attribute(css("#step-east .lamp path"), "d") == "M5 12h14M12 5l7 7-7 7"
  })
}

// ## Long names on a phone

test "a sheet's heading shows the whole of a long name on a phone" with test_tabs {
  play(() => {
    (club, name) = (Club(), "ChesapeakeAndOhioThurmondCoalingTowerNo2")
    club.submit(club.ann, name)
    tab = club.ann.open_tab(club.address(name))
    tab.resize(390, 800)
    heading = tab.bounding_box(css("h1"))
    expect tab.has_text(css("h1"), name) and heading.x + heading.width <= 390.0
    expect not tab.overflows_horizontally(css("html, h1"))
  })
}

// Each name is as long as it may be, in the widest letter, with nowhere to break a line.
fn club_with_widest_names() -> (Club, Text) {
  (club, name) = (Club(), "W".repeat(40))
  club.clear_all()
  club.coordinator.send(club.locking("Alder", "Birch"))
  club.change(club.bo, "Birch", it => {
    it.name = name
    it.west.rail_height = 8.2
  })

  _ = club.bo.send(Server.account.rename(Edit.of("Bo", name)))
  club.appoint(name, :coordinator)
  _ = club.bo.send(club.editing_show(it => {
    it.name = "W".repeat(60)
    it.venue = "W".repeat(100)
  }))

  (club, name)
}

fn expect_fits_a_phone(tab: BrowserTab) {
  headings = css("h1, h2, h3")
  expect tab.bounding_boxes(headings).all(it => it.x >= 0.0 and it.x + it.width <= 390.0)
  expect not tab.overflows_horizontally(headings)
  expect not tab.overflows_horizontally(css("html, dialog"))
}

test "no name cuts a heading off, or makes a screen scroll sideways on a phone" with test_tabs {
  set_time_limit(3m)
  play(() => {
    (club, name) = club_with_widest_names()
    (show, sheet) = ("/shows/{club.show_id}", club.address(name))
    tab = club.bo.open_tab("/")
    tab.resize(390, 800)
    for address in [
      "/",
      "/shows",
      show,
      "{show}/submit",
      "{show}/modules/gone",
      sheet,
      "{sheet}/edit",
      club.address("Alder"),
      "/people",
      "/account",
    ] {
      tab.visit(address)
      expect_fits_a_phone(tab)
    }

    for (address, button) in [
      (sheet, "Take out"),
      (sheet, "Hand over"),
      (club.address("Alder"), "Hand over"),
    ] {
      tab.visit(address)
      tab.click(button)
      expect_fits_a_phone(tab)
    }

    for item in ["Reorder the lineup", "Delete the show"] {
      tab.visit(show)
      tab.click("Manage")
      tab.click(item)
      expect_fits_a_phone(tab)
    }

    // This order parts the lock, and the warning names both modules.
    tab.visit(show)
    tab.click("Manage")
    tab.click("Reorder the lineup")
    drag_east(tab, 1, 1)
    expect tab.has_text(css(".parted"), name)
    expect_fits_a_phone(tab)
  })
}
