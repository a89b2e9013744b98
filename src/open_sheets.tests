// Things change while a signer has a module's sheet open.
import test_tabs { BrowserTab, css }
import server/scenarios { TestClient, wait }
import ../share/design { Millimeters }
import ../share/subject { Step }
import ./clients { invited }
import ./club { Club }
import ./lineup { Verdict }
import ./main { play }
import ./tabs { shown }

with scenarios

fn says_details_changed(tab: BrowserTab) -> Bool {
  tab.has_text(css("body"), "These details have changed since you looked, so nothing was saved.")
}

test "an approval that an edit made possible takes a second press" with test_tabs {
  play(() => {
    club = Club()
    club.change(club.bo, "Birch", it => it.tightest_curve = 600)
    club.tess.send(club.deciding("Birch", :track, :sent_back, "Ease the curve."))
    club.change(club.bo, "Birch", it => it.tightest_curve = 700)
    tab = club.tess.open_tab(club.address("Birch"))
    expect shown(tab, "#step-track button") == ["Send back"]

    club.change(club.bo, "Birch", it => {
      it.tightest_curve = 900
      it.west.tracks = [120, 170]
      it.east.tracks = [120, 170]
    })

    wait(5s)
    before = club.board(club.tess)
    tab.click("Approve track inspection")
    expect club.board(club.tess) == before
    expect says_details_changed(tab)

    tab.click("Approve track inspection")
    expect club.statuses("Birch") == "approved ready held held" and not says_details_changed(tab)
  })
}

test "so does a neighbor's, even if they made the edit themselves on another device"
    with test_tabs {
  play(() => {
    club = Club()
    club.change(club.ann, "Alder", it => it.east.tracks = [100, 153])
    club.inspect("Birch")
    tab = club.ann.open_tab(club.address("Alder"))
    tab.click("Birch (Bo) →")
    club.change(club.ann, "Alder", it => it.east.tracks = [100, 150])
    wait(5s)
    tab.click("Approve west joint")
    expect club.line("Birch", :west).signature is none
    expect says_details_changed(tab)

    tab.click("Approve west joint")
    expect club.statuses("Birch") == "approved approved approved ready"
  })
}

test "an approval that an earlier one made possible takes one press" with test_tabs {
  play(() => {
    club = Club()
    tab = club.walt.open_tab(club.address("Birch"))
    club.tess.send(club.deciding("Birch", :track))
    wait(5s)
    tab.click("Approve wiring inspection")
    expect club.statuses("Birch") == "approved approved ready ready"
  })
}

test "a double click doesn't count as the second press" with test_tabs {
  play(() => {
    club = Club()
    club.change(club.bo, "Birch", it => it.tightest_curve = each(700, 800))
    tab = club.tess.open_tab(club.address("Birch"))
    club.change(club.bo, "Birch", it => it.tightest_curve = 900)
    wait(5s)
    tab.double_click("Approve track inspection")
    expect club.line("Birch", :track).signature is none and says_details_changed(tab)
  })
}

test "a reason that was typed before the change is kept for the second press" with test_tabs {
  play(() => {
    club = Club()
    tab = club.tess.open_tab(club.address("Birch"))
    tab.click("Send back track inspection")
    tab.type("What needs to change?", "A rail is loose.")
    club.change(club.bo, "Birch", it => it.tightest_curve = 700)
    wait(5s)
    tab.click("Send it back")
    expect club.line("Birch", :track).signature is none and says_details_changed(tab)

    tab.click("Send it back")
    expect club.line("Birch", :track).signature?.note == "A rail is loose."
  })
}

test "a press that was refused for an edit on its way works the second time" with test_tabs {
  play(() => {
    club = Club()
    tab = club.tess.open_tab(club.address("Birch"))
    tab.set_network(:late_request(2s))
    tab.click("Approve track inspection")
    tab.set_network(:ok)
    club.change(club.bo, "Birch", it => it.tightest_curve = 800)
    wait(5s)
    expect club.line("Birch", :track).signature is none and says_details_changed(tab)

    tab.click("Approve track inspection")
    expect club.statuses("Birch") == "approved ready held held"
  })
}

test "a sheet that Back shows as it was, and then brings up to date, stops a press" with test_tabs {
  play(() => {
    club = Club()
    tab = club.tess.open_tab(club.address("Birch"))
    tab.click("Desk")
    club.change(club.bo, "Birch", it => it.tightest_curve = 800)
    tab.set_network(:offline)
    tab.back()
    expect tab.is_visible("All straight")
    tab.set_network(:ok)
    wait(10s)
    tab.click("Approve track inspection")
    expect club.line("Birch", :track).signature is none and says_details_changed(tab)

    tab.click("Approve track inspection")
    expect club.statuses("Birch") == "approved ready held held"
  })
}

test "a sheet that's opened after the change takes one press" with test_tabs {
  play(() => {
    club = Club()
    tab = club.tess.open_tab(club.address("Birch"))
    club.change(club.bo, "Birch", it => it.tightest_curve = 800)
    wait(5s)
    tab.click("← Alder (Ann)")
    club.change(club.bo, "Birch", it => it.tightest_curve = 900)
    wait(5s)
    tab.click("Approve track inspection")
    tab.click("Birch (Bo) →")
    wait(1s)
    tab.click("Approve track inspection")
    expect ["Alder", "Birch"].all(name => club.line(name, :track).status is :approved)
  })
}

test "another inspector's decision stops one press, with or without an edit" with test_tabs {
  is_edited = each(false, true)
  play(() => {
    (club, (tom, _)) = (Club(), invited("Tom", :track_inspector))
    tab = club.tess.open_tab(club.address("Birch"))
    if is_edited { club.change(club.bo, "Birch", it => it.tightest_curve = 900) }
    tom.send(club.deciding("Birch", :track, :sent_back, "A rail is loose."))
    wait(5s)
    tab.click("Approve track inspection")
    expect club.line("Birch", :track).signature?.signer == "Tom"
    expect says_details_changed(tab) == is_edited

    tab.click("Approve track inspection")
    expect club.line("Birch", :track).signature?.signer == "Tess"
  })
}

// ## Any run of changes and decisions

// One inspector has Birch's sheet open, and owns the modules beside it, so three steps are theirs.
// `untold` has those whose details they've watched change, and haven't been told of.
data Sitting { club: Club, signer: TestClient, tab: BrowserTab, untold: Set<Step> = Set() }

// Each measurement takes three values, so that it's often changed back.
type Value = bad | usual | other

type Alteration = curve(Value) | bus(Value) | west_tracks(Value) | east_rails(Value) | length
type Happening = altered(Alteration) | neighbor_comes_or_goes | long_pause

// If there's a `meanwhile`, that happens while the decision is on its way.
data Round { first: Happening, step: Step, verdict: Verdict, meanwhile: Alteration? }
type Rounds = List<Round> where it.size <= 6

fn Sitting.alter(self, alteration: Alteration) {
  (owner, name) = if alteration is :west_tracks(_) {
    (@signer, "Alder")
  } else {
    (@club.bo, "Birch")
  }

  @club.change(owner, name, it => match alteration {
    :curve(value) => it.tightest_curve = [700, 800, 900][Int(value)]
    :bus(value) => it.wiring.bus_gauge = [16, 14, 12][Int(value)]
    :west_tracks(value) => it.east.tracks[1] = Millimeters.units([1530, 1500, 1505][Int(value)])
    :east_rails(value) => it.east.rail_height = Millimeters.units([89, 80, 82][Int(value)])
    :length => it.length += 100
  })
}

// This goes by what's on the screen.
fn Sitting.details(self, step: Step) -> List<Text> {
  shown(@tab, "#step-{step.name} :is(dd, .names b, .track text, .profile text)")
}

fn Sitting.watch(edit self, happening: Happening) {
  before = Step.all.map(step => @details(step))
  match happening {
    :altered(alteration) => @alter(alteration)
    :neighbor_comes_or_goes if @club.order().has("Cedar") => @signer.send(@club.taking_out("Cedar"))
    :neighbor_comes_or_goes => @club.submit(@signer, "Cedar")
    :long_pause => wait(11m)
  }

  wait(5s)
  for step in Step.all {
    if @details(step) != before[Int(step)] { _ = @untold.add(step) }
  }
}

// Does nothing if the sheet doesn't offer that decision.
fn Sitting.decide(edit self, step: Step, verdict: Verdict, meanwhile: Alteration? = none) {
  (tab, name) = (copy @tab, step.title.lower_ascii())
  button = if verdict is :approved { "Approve {name}" } else { "Send back {name}" }
  wait(5s)

  // A refusal leaves its form open, or a notice if the form has gone since.
  if tab.is_visible("Cancel") { tab.click("Cancel") }
  for _ in 0..tab.count(css("#notices button")) {
    tab.click(css("#notices > :first-child button"))
    wait(1s)
  }

  if not tab.is_visible(button) { return }

  before = @club.line("Birch", step).review.signature_id
  if verdict is :sent_back {
    tab.click(button)
    tab.type("What needs to change?", "It's loose.")
  }

  if meanwhile is not none { tab.set_network(:late_request(2s), optional: true) }
  tab.click(if verdict is :approved { button } else { "Send it back" })
  was_told_at_once = says_details_changed(tab)
  if was_told_at_once { expect @untold.swap_remove(step) }
  tab.set_network(:ok)
  if meanwhile is some(alteration) { @watch(:altered(alteration)) }

  is_stopped = was_told_at_once or @untold.swap_remove(step)
  expect says_details_changed(tab) == is_stopped

  // An edit that overtakes the decision may instead cancel an earlier step's approval.
  is_held = meanwhile is not none and tab.has_text(css("body"), "has to be passed first")
  expect (@club.line("Birch", step).review.signature_id == before) == (is_stopped or is_held)
}

test "a decision is saved unless its details changed on the sheet, and the signer is told once" (
  is_wiring_inspector: Bool,
  rounds: Rounds,
) with test_tabs {
  set_time_limit(5m)
  play(() => {
    club = Club.with_no_modules()
    (signer, colleague, theirs) = if is_wiring_inspector {
      (club.walt, club.tess, Step.track)
    } else {
      (club.tess, club.walt, Step.wiring)
    }

    club.submit(signer, "Alder")
    club.submit(club.bo, "Birch")
    club.submit(signer, "Cedar")
    club.change(club.bo, "Birch", it => it.tightest_curve = 700)
    var sitting = Sitting { club, signer, tab: signer.open_tab(club.address("Birch")) }
    for round in rounds {
      sitting.watch(round.first)
      _ = colleague.post_call(club.deciding("Birch", theirs))
      sitting.decide(round.step, round.verdict, meanwhile: round.meanwhile)
    }

    // Whatever happened, the module can be mended, and then two presses are enough for each step.
    for mending in [Alteration.curve(:usual), :bus(:usual), :west_tracks(:usual)] {
      sitting.watch(:altered(mending))
    }

    for step in [Step.track, :wiring, :west] {
      if step == theirs { colleague.send(club.deciding("Birch", theirs)) }
      for _ in 0..2 { sitting.decide(step, :approved) }
      expect club.line("Birch", step).status is :approved
    }

    for verdict in Verdict.all { sitting.decide(:east, verdict) }
  })
}
