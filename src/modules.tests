import tasks
import test_tabs { BrowserTab, css }
import server/scenarios { becomes_true, kill, start, wait }
import ../share/design { End }
import ./club { Club, blank_end }
import ./main { play }
import ./tabs { shown }

with scenarios

test "a module takes the place that was asked for" {
  play(() => {
    club = Club()
    _ = club.cy.send(club.submitting("Dogwood", club.between("Alder", "Birch")))
    expect club.order() == ["Alder", "Dogwood", "Birch", "Cedar"]
  })
}

test "of three members who ask for one place at once, just one gets it" {
  play(() => {
    club = Club()
    (end, members) = (club.east_end(), [club.ann, club.bo, club.cy])
    simulate(only: [], () => {
      replies = tasks.map_index(members.size, i => {
        members[i].post_call(club.submitting("New {i}", end))
      })

      expect replies.count(reply => reply.contains("The lineup has changed")) == 2
    })

    expect club.order().size == 4
  })
}

test "a module is submitted once, even if it's sent again after the server is killed" {
  play(() => {
    club = Club()
    same_call = club.ann.with_header("idempotency-key", "k1")
    submitting = club.submitting("Dogwood", club.east_end())
    id = same_call.send(submitting)
    kill()
    start([])
    expect same_call.send(submitting) == id
    expect club.order() == ["Alder", "Birch", "Cedar", "Dogwood"]
  })
}

test "only its owner changes a module, and only they or a coordinator take it out" {
  play(() => {
    club = Club()
    for other in [club.ann, club.tess, club.coordinator] {
      expect not club.sheet_for(other, "Birch").may_change
      expect club.change(other, "Birch", it => it.length = 900) fails e and e.kind is :forbidden
    }

    withdrawing = club.taking_out("Birch")
    expect not club.sheet_for(club.tess, "Birch").may_withdraw
    expect club.tess.send(withdrawing) fails e and e.kind is :forbidden
    club.bo.send(withdrawing)
    club.coordinator.send(club.taking_out("Alder"))
    expect club.order() == ["Cedar"]
  })
}

test "a lineup holds 60 modules" {
  set_time_limit(2m)
  play(() => {
    club = Club()
    for number in 4..=60 { club.submit(club.ann, "Module {number}") }
    expect club.submit(club.ann, "One more") fails e and e.message.contains("The lineup is full")
  })
}

// ## Through the page

test "a member sees their joints and what they'd cancel, and then submits" with test_tabs {
  play(() => {
    club = Club()
    club.clear_all()
    tab = club.cy.open_tab("/shows/{club.show_id}")
    tab.click("Submit a module")
    expect tab.count(css(".consequences")) == 0 and tab.value("Name") == ""
    tab.type("Place in the lineup", "Between Alder and Birch: fits")
    tab.type("Name", "Dogwood")
    tab.type("West track 2 (mm)", "152.5")
    tab.click("Add east track")
    expect shown(tab, ".names b") == ["Alder", "Your module", "Your module", "Birch"]
    expect shown(tab, ".gap.misfit") == ["2.5 mm", "No mate"]
    expect shown(tab, ".consequences li")
      == ["Alder: east joint, by Bo", "Birch: west joint, by Ann"]

    tab.click("Submit for sign-off")
    expect tab.address() == club.address("Dogwood") and tab.is_visible("0 of 4 signed")
    expect club.order() == ["Alder", "Dogwood", "Birch", "Cedar"]
    expect club.sheet("Dogwood").module.design.east.tracks == [100, 150, 200]
  })
}

test "a mistake in the form is explained, and what was typed stays" with test_tabs {
  play(() => {
    club = Club()
    tab = club.cy.open_tab("/shows/{club.show_id}/submit")
    tab.type("Name", "Alder")
    for (position, message) in [
      ("5", "from 20 to 900 mm"), ("110", "30 mm apart"), ("150", "has that name"),
    ] {
      tab.type("West track 2 (mm)", position)
      tab.click("Submit for sign-off")
      expect tab.has_text(css("body"), message) and tab.value("Name") == "Alder"
    }

    club.submit(club.ann, "Aspen")
    expect becomes_true(5s, () => tab.value("Place in the lineup") == "-1")
  })
}

test "a half-filled submission comes back after a reload, with its place" with test_tabs {
  play(() => {
    club = Club()
    tab = club.cy.open_tab("/shows/{club.show_id}/submit")
    tab.type("Place in the lineup", "Between Alder and Birch: fits")
    tab.type("Name", "Dogwood")
    tab.type("West track 2 (mm)", "152.5")
    tab.click("Add east track")
    wait(2s)
    tab.reload()
    expect tab.value("Name") == "Dogwood"

    tab.click("Submit for sign-off")
    expect club.order() == ["Alder", "Dogwood", "Birch", "Cedar"]
    saved = club.sheet("Dogwood").module.design
    expect saved.west.tracks == [100, 152.5] and saved.east.tracks == [100, 150, 200]
  })
}

test "a reloaded form keeps a place that has no neighbor on one side, or on either" with test_tabs {
  play(() => {
    club = Club().in_new_show("Fall Meet")
    for (name, words) in [
      ("Elm", "The first module"),
      ("Fir", "At the west end, before Elm"),
      ("Gum", "At the east end, after Elm"),
    ] {
      tab = club.cy.open_tab("/shows/{club.show_id}/submit")
      tab.type("Place in the lineup", "{words}: fits")
      tab.type("Name", name)
      wait(2s)
      tab.reload()
      tab.click("Submit for sign-off")
      tab.close()
    }

    expect club.order() == ["Fir", "Elm", "Gum"]
  })
}

test "a half-made edit comes back after a reload" with test_tabs {
  play(() => {
    club = Club()
    tab = club.bo.open_tab("{club.address("Birch")}/edit")
    tab.click("Add west track")
    tab.type("West track 3 (mm)", "210")
    wait(2s)
    tab.reload()
    tab.click("Save changes")
    expect club.sheet("Birch").module.design.west.tracks == [100, 150, 210]
  })
}

test "an edit can still be read if its module is taken out" with test_tabs {
  play(() => {
    club = Club()
    tab = club.bo.open_tab("{club.address("Birch")}/edit")
    tab.type("West track 2 (mm)", "152.5")
    club.coordinator.send(club.taking_out("Birch"))
    wait(5s)
    expect tab.is_visible("That module is no longer in the lineup.") and tab.is_visible("152.5")
  })
}

test "a module isn't taken out if it's edited while that request is on its way" with test_tabs {
  play(() => {
    club = Club()
    tab = club.coordinator.open_tab(club.address("Birch"))
    tab.click("Take out")
    tab.set_network(:late_request(2s))
    tab.click("Take it out")
    club.change(club.bo, "Birch", it => it.length = 900)
    wait(10s)
    expect tab.has_text(css("#notices"), "this has changed since you saw it")
    expect club.order() == ["Alder", "Birch", "Cedar"]
  })
}

test "a form starts afresh once it's been saved or canceled" with test_tabs {
  play(() => {
    club = Club()
    (address, length, ending) = each(
      ("/shows/{club.show_id}/submit", "1200", "Submit for sign-off"),
      ("/shows/{club.show_id}/submit", "1200", "Cancel"),
      ("{club.address("Birch")}/edit", "900", "Save changes"),
      ("{club.address("Birch")}/edit", "1200", "Cancel"),
    )

    tab = club.bo.open_tab(address)
    tab.type("Name", "Dogwood")
    tab.type("Length (mm)", "900")
    wait(2s)
    tab.click(ending)
    tab.visit(address)
    expect tab.value("Length (mm)") == length and not tab.is_visible("Continue here")
  })
}

test "an owner is warned of just the approvals that their edit cancels" with test_tabs {
  play(() => {
    club = Club()
    club.clear_all()
    tab = club.bo.open_tab(club.address("Birch"))
    tab.click("Edit module")
    tab.type("Length (mm)", "1500")
    expect tab.count(css(".consequences")) == 0
    tab.type("West track 1 (mm)", "100.4")
    expect shown(tab, ".consequences li") == [
      "Alder: east joint, by Bo",
      "Birch: track inspection, by Tess",
      "Birch: west joint, by Ann",
    ]
    expect shown(tab, ".consequences b") == ["This will cancel 3 approvals"]
    tab.click("Save changes")
    expect shown(tab, ".line .badge") == ["Ready to sign", "Approved", "Not yet", "Approved"]
  })
}

test "an approval that's already canceled isn't warned of again" with test_tabs {
  play(() => {
    club = Club()
    club.clear_all()
    club.change(club.bo, "Birch", it => it.tightest_curve = 900)
    tab = club.bo.open_tab("{club.address("Birch")}/edit")
    tab.type("Track bus (AWG)", "12")
    expect shown(tab, ".consequences li") == ["Birch: wiring inspection, by Walt"]
  })
}

test "the form names each place, and points out what's out of tolerance as it's typed"
    with test_tabs {
  play(() => {
    club = Club()
    tab = club.cy.open_tab("/shows/{club.show_id}/submit")
    tab.type("Place in the lineup", "At the west end, before Alder: fits")
    expect shown(tab, ".names b") == ["Your module", "Alder"]
    tab.type("Place in the lineup", "At the east end, after Cedar: fits")
    expect shown(tab, ".names b") == ["Cedar", "Your module"] and tab.count(css(".faults")) == 0

    tab.type("Tightest curve's radius (mm)", "749")
    tab.type("Track bus (AWG)", "16")
    tab.type("East rail height (mm)", "9.1")
    expect shown(tab, ".faults p") == [
      "The 749 mm curve is tighter than the club's 750 mm.",
      "The 16 AWG bus is thinner than the club's 14 AWG.",
      "The east rails are 9.1 mm high, outside 7.0 to 9.0 mm.",
    ]
  })
}

// ## Ends that have no tracks

fn remove_both_tracks(tab: BrowserTab, side: Str) {
  for _ in 0..2 { tab.click("Remove last {side} track") }
}

// Ann adds Terminal at the east end, with no east tracks. This gives her tab, on its sheet.
fn submit_terminal(club: Club) -> BrowserTab {
  tab = club.ann.open_tab("/shows/{club.show_id}/submit")
  tab.type("Name", "Terminal")
  tab.type("East rail height (mm)", "0")
  remove_both_tracks(tab, "east")
  expect not tab.is_visible("East rail height (mm)") and tab.count(css(".faults")) == 0
  tab.click("Submit for sign-off")
  tab
}

test "an end has no rail height until a track is added, and is then held to it" with test_tabs {
  play(() => {
    club = Club()
    tab = submit_terminal(club)
    expect shown(tab, "#step-track dd") == ["All straight", "100.0, 150.0 mm", "8.0 mm", "None"]
    club.tess.send(club.deciding("Terminal", :track))

    tab.click("Edit module")
    tab.click("Add east track")
    expect tab.value("East rail height (mm)") == "8.0"
    tab.type("East rail height (mm)", "")
    tab.click("Save changes")
    expect club.sheet("Terminal").module.design.east.tracks.is_empty()

    tab.type("East rail height (mm)", "0")
    tab.click("Save changes")
    expect shown(tab, "#step-track .change") == ["East tracks used to be: None"]
    expect club.tess.send(club.deciding("Terminal", :track)) fails e
      and e.message.ends_with("The east rails are 0.0 mm high, outside 7.0 to 9.0 mm.")
  })
}

test "a blank end doesn't fit tracks, and fits another blank end once both are signed for"
    with test_tabs {
  play(() => {
    club = Club()
    club.clear_all()
    submit_terminal(club).close()
    club.submit(club.bo, "Yard")
    club.inspect("Yard")
    tab = club.bo.open_tab(club.address("Yard"))
    expect shown(tab, ".faults p") == [
      "The track at 100.0 mm has nothing to meet.",
      "The track at 150.0 mm has nothing to meet.",
    ]
    expect shown(tab, ".gap") == ["No mate", "No mate"] and shown(tab, ".profile text") == ["8.0"]

    tab.click("Edit module")
    remove_both_tracks(tab, "west")
    tab.click("Save changes")
    expect tab.count(css(".faults, .gap, .profile")) == 0
    expect shown(tab, ".change") == ["West tracks used to be: 100.0, 150.0 mm"]

    for name in ["Terminal", "Yard"] { club.inspect(name) }
    club.ann.send(club.deciding("Yard", :west))
    tab.visit("/shows/{club.show_id}")
    expect shown(tab, ".joint-tag")[3] == "Fits Bo"
    club.bo.send(club.deciding("Terminal", :east))
    expect becomes_true(5s, () => shown(tab, ".joint-tag")[3] == "Agreed")
  })
}

test "an end that's been made blank is still blank after a reload" with test_tabs {
  play(() => {
    club = Club()
    tab = club.bo.open_tab("{club.address("Birch")}/edit")
    remove_both_tracks(tab, "west")
    wait(2s)
    tab.reload()
    expect not tab.is_visible("West rail height (mm)")
    tab.click("Save changes")
    expect club.sheet("Birch").module.design.west.tracks.is_empty()
  })
}

test "a height that's being typed goes if the end's tracks are removed elsewhere" with test_tabs {
  play(() => {
    club = Club()
    tab = club.bo.open_tab("{club.address("Birch")}/edit")
    tab.type("West rail height (mm)", "8.4")
    tab.type("Length (mm)", "900")
    club.change(club.bo, "Birch", it => it.west = blank_end)
    wait(5s)

    // The first press only tells them that the module has changed.
    tab.click("Save changes")
    wait(1s)
    tab.click("Save changes")
    saved = club.sheet("Birch").module.design
    expect saved.length == 900 and saved.west == blank_end
  })
}

test "a height is kept while an end's tracks are removed and added again" with test_tabs {
  play(() => {
    club = Club()
    tab = club.bo.open_tab("{club.address("Birch")}/edit")
    tab.type("West rail height (mm)", "8.4")
    remove_both_tracks(tab, "west")
    tab.click("Add west track")
    tab.click("Save changes")
    expect club.sheet("Birch").module.design.west == End { tracks: [100], rail_height: 8.4 }
  })
}

test "a request can't leave out the height of an end that has tracks" {
  play(() => {
    club = Club()
    call = club.ann.new_call(club.submitting("Elm", club.east_end()))
    reply = club.ann.post(
      "/_calls/modules/submit",
      call.body.replace(`"rail_height":8.0`, `"rail_height":null`),
    )
    expect reply.contains("Give a rail height") and club.order().size == 3
  })
}
