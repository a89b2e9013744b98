// These use a module's sheet, as its signers and its owner would.
import calls { Edit }
import test_tabs { css }
import server/scenarios { becomes_true, wait }
import ../share/subject { Step }
import ./account
import ./club { Club }
import ./main { play }
import ./tabs { shown }

with scenarios

test "a neighbor sees the two ends face to face, with each mismatch measured" with test_tabs {
  play(() => {
    club = Club()
    club.change(club.bo, "Birch", it => it.west.tracks = [99.6, 153.5, 200])
    club.change(club.bo, "Birch", it => it.west.rail_height = 8.9)
    tab = club.ann.open_tab(club.address("Birch"))
    expect shown(tab, "#step-west .names b") == ["Alder", "Birch"]
    expect shown(tab, "#step-west .track text") == ["200.0", "150.0", "153.5", "100.0", "99.6"]
    expect shown(tab, "#step-west .profile text") == ["8.0", "8.9"]
    expect shown(tab, "#step-west .gap.misfit") == ["No mate", "3.5 mm", "0.9 mm"]
    expect shown(tab, "#step-west .gap.is-approved") == ["0.4 mm"]

    // The track that's further back is drawn higher.
    expect tab.attribute(css("#step-west .track", text: "153.5"), "transform")
      == "translate(0 -7.0)"
    expect shown(tab, "#step-east .names b") == ["Birch", "Cedar"]
    expect shown(tab, "#step-east .gap") == ["In line", "In line", "Level"]
  })
}

test "an inspector sends a module back, its owner replies, and it's approved" with test_tabs {
  play(() => {
    club = Club()
    club.tess.send(club.deciding("Birch", :track))
    walt = club.walt.open_tab(club.address("Birch"))
    expect shown(walt, "#step-wiring dd") == ["DCC", "14 AWG", "Powerpole", "None"]
    walt.click("Send back wiring inspection")
    walt.type("What needs to change?", "A feeder is loose.")
    walt.click("Send it back")

    bo = club.bo.open_tab(club.address("Birch"))
    expect bo.is_visible("A feeder is loose.") and bo.is_visible("Waiting on you.")
    bo.type("Reply about the wiring inspection", "Soldered it.")
    bo.click("Ask for another look")
    expect bo.is_visible("Waiting on Walt.")

    expect becomes_true(5s, () => walt.is_visible("Soldered it."))
    wait(1s)
    walt.set_network(each(:ok, :lost_reply(1)))
    walt.click("Approve wiring inspection")
    expect becomes_true(45s, () => walt.is_visible("2 of 4 signed"))
    expect not walt.has_text(css("body"), "nothing was saved")
  })
}

test "an owner's reply can still be read after the joint changes" with test_tabs {
  play(() => {
    club = Club()
    club.inspect("Birch")
    club.ann.send(club.deciding("Birch", :west, :sent_back, "The end plate is warped."))
    club.bo.send(club.asking_again("Birch", :west, "I've planed it."))
    tab = club.ann.open_tab(club.address("Birch"))
    expect shown(tab, "#step-west .change").is_empty()

    club.change(club.ann, "Alder", it => it.east.rail_height = 8.1)
    tab.reload()
    expect shown(tab, "#step-west blockquote") == ["The end plate is warped.", "I've planed it."]
    expect shown(tab, "#step-west .change") == ["West side's rail height used to be: 8.0 mm"]
  })
}

test "an approval that's overtaken by an edit is refused, and the signer is told" with test_tabs {
  play(() => {
    club = Club()
    tess = club.tess.open_tab(club.address("Birch"))
    tess.set_network(:late_request(2s))
    tess.click("Approve track inspection")
    club.change(club.bo, "Birch", it => it.tightest_curve = 800)
    expect becomes_true(10s, () => tess.has_text(css("body"), "These details have changed"))
    expect club.statuses("Birch") == "ready held held held"
  })
}

test "a canceled signature says what has changed" with test_tabs {
  play(() => {
    club = Club()
    club.clear_all()
    club.change(club.bo, "Birch", it => it.west.tracks = [100.5, 150])
    tab = club.tess.open_tab(club.address("Birch"))
    expect shown(tab, ".line .badge") == ["Ready to sign", "Approved", "Not yet", "Approved"]
    expect shown(tab, "#step-track dd")
      == ["All straight", "100.5, 150.0 mm", "8.0 mm", "100.0, 150.0 mm", "8.0 mm"]
    expect shown(tab, "#step-track .change") == ["West tracks used to be: 100.0, 150.0 mm"]
  })
}

test "a step that nobody can approve reads as out of tolerance, and still waits on its signer"
    with test_tabs {
  play(() => {
    club = Club()
    club.clear_all()
    club.change(club.bo, "Birch", it => it.west.tracks = [100, 152])
    tab = club.cy.open_tab(club.address("Alder"))
    expect shown(tab, ".line .badge") == ["Approved", "Approved", "Out of tolerance"]
    expect shown(tab, ".line:has(.lamp.is-out_of_tolerance) .waiting")
      == ["Waiting on Bo. It can't be approved while it's out of tolerance."]

    // Birch's own side of that joint has to wait for its track inspection.
    tab.visit(club.address("Birch"))
    expect shown(tab, ".line .badge") == ["Ready to sign", "Approved", "Not yet", "Approved"]

    tab.visit("/shows/{club.show_id}")
    expect tab.attribute(css(".strip .lamp.is-out_of_tolerance"), "aria-label")
      == "East joint: out of tolerance"
    expect shown(tab, ".lamp-key li:has(.is-out_of_tolerance)") == ["Out of tolerance"]
  })
}

test "an inspection that's out of tolerance still says which inspector the club lacks" {
  play(() => {
    club = Club()
    club.submit(club.tess, "Tamarack")
    club.change(club.tess, "Tamarack", it => it.tightest_curve = 749)
    line = club.line("Tamarack", :track)
    expect line.status is :out_of_tolerance and line.waiting_on == ["a new track inspector"]
  })
}

test "taking a module out leaves its neighbors to sign for their new joint" with test_tabs {
  play(() => {
    club = Club()
    club.clear_all()
    tab = club.bo.open_tab(club.address("Birch"))
    tab.click("Take out")
    tab.click("Take it out")
    expect shown(tab, ".joint-tag") == ["Fits Cy Ann"]
  })
}

test "a sheet says who signed each step, and whom the rest are waiting on" with test_tabs {
  play(() => {
    club = Club()
    club.change(club.cy, "Cedar", it => {
      it.tightest_curve = 800
      it.wiring.note = "The lights have their own bus."
    })

    club.submit(club.cy, "Cypress")
    club.tess.send(club.deciding("Cedar", :track))
    tab = club.ann.open_tab(club.address("Cedar"))
    expect shown(tab, "hgroup p") == ["Cy · 1200 mm long · No. 3 in Spring Meet"]
    expect shown(tab, "#step-track dd")[0] == "800 mm radius"
    expect shown(tab, "#step-wiring dd")[3] == "The lights have their own bus."
    expect shown(tab, ".waiting") == [
      "Waiting on Walt.",
      "An earlier inspection is waiting on Walt.",
      "An earlier inspection is waiting on Walt.",
    ]

    club.walt.send(club.deciding("Cedar", :wiring))
    club.bo.send(club.deciding("Cedar", :west, :sent_back, "The end plate is warped."))
    tab.reload()
    expect shown(tab, ".signed-by").map(it => Text(it.cut_text(" by ").0))
      == ["Approved", "Approved", "Sent back"]
    expect shown(tab, ".signed-by cite") == ["Tess", "Walt", "Bo"]
    expect shown(tab, ".waiting") == [
      "Waiting on Cy.",
      "Waiting on Coordinator or Tess to stand in, since Cy owns both modules.",
    ]

    tab.click("← Birch (Bo)")
    expect tab.address() == club.address("Birch")
    tab.click("Cedar (Cy) →")
    expect tab.address() == club.address("Cedar")
  })
}

test "a sheet offers each member just what they may do" with test_tabs {
  play(() => {
    club = Club()
    club.change(club.bo, "Birch", it => it.west.tracks = [100, 153])
    club.inspect("Birch")
    offered = "main > header .button, main button"
    expect shown(club.bo.open_tab(club.address("Birch")), offered)
      == ["Edit module", "Hand over", "Take out"]
    expect shown(club.coordinator.open_tab(club.address("Birch")), offered)
      == ["Hand over", "Take out", "Lock west joint", "Lock east joint"]
    expect shown(club.cy.open_tab(club.address("Birch")), offered)
      == ["Approve east joint", "Send back"]

    // Ann's joint is out of tolerance, and her reason for sending it back starts with that.
    ann = club.ann.open_tab(club.address("Birch"))
    expect shown(ann, offered) == ["Send back"]
    ann.click("Send back west joint")
    expect ann.value("What needs to change?") == "The tracks at 150.0 and 153.0 mm miss by 3.0 mm."
  })
}

test "a canceled joint says which side has changed, or that it's a new neighbor" with test_tabs {
  play(() => {
    club = Club()
    club.clear_all()
    club.change(club.ann, "Alder", it => it.east.rail_height = 8.2)
    tab = club.bo.open_tab(club.address("Birch"))
    expect shown(tab, ".signature.canceled .change")
      == ["West side's rail height used to be: 8.0 mm"]

    club.change(club.ann, "Alder", it => it.east.rail_height = 8)
    _ = club.ann.send(club.submitting("Aspen", club.between("Birch", "Cedar")))
    tab.reload()
    expect shown(tab, ".signature.canceled .change")
      == ["It was changed, and then changed back.", "A different module is on this side now."]
  })
}

// ## Who canceled a signature

// Reads every sheet, and gives each line that names a cause.
fn causes(club: Club) -> List<Text> {
  var found = List<Text>()
  for name in club.order() {
    tab = club.walt.open_tab(club.address(name))
    for step in Step.all {
      for words in shown(tab, "#step-{step.name} .cause") {
        found.push("{name} {step.name}: {words}")
      }
    }

    tab.close()
  }

  found
}

test "a module that came and went is named, until the joint is signed again" with test_tabs {
  play(() => {
    club = Club()
    club.clear_all()
    wait(1h)
    _ = club.cy.send(club.submitting("Dogwood", club.between("Alder", "Birch")))
    wait(2h)
    club.cy.send(club.taking_out("Dogwood"))
    expect causes(club) == [
      "Alder east: Cy submitted Dogwood, 2 hours ago",
      "Birch west: Cy submitted Dogwood, 2 hours ago",
    ]
    expect club.sheet("Cedar").is_cleared

    club.bo.send(club.deciding("Alder", :east))
    tab = club.ann.open_tab(club.address("Alder"))
    expect shown(tab, "#step-east .signature") == ["Approved by Bo now"]
  })
}

test "an edit names the module as it left it, whatever it's called later" with test_tabs {
  play(() => {
    club = Club()
    club.clear_all()
    club.change(club.bo, "Birch", it => it.west.tracks = [100, 150.5])
    club.change(club.bo, "Birch", it => it.name = "Beech")
    expect causes(club) == [
      "Alder east: Bo edited Birch, now",
      "Beech track: Bo edited Birch, now",
      "Beech west: Bo edited Birch, now",
    ]
    expect club.statuses("Beech") == "ready approved held approved"

    club.change(club.bo, "Beech", it => {
      it.name = "Box"
      it.wiring.bus_gauge = 12
    })

    expect causes(club)[1..3]
      == ["Box track: Bo edited Birch, now", "Box wiring: Bo edited Box, now"]
  })
}

test "a new order names the coordinator, even after a later change" with test_tabs {
  play(() => {
    club = Club()
    club.clear_all()
    _ = club.coordinator.send(Server.account.rename(Edit.of("Coordinator", "Di")))
    club.coordinator.send(club.reordering(["Alder", "Cedar", "Birch"]))
    expect causes(club) == [
      "Alder east: Di reordered the lineup, now",
      "Cedar west: Di reordered the lineup, now",
      "Birch west: Di reordered the lineup, now",
    ]

    club.coordinator.send(club.taking_out("Cedar"))
    expect causes(club)
      == ["Alder east: Di reordered the lineup, now", "Birch west: Di reordered the lineup, now"]
  })
}

test "whoever takes a module out is named, and can't shed that by changing their name"
    with test_tabs {
  play(() => {
    club = Club()
    club.clear_all()
    club.coordinator.send(club.taking_out("Birch"))
    _ = club.coordinator.send(Server.account.rename(Edit.of("Coordinator", "Di")))
    _ = club.ann.send(Server.account.rename(Edit.of("Ann", "Coordinator")))
    expect causes(club)
      == ["Alder east: Di took out Birch, now", "Cedar west: Di took out Birch, now"]
  })
}
