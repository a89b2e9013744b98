import tasks
import test_tabs { BrowserTab, css }
import server/scenarios { TestClient, becomes_true, kill, start, wait }
import ../share/subject { Step }
import ./clients { invited, sample_member, with_sample }
import ./club { Club, until_show_is_over }
import ./main { play }
import ./people
import ./show { sample_show_id }
import ./tabs { shown }

with scenarios

// The others are Di and Ed, who have no modules and have signed nothing.
fn club_and_buyers() -> (Club, TestClient, TestClient) {
  (Club(), invited("Di").0, invited("Ed").0)
}

fn owners(club: Club) -> List<Text> { club.board(club.coordinator).sheets.map(it => it.owner) }

fn offered(club: Club, viewer: TestClient, name: Str) -> List<Text> {
  viewer.send(Server.handovers.recipients(club.show_id, club.id(name))).map(it => it.name)
}

// Gives the reason, once it has checked that nothing was altered.
fn refusal(club: Club, member: TestClient, call: calls.ExportCall<()>) -> Text {
  before = club.board(club.coordinator)
  reply = member.post_call(call)
  expect 400 <= reply.status() < 500 and club.board(club.coordinator) == before
  reply.text_at("message")
}

const not_theirs = "Only its owner or a coordinator can hand a module over."
const changed_hands = "This module has changed hands since you looked, so nothing was saved. Cancel, and check who owns it."
const not_in_club = "They've left the club, or haven't joined it yet."

test "a module that's handed over keeps its place, its lock and its signatures, even after a restart" {
  play(() => {
    (club, _, _) = club_and_buyers()
    club.clear_all()
    club.coordinator.send(club.locking("Alder", "Birch"))
    before = club.board(club.coordinator)
    club.bo.send(club.handing("Birch", "Di"))
    if each(false, true) {
      kill()
      start([])
    }

    after = club.board(club.coordinator)
    expect owners(club) == ["Ann", "Di", "Cy"] and club.locked() == ["Alder-Birch"]
    expect after.sheets.map(it => (it.module.design, it.lines))
      == before.sheets.map(it => (it.module.design, it.lines))
    expect after.sheets.all(it => it.is_cleared)
    expect club.line("Alder", :east).signature?.signer == "Bo"
    expect club.line("Cedar", :west).signature?.signer == "Bo"
  })
}

test "the new owner edits the module, and the former one can't" {
  play(() => {
    (club, di, _) = club_and_buyers()
    club.clear_all()
    club.bo.send(club.handing("Birch", "Di"))
    expect club.change(club.bo, "Birch", it => it.length = 900) fails e and e.kind is :forbidden
    expect refusal(club, club.bo, club.handing("Birch", "Bo")) == not_theirs

    club.change(di, "Birch", it => it.west.tracks = [100.5, 150])
    expect club.order().map(name => club.statuses(name))
      == ["approved approved ready", "ready approved held approved", "approved approved approved"]
    for line in [club.line("Birch", :track), club.line("Birch", :west), club.line("Alder", :east)] {
      expect line.signature?.cause?.member == "Di"
    }

    expect club.line("Alder", :east).waiting_on == ["Di"]
  })
}

test "whatever waited on the owner waits on the new one" {
  play(() => {
    (club, di, _) = club_and_buyers()
    for name in club.order() { club.inspect(name) }
    club.cy.send(club.deciding("Birch", :east, :sent_back, "The end plate is warped."))
    (approving, replying) =
      (club.deciding("Alder", :east), club.asking_again("Birch", :east, "I've planed it."))
    club.bo.send(club.handing("Birch", "Di"))
    for line in [club.line("Alder", :east), club.line("Birch", :east), club.line("Cedar", :west)] {
      expect line.waiting_on == ["Di"]
    }

    expect refusal(club, club.bo, approving)
      == "Only the owner of the module to the east can sign for this joint."
    expect refusal(club, club.bo, replying) == "Only the module's owner can do that."
    for call in [approving, replying] { di.send(call) }
    expect club.sheet("Alder").is_cleared and club.line("Birch", :east).waiting_on == ["Cy"]
  })
}

test "a coordinator hands over a leaver's module, and only its owner hands over any other" {
  play(() => {
    (club, _, _) = club_and_buyers()
    club.set_disabled("Bo", true)
    club.coordinator.send(club.handing("Birch", "Di"))
    expect owners(club) == ["Ann", "Di", "Cy"]

    expect offered(club, club.ann, "Alder") == ["Coordinator", "Cy", "Di", "Ed", "Tess", "Walt"]
    expect refusal(club, club.ann, club.handing("Alder", "Bo")) == not_in_club
    expect refusal(club, club.ann, club.handing("Alder", "Ann")) == "They already own this module."
    for member in [club.cy, club.tess] {
      expect refusal(club, member, club.handing("Alder", "Ed")) == not_theirs
    }
  })
}

test "a module isn't handed to someone who hasn't accepted their invitation, or to nobody" {
  play(() => {
    club = Club()
    club.coordinator.send(Server.people.invite("Di", "di@example.com", :member))
    expect not offered(club, club.bo, "Birch").has("Di")
    expect refusal(club, club.bo, club.handing("Birch", "Di")) == not_in_club

    seen = Seen.of(ownership_of(club.sheet("Birch").module))
    expect refusal(
      club,
      club.bo,
      Server.handovers.hand_over(club.show_id, seen, each("", "nobody")),
    ) == not_in_club
  })
}

test "a sample member is only handed a module in the sample show" {
  play(() => {
    club = Club()
    _ = with_sample()
    expect offered(club, club.bo, "Birch") == ["Ann", "Coordinator", "Cy", "Tess", "Walt"]
    expect refusal(club, club.coordinator, club.handing("Birch", "Gus Tanaka"))
      == "A sample member can't change any show but the sample."

    sample = Club { ..club, show_id: sample_show_id }
    expect offered(sample, sample_member("gus"), "Cannery Row").size == 14
    sample_member("gus").send(sample.handing("Cannery Row", "Bo"))
    club.bo.send(sample.handing("Cannery Row", "Omar Haddad"))
    expect sample.sheet("Cannery Row").owner == "Omar Haddad"
  })
}

test "a handover is for one show alone" {
  play(() => {
    spring = Club()
    fall = spring.in_new_show("Fall Meet")
    fall.submit(fall.bo, "Birch")
    spring.bo.send(spring.handing("Birch", "Cy"))
    expect owners(spring) == ["Ann", "Cy", "Cy"] and owners(fall) == ["Bo"]
  })
}

test "a handover is refused once the module has changed hands, even if it has come back" {
  play(() => {
    (club, di, _) = club_and_buyers()
    to_ed = club.handing("Birch", "Ed")
    club.bo.send(club.handing("Birch", "Di"))
    expect refusal(club, club.coordinator, to_ed) == changed_hands
    di.send(club.handing("Birch", "Bo"))
    expect refusal(club, club.bo, to_ed) == changed_hands
  })
}

test "an edit or a move doesn't stop a handover, but the end of the show does" {
  play(() => {
    (club, di, _) = club_and_buyers()
    to_di = club.handing("Birch", "Di")
    club.change(club.bo, "Birch", it => it.length = 900)
    club.coordinator.send(club.reordering(["Birch", "Alder", "Cedar"]))
    club.coordinator.send(to_di)
    expect owners(club) == ["Di", "Ann", "Cy"] and club.sheet("Birch").module.design.length == 900

    wait(until_show_is_over)
    for member in [di, club.coordinator] {
      expect refusal(club, member, club.handing("Birch", "Ed")).starts_with("That show is over")
    }
  })
}

test "nobody is handed a module until their approval of it has been sent back" {
  (name, step, words, next) = each(
    ("Tess", Step.track, "track inspection", "a new track inspector"),
    ("Walt", Step.wiring, "wiring inspection", "a new wiring inspector"),
    ("Ann", Step.west, "west joint", "Coordinator"),
    ("Cy", Step.east, "east joint", "Coordinator"),
  )

  play(() => {
    club = Club()
    club.clear_all()
    handing = club.handing("Birch", name)
    for member in [club.bo, club.coordinator] {
      expect refusal(club, member, handing).starts_with(
        "Nobody approves their own module, and {name} has approved this one's {words}."
      )
    }

    buyer = [club.tess, club.walt, club.ann, club.cy][Int(step)]
    buyer.send(club.deciding("Birch", step, :sent_back, "I'm buying it."))
    club.bo.send(handing)
    buyer.send(club.asking_again("Birch", step, "It's mine now."))
    expect refusal(club, buyer, club.deciding("Birch", step))
      == "You can't sign for your own module."
    expect club.line("Birch", step).waiting_on[0] == next and not club.sheet("Birch").is_cleared
  })
}

test "an inspector can't lend their module out, pass it, and take it back" {
  play(() => {
    club = Club()
    club.submit(club.tess, "Tamarack")
    club.tess.send(club.handing("Tamarack", "Bo"))
    club.inspect("Tamarack")
    expect refusal(club, club.bo, club.handing("Tamarack", "Tess")).starts_with("Nobody approves")
  })
}

test "a stand-in's approvals and a lock outlast the sale of one of a member's two modules" {
  play(() => {
    club = Club.with_no_modules()
    for name in ["Alder", "Aspen"] {
      club.submit(club.ann, name)
      club.inspect(name)
    }

    club.tess.send(club.deciding("Alder", :east))
    club.tess.send(club.deciding("Aspen", :west))
    club.ann.send(club.locking("Alder", "Aspen"))
    expect refusal(club, club.ann, club.handing("Aspen", "Tess"))
      .contains("this one's track inspection and west joint.")

    club.ann.send(club.handing("Aspen", "Bo"))
    expect club.board(club.ann).sheets.all(it => it.is_cleared) and club.locked() == ["Alder-Aspen"]
    expect club.ann.send(club.locking("Alder", "Aspen", is_locked: false)) fails e
      and e.kind is :forbidden
    club.bo.send(club.deciding("Alder", :east, :sent_back, "The end plate is warped."))
  })
}

test "of two handovers at once, just one goes through" {
  play(() => {
    club = Club()
    (to_ann, to_cy) = (club.handing("Birch", "Ann"), club.handing("Birch", "Cy"))
    replies = simulate(only: [], () => {
      tasks.map_index(2, i => if i == 0 {
        club.bo.post_call(to_ann)
      } else {
        club.coordinator.post_call(to_cy)
      })
    })

    owner = club.sheet("Birch").owner
    expect owner != "Bo" and replies.map(it => it.status() < 300) == [owner == "Ann", owner == "Cy"]
  })
}

test "of an approval and a handover to its signer at once, just one goes through" {
  play(() => {
    club = Club()
    (approving, handing) = (club.deciding("Birch", :track), club.handing("Birch", "Tess"))
    simulate(only: [], () => {
      _ = tasks.map_index(2, i => if i == 0 {
        club.tess.post_call(approving)
      } else {
        club.bo.post_call(handing)
      })
    })

    expect (club.line("Birch", :track).status is :approved) != (club.sheet("Birch").owner == "Tess")
  })
}

// ## Through the page

// Leaves the dialog open.
fn choosing(club: Club, member: TestClient, name: Str, recipient: Str) -> BrowserTab {
  tab = member.open_tab(club.address(name))
  tab.click("Hand over")
  tab.type("New owner", recipient)
  tab
}

fn buttons(tab: BrowserTab) -> List<Text> { shown(tab, "main > header > :is(.button, button)") }

test "an owner hands a module over, and every screen shows its new owner" with test_tabs {
  play(() => {
    (club, di, _) = club_and_buyers()
    club.clear_all()
    club.coordinator.send(club.locking("Alder", "Birch"))
    bo = choosing(club, club.bo, "Birch", "Di")
    expect shown(bo, "option")
      == ["Choose a member", "Ann", "Coordinator", "Cy", "Di", "Ed", "Tess", "Walt"]
    bo.set_network(each(:ok, :lost_reply(1)))
    bo.click("Hand it over")
    expect becomes_true(45s, () => bo.is_visible("Di now owns Birch."))
    expect shown(bo, "hgroup p") == ["Di · 1200 mm long · No. 2 in Spring Meet"]
    expect buttons(bo).is_empty() and bo.count(css("dialog")) == 0

    tab = di.open_tab(club.address("Birch"))
    expect buttons(tab) == ["Edit module", "Hand over", "Take out"]
    tab.visit("/shows/{club.show_id}")
    expect shown(tab, ".tile.is-approved > small") == ["Ann", "Di", "Cy"]
    expect shown(tab, ".joint-tag") == ["Agreed Locked", "Agreed"]
    expect shown(tab, "tbody td")[5..9] == ["2", "Birch", "Di", "Cleared"]
    for (name, step) in [("Alder", "east"), ("Cedar", "west")] {
      tab.visit(club.address(name))
      expect shown(tab, "#step-{step}.is-approved cite") == ["Bo"]
    }
  })
}

test "nothing is handed over until a member is chosen and that's confirmed" with test_tabs {
  play(() => {
    club = Club()
    tab = choosing(club, club.bo, "Birch", "Cy")
    tab.click("Cancel")
    tab.click("Hand over")
    tab.click("Hand it over")
    expect owners(club) == ["Ann", "Bo", "Cy"] and tab.is_visible("Hand it over")
  })
}

test "the former owner's screens are refused, and the work moves to the new owner's desk"
    with test_tabs {
  play(() => {
    (club, di, _) = club_and_buyers()
    for name in club.order() { club.inspect(name) }
    club.cy.send(club.deciding("Birch", :east, :sent_back, "The end plate is warped."))
    (form, sheet) =
      (club.bo.open_tab("{club.address("Birch")}/edit"), club.bo.open_tab(club.address("Alder")))
    form.type("Length (mm)", "900")
    for (tab, button) in [(form, "Save changes"), (sheet, "Approve east joint")] {
      tab.set_network(:late_request(2s))
      tab.click(button)
    }

    club.bo.send(club.handing("Birch", "Di"))
    wait(10s)
    expect form.has_text(css("main"), "Only its owner can edit a module")
    expect sheet.has_text(css("body"), "Only the owner of the module to the east")
    expect club.sheet("Birch").module.design.length == 1200
      and club.line("Alder", :east).signature is none
    expect club.bo.open_tab("/").is_visible("Nothing is waiting on you.")

    desk = di.open_tab("/")
    expect shown(desk, ".turns li") == [
      "Alder Sign the east joint for Ann",
      "Birch Sent back at its east joint",
      "Cedar Sign the west joint for Cy",
    ]
    desk.visit(club.address("Birch"))
    expect desk.is_visible("The end plate is warped.")
    desk.type("Reply about the east joint", "I've planed it.")
    desk.click("Ask for another look")
    expect shown(desk, "#step-east .waiting") == ["Waiting on Cy."]
  })
}

test "the former owner's reply is still on the sheet, and the step waits on its signer"
    with test_tabs {
  play(() => {
    (club, di, _) = club_and_buyers()
    club.tess.send(club.deciding("Birch", :track, :sent_back, "Cracked frog"))
    club.bo.send(club.asking_again("Birch", :track, "Mended"))
    club.bo.send(club.handing("Birch", "Di"))
    tab = di.open_tab(club.address("Birch"))
    expect shown(tab, "#step-track .signature > :not(.signed-by)")
      == ["Cracked frog", "The owner replied:", "Mended"]
    expect shown(tab, "#step-track .waiting") == ["Waiting on Tess."]
  })
}

test "a dialog that was opened before another handover is refused, and says why" with test_tabs {
  (presses_after, is_owner_first) = (each(0, 1, 2), each(true, false))
  play(() => {
    (club, _, _) = club_and_buyers()
    (first, second) = if is_owner_first {
      (club.bo, club.coordinator)
    } else {
      (club.coordinator, club.bo)
    }

    (winner, loser) = (choosing(club, first, "Birch", "Di"), choosing(club, second, "Birch", "Ed"))
    if presses_after == 0 {
      loser.set_network(:late_request(2s))
      loser.click("Hand it over")
    }

    winner.click("Hand it over")
    wait(10s)
    for _ in 0..presses_after { loser.click("Hand it over") }
    expect owners(club) == ["Ann", "Di", "Cy"] and loser.has_text(css("dialog"), "Di owns it now.")
    expect loser.has_text(css("dialog"), if is_owner_first { changed_hands } else { not_theirs })
  })
}

test "the dialog says why an approver can't have the module" with test_tabs {
  play(() => {
    club = Club()
    club.clear_all()
    tab = choosing(club, club.bo, "Birch", "Ann")
    tab.click("Hand it over")
    expect tab.has_text(css("dialog"), "Ann has approved this one's west joint.")
    expect owners(club) == ["Ann", "Bo", "Cy"]
  })
}

test "a show that's over offers no handover" with test_tabs {
  play(() => {
    club = Club()
    wait(until_show_is_over)
    for member in [club.bo, club.coordinator] {
      expect buttons(member.open_tab(club.address("Birch"))).is_empty()
    }
  })
}
