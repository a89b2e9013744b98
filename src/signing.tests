import tasks
import server/scenarios { anonymous, wait }
import ./clients { invited }
import ./club { Club, show_details, until_show_is_over }
import ./main { play }

with scenarios

test "a module passes the track inspector, the wiring inspector, and then both neighbors" {
  play(() => {
    club = Club()
    expect club.statuses("Birch") == "ready held held held"
    expect club.walt.send(club.deciding("Birch", :wiring)) fails e
      and e.message == "The track inspection has to be passed first."
    club.tess.send(club.deciding("Birch", :track))
    expect club.line("Birch", :west).waiting_on == ["Walt"]
    expect club.ann.send(club.deciding("Birch", :west)) fails e
      and e.message == "The wiring inspection has to be passed first."
    club.walt.send(club.deciding("Birch", :wiring))
    club.cy.send(club.deciding("Birch", :east))
    expect not club.sheet("Birch").is_cleared and club.line("Birch", :west).waiting_on == ["Ann"]
    club.ann.send(club.deciding("Birch", :west))
    expect club.board(club.bo).sheets.map(it => it.is_cleared) == [false, true, false]
  })
}

test "each step is offered to its signer alone, and everyone else is refused" {
  play(() => {
    club = Club()
    everyone = [club.tess, club.walt, club.ann, club.cy, club.bo, club.coordinator]
    for turn, step in subject.Step.all {
      for i, member in everyone {
        line = club.line_for(member, "Birch", step)
        expect [line.is_my_turn, line.may_approve, line.may_send_back] == [i == turn; 3]
        if i == turn { continue }
        expect member.send(club.deciding("Birch", step)) fails e and e.kind is :forbidden
        expect member.send(club.deciding("Birch", step, :sent_back, "No")) fails e
          and e.kind is :forbidden
      }

      expect anonymous().send(club.deciding("Birch", step)) fails e and e.kind is :signed_out
      everyone[turn].send(club.deciding("Birch", step))
    }
  })
}

test "after the west tracks move, two new signatures clear the module again" {
  play(() => {
    club = Club()
    club.clear_all()
    club.change(club.bo, "Birch", it => it.west.tracks = [100.5, 150.5])
    expect club.statuses("Birch") == "ready approved held approved"
    club.tess.send(club.deciding("Birch", :track))
    club.ann.send(club.deciding("Birch", :west))
    expect club.board(club.bo).sheets.map(it => it.is_cleared) == [false, true, true]
  })
}

test "signing for details that have changed is refused, and alters nothing" {
  play(() => {
    club = Club()
    club.inspect("Birch")
    (west, east) =
      (club.deciding("Birch", :west, each(Verdict.all), "Seen"), club.deciding("Birch", :east))
    club.change(club.ann, "Alder", it => it.east.rail_height = 8.2)
    before = club.board(club.ann)
    expect club.ann.send(west) fails e and e.message.starts_with("These details have changed")
    expect club.board(club.ann) == before

    // Cy didn't examine that end, so his decision still goes through.
    club.cy.send(east)
  })
}

test "whichever of an approval and an edit comes first, the edited module isn't approved" {
  play(() => {
    club = Club()
    approving = club.deciding("Birch", :track)
    simulate(only: [], () => {
      _ = tasks.map_index(2, i => {
        if i == 0 {
          _ = club.tess.post_call(approving)
        } else {
          club.change(club.bo, "Birch", it => it.tightest_curve = 500)
        }
      })
    })

    expect club.statuses("Birch") == "out_of_tolerance held held held"
  })
}

test "an inspector can't overrule another without seeing what they decided" {
  play(() => {
    (club, (tom, _)) = (Club(), invited("Tom", :track_inspector))
    approving = club.deciding("Birch", :track)
    club.tess.send(club.deciding("Birch", :track, :sent_back, "A rail is loose."))
    expect tom.send(approving) fails e and e.message.starts_with("Someone has signed this")
  })
}

test "an inspector's own module waits for a second inspector" {
  play(() => {
    club = Club()
    club.submit(club.tess, "Tamarack")
    expect club.tess.send(club.deciding("Tamarack", :track)) fails e
      and e.message == "You can't sign for your own module."
    expect club.line("Tamarack", :track).waiting_on == ["a new track inspector"]
    invited("Tom", :track_inspector).0.send(club.deciding("Tamarack", :track))
  })
}

test "a stand-in signs the joint between one member's two modules" {
  play(() => {
    club = Club()
    club.submit(club.cy, "Cypress")
    club.inspect("Cypress")
    expect club.line("Cypress", :west).waiting_on == ["Coordinator", "Tess"]
    approving = club.deciding("Cypress", :west)
    for other in [club.cy, club.bo, club.walt] {
      expect other.send(approving) fails e and e.kind is :forbidden
    }

    club.coordinator.send(approving)
    expect club.sheet("Cypress").is_cleared
  })
}

test "one person can't pass both inspections by changing roles" {
  play(() => {
    club = Club()
    club.tess.send(club.deciding("Birch", :track))
    club.appoint("Tess", :wiring_inspector)
    expect club.tess.send(club.deciding("Birch", :wiring)) fails e
      and e.message.contains("needs two inspectors")
  })
}

test "a joint that's out of tolerance can only be sent back, with a reason" {
  play(() => {
    club = Club()
    club.change(club.bo, "Birch", it => it.west.tracks = [100, 153])
    club.inspect("Birch")
    expect not club.line_for(club.ann, "Birch", :west).may_approve
    expect club.ann.send(club.deciding("Birch", :west)) fails e
      and e.message.ends_with("miss by 3.0 mm.")
    expect club.ann.send(club.deciding("Birch", :west, :sent_back, " ")) fails e
      and e.message == "Tell the owner what needs to change."
    club.ann.send(club.deciding("Birch", :west, :sent_back, "Move the back track."))
    expect club.line("Birch", :west).waiting_on == ["Bo"]
    club.set_disabled("Bo", true)
    expect club.line("Birch", :west).waiting_on == ["an owner who has left"]
  })
}

test "an approval can be taken back, and only the owner can then ask for another look" {
  play(() => {
    club = Club()
    club.clear_all()
    expect club.bo.send(club.asking_again("Birch", :wiring, "Why?")) fails e
      and e.message == "That step isn't waiting on you."
    club.walt.send(club.deciding("Birch", :wiring, :sent_back, "A feeder is loose."))
    expect not club.sheet("Birch").is_cleared

    asking = club.asking_again("Birch", :wiring, "Soldered.")
    expect club.ann.send(asking) fails e and e.kind is :forbidden
    expect club.bo.send(club.asking_again("Birch", :wiring, " ")) fails e
      and e.message == "Say what you've done about it."
    club.bo.send(asking)
    expect club.statuses("Birch") == "approved ready approved approved"
  })
}

test "nothing is signed, changed or submitted once the show is over" {
  play(() => {
    club = Club()
    wait(until_show_is_over)
    expect not club.line_for(club.tess, "Birch", :track).may_approve
    expect club.tess.send(club.deciding("Birch", :track)) fails e
      and e.message.starts_with("That show is over")
    expect club.change(club.bo, "Birch", it => it.length = 900) fails e and e.kind is :forbidden
    expect club.submit(club.bo, "Late") fails e and e.kind is :forbidden
  })
}

test "a show that's over can't be answered, cut or reordered, until it's reopened" {
  play(() => {
    club = Club()
    club.tess.send(club.deciding("Birch", :track, :sent_back, "A rail is loose."))
    attempts = [
      (club.bo, club.asking_again("Birch", :track, "It's spiked down.")),
      (club.coordinator, club.reordering(club.order().reversed())),
      (club.ann, club.taking_out("Alder")),
    ]
    wait(until_show_is_over)
    for (member, call) in attempts {
      expect member.send(call) fails e and e.message.starts_with("That show is over")
    }

    _ = club.coordinator.send(club.editing_show(it => it = show_details("Spring Meet")))
    for (member, call) in attempts { member.send(call) }
    expect club.order() == ["Cedar", "Birch"]
  })
}

test "a signature stands when its signer leaves, and the club is told whom it now lacks" {
  play(() => {
    club = Club()
    club.clear_all()
    club.set_disabled("Walt", true)
    expect club.sheet("Birch").is_cleared
      and club.line("Birch", :wiring).signature?.signer == "Walt"
    club.change(club.bo, "Birch", it => it.wiring.bus_gauge = 12)
    expect club.line("Birch", :wiring).waiting_on == ["a new wiring inspector"]
  })
}

test "a signature is saved, even if the server crashes or its disk fails" {
  set_time_limit(3m)
  play(() => {
    club = Club()
    (same_call, approving) =
      (club.tess.with_header("idempotency-key", "k1"), club.deciding("Birch", :track))
    _ = simulate(() => same_call.post_call(approving))
    same_call.send(approving)
    expect club.statuses("Birch") == "approved ready held held"
  })
}

test "of two edits at once to a joint's ends, both its signatures name the same one" {
  play(() => {
    club = Club()
    club.clear_all()
    simulate(only: [], () => {
      _ = tasks.map_index(2, i => {
        if i == 0 {
          club.change(club.ann, "Alder", it => it.east.rail_height = 8.1)
        } else {
          club.change(club.bo, "Birch", it => it.west.rail_height = 8.2)
        }
      })
    })

    (alders, birchs) =
      (club.line("Alder", :track).signature?.cause, club.line("Birch", :track).signature?.cause)
    expect alders?.member == "Ann" and birchs?.member == "Bo"
    joint = club.line("Alder", :east).signature?.cause
    expect (joint == alders or joint == birchs)
      and club.line("Birch", :west).signature?.cause == joint
  })
}
