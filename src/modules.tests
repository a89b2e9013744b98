import tasks
import server/scenarios { kill, start }
import ../share/standard { usual_design }
import ./club { Club }
import ./main { play }

with scenarios

test "a module takes the place that was asked for, under a name of its own" {
  play(() => {
    club = Club()
    between = Place { west_id: club.id("Alder"), east_id: club.id("Birch") }
    expect club.cy.send(Server.modules.submit(club.show_id, between, usual_design("BIRCH"))) fails e
      and e.message == "Another module in this show has that name."
    _ = club.cy.send(Server.modules.submit(club.show_id, between, usual_design("Dogwood")))
    expect club.order() == ["Alder", "Dogwood", "Birch", "Cedar"]
  })
}

test "of three members who ask for one place at once, just one gets it" {
  play(() => {
    club = Club()
    (end, members) = (club.east_end(), [club.ann, club.bo, club.cy])
    simulate(only: [], () => {
      replies = tasks.map_index(members.size, i => {
        members[i].post_call(Server.modules.submit(club.show_id, end, usual_design("New {i}")))
      })

      expect replies.count(reply => reply.contains("The lineup has changed")) == 2
    })

    expect club.order().size == 4
  })
}

test "a module is submitted once, even if it's sent again after the server is killed" {
  play(() => {
    club = Club()
    same_call = club.ann.with_header("idempotency-key", "k1")
    submitting = Server.modules.submit(club.show_id, club.east_end(), usual_design("Dogwood"))
    id = same_call.send(submitting)
    kill()
    start([])
    expect same_call.send(submitting) == id
    expect club.order() == ["Alder", "Birch", "Cedar", "Dogwood"]
  })
}

test "only its owner changes a module, and only they or a coordinator take it out" {
  play(() => {
    club = Club()
    for other in [club.ann, club.tess, club.coordinator] {
      expect not club.sheet_for(other, "Birch").may_change
      expect club.change(other, "Birch", it => it.length = 900) fails e and e.kind is :forbidden
    }

    withdrawing = Server.modules.withdraw(club.show_id, Seen.of(club.sheet("Birch").module))
    expect not club.sheet_for(club.tess, "Birch").may_withdraw
    expect club.tess.send(withdrawing) fails e and e.kind is :forbidden
    club.bo.send(withdrawing)
    club.coordinator.send(
      Server.modules.withdraw(club.show_id, Seen.of(club.sheet("Alder").module))
    )
    expect club.order() == ["Cedar"]
  })
}

test "a lineup holds 60 modules" {
  set_time_limit(2m)
  play(() => {
    club = Club()
    for number in 4..=60 { club.submit(club.ann, "Module {number}") }
    expect club.submit(club.ann, "One more") fails e and e.message.contains("The lineup is full")
  })
}
