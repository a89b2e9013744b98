import server/scenarios { TestClient, anonymous, as_user }
import ./account { signed_in }
import ./boards
import ./main { play }
import ./people

with scenarios

// Gives the coordinator.
pub fn with_sample() -> TestClient {
  coordinator = signed_in("admin")
  _ = coordinator.send(Server.sample.load("all-aboard-now"))
  coordinator
}

pub fn sample_member(name: Str) -> TestClient {
  signing_in = Server.account.sign_in("{name}@sample.example", "all-aboard-now")
  as_user(name).with_login(anonymous().post_call(signing_in))
}

test "the sample club loads once, and removing it shuts its members out" {
  play(() => {
    (coordinator, tess) = (with_sample(), sample_member("tess"))
    expect coordinator.send(Server.sample.load("all-aboard-now")) fails e
      and e.message == "The sample club is already loaded."
    expect tess.send(Server.sample.remove()) fails e and e.kind is :forbidden

    coordinator.send(Server.sample.remove())
    expect tess.send(Server.account.me()) fails e and e.kind is :signed_out
    expect coordinator.send(Server.people.list()).size == 1
    expect with_sample().send(Server.boards.one(sample_show_id)).sheets.size == 12
  })
}

test "nothing in the sample is approved out of tolerance, or by its owner" {
  play(() => {
    for sheet in with_sample().send(Server.boards.one(sample_show_id)).sheets {
      for line in sheet.lines.filter(it => it.status is :approved) {
        expect line.review.subject.faults().is_empty() and line.signature?.signer != sheet.owner
      }
    }
  })
}

// Loading the sample is exempt from `State.rules`, so this does for it what readiness.stet proves.
test "each of the sample's approvals was given by the right person" {
  play(() => {
    sheets = with_sample().send(Server.boards.one(sample_show_id)).sheets
    track_inspectors: List<Text> = ["Tess Okafor", "Ivan Petrov"]
    for at, sheet in sheets {
      for line in sheet.lines.filter(it => it.status is :approved) {
        signer = line.signature?.signer else panic("an approval has a signature")
        match line.step {
          :track => expect track_inspectors.has(signer)
          :wiring => expect signer == "Walt Lindqvist"
          :west | :east => {
            neighbor = sheets[if line.step is :west { at - 1 } else { at + 1 }].owner
            expect if neighbor == sheet.owner {
              track_inspectors.has(signer)
            } else {
              signer == neighbor
            }
          }
        }
      }
    }
  })
}
