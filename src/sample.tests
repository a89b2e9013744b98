import tasks
import test_tabs { css }
import server/scenarios { TestClient, wait }
import ./account
import ./boards
import ./clients { id_of, invited, sample_coordinator, sample_member, with_sample }
import ./club { Club, show_details }
import ./main { play }
import ./people
import ./shows
import ./tabs { shown }

with scenarios

test "the sample club loads once, and removing it shuts its members out" {
  play(() => {
    (coordinator, tess) = (with_sample(), sample_member("tess"))
    expect coordinator.send(Server.sample.load("all-aboard-now")) fails e
      and e.message == "The sample club is already loaded."
    expect tess.send(Server.sample.remove()) fails e and e.kind is :forbidden

    coordinator.send(Server.sample.remove())
    expect tess.send(Server.account.me()) fails e and e.kind is :signed_out
    expect coordinator.send(Server.people.list()).size == 1
    expect with_sample().send(Server.boards.one(sample_show_id)).sheets.size == 12
  })
}

test "nothing in the sample is approved out of tolerance, or by its owner" {
  play(() => {
    for sheet in with_sample().send(Server.boards.one(sample_show_id)).sheets {
      for line in sheet.lines.filter(it => it.status is :approved) {
        expect line.review.subject.faults().is_empty() and line.signature?.signer != sheet.owner
      }
    }
  })
}

// Loading the sample is exempt from `State.rules`, so this does for it what readiness.stet proves.
test "each of the sample's approvals was given by the right person" {
  play(() => {
    sheets = with_sample().send(Server.boards.one(sample_show_id)).sheets
    track_inspectors: List<Text> = ["Tess Okafor", "Ivan Petrov"]
    for at, sheet in sheets {
      for line in sheet.lines.filter(it => it.status is :approved) {
        signer = line.signature?.signer else panic("an approval has a signature")
        match line.step {
          :track => expect track_inspectors.has(signer)
          :wiring => expect signer == "Walt Lindqvist"
          :west | :east => {
            neighbor = sheets[if line.step is :west { at - 1 } else { at + 1 }].owner
            expect if neighbor == sheet.owner {
              track_inspectors.has(signer)
            } else {
              signer == neighbor
            }
          }
        }
      }
    }
  })
}

// ## Real members' modules in the sample show

// The club's members are real, and its show is the sample's.
fn club_in_sample() -> Club {
  club = Club.with_no_modules()
  _ = with_sample()
  Club { ..club, show_id: sample_show_id }
}

test "the sample isn't removed until real members' modules, or its show, have gone" with test_tabs {
  is_show_deleted = each(false, true)
  play(() => {
    (club, _) = (club_in_sample(), invited("Di"))
    tab = club.coordinator.open_tab("/shows")
    _ = club.coordinator.send(club.editing_show(it => it.name = "Autumn Meet"))
    club.submit(club.ann, "Alder")
    club.coordinator.send(club.handing("Horseshoe Bend", "Di"))
    before = club.board(club.ann)
    wait(5s)

    tab.click("Remove the sample club")
    question = tab.texts(css("dialog")).join(" ")
    tab.click("Remove it")
    expect club.board(club.ann) == before
    expect sample_member("gus").send(Server.account.me()).name == "Gus Tanaka"
    expect question.contains("Autumn Meet")
    expect tab.is_visible(
      "Autumn Meet has 2 modules that real members own, so nothing was removed. Take them out or delete the show first."
    )

    if is_show_deleted {
      club.coordinator.send(club.deleting_show())
    } else {
      for name in ["Alder", "Horseshoe Bend"] { club.coordinator.send(club.taking_out(name)) }
    }

    wait(5s)
    tab.click("Remove the sample club")
    expect tab.has_text(css("dialog"), "Autumn Meet") != is_show_deleted
    tab.click("Remove it")
    expect tab.is_visible("Load the sample club")
    expect club.ann.send(Server.shows.list()).map(it => it.details.name) == ["Spring Meet"]
  })
}

test "a module that arrives while the question is up stops the removal" with test_tabs {
  play(() => {
    club = club_in_sample()
    tab = club.coordinator.open_tab("/shows")
    tab.click("Remove the sample club")
    club.submit(club.ann, "Alder")
    tab.click("Remove it")
    expect club.order().size == 13
    expect tab.is_visible(
      "Valley Train Show (sample) has 1 module that a real member owns, so nothing was removed. Take it out or delete the show first."
    )
  })
}

test "the question and the refusal fit a phone, however long the show's name is" with test_tabs {
  play(() => {
    club = club_in_sample()
    _ = club.coordinator.send(club.editing_show(it => it.name = "W".repeat(60)))
    club.submit(club.ann, "Alder")
    tab = club.coordinator.open_tab("/shows")
    tab.resize(390, 800)
    tab.click("Remove the sample club")
    expect not tab.overflows_horizontally(css("html, dialog"))
    tab.click("Remove it")
    expect not tab.overflows_horizontally(css("html, #notices, #notices > *"))
  })
}

test "anyone but a sample member counts, even a coordinator or someone who has left" {
  play(() => {
    club = club_in_sample()
    club.submit(club.coordinator, "Alder")
    club.submit(club.bo, "Birch")
    club.set_disabled("Bo", true)
    expect club.coordinator.send(Server.sample.remove()) fails e
      and e.message.contains(" 2 modules")

    for name in ["Alder", "Birch"] { club.coordinator.send(club.handing(name, "Gus Tanaka")) }
    club.coordinator.send(Server.sample.remove())
  })
}

test "a sample coordinator can take a real member's module out, or delete the show with it" {
  play(() => {
    club = club_in_sample()
    club.submit(club.ann, "Alder")
    club.submit(club.bo, "Birch")
    gus = sample_coordinator()
    gus.send(club.taking_out("Alder"))
    expect club.order()[12..] == ["Birch"]

    gus.send(club.deleting_show())
    expect club.bo.send(Server.shows.list()).map(it => it.details.name) == ["Spring Meet"]
  })
}

test "of a submission and a removal at once, just one goes through" {
  play(() => {
    club = club_in_sample()
    submitting = club.submitting("Alder", club.east_end())
    simulate(only: [], () => {
      replies = tasks.map_index(2, i => {
        if i == 0 {
          club.ann.post_call(submitting)
        } else {
          club.coordinator.post_call(Server.sample.remove())
        }
      })

      expect replies.count(it => it.status() == 200) == 1
    })
  })
}

// ## Outside the sample show

pub const kept_to_sample = "A sample member can't change any show but the sample."

// The coordinator is the only real member, and has submitted Alder to Spring Meet. The club's other
// clients are sample members.
fn lone_coordinator() -> Club {
  (coordinator, gus) = (with_sample(), sample_member("gus"))
  club = Club {
    show_id: coordinator.send(Server.shows.add(show_details("Spring Meet"))),
    coordinator,
    tess: sample_member("tess"),
    walt: sample_member("walt"),
    ann: gus,
    bo: gus,
    cy: gus,
  }

  club.submit(club.coordinator, "Alder")
  club
}

test "a coordinator can't clear their own module by signing in as the sample's inspectors" {
  play(() => {
    club = lone_coordinator()
    expect club.tess.send(club.deciding("Alder", :track)) fails e and e.message == kept_to_sample
    expect club.line("Alder", :track).signature is none
    expect club.line("Alder", :track).waiting_on == ["a new track inspector"]
    expect club.submit(sample_member("gus"), "Gum") fails e and e.message == kept_to_sample

    in_sample = Club { ..club, show_id: sample_show_id }
    club.tess.send(in_sample.deciding("Summit Loop", :track))
    in_sample.submit(sample_member("gus"), "Gum")
    in_sample.submit(club.coordinator, "Alder")
    expect in_sample.order()[12..] == ["Gum", "Alder"]
  })
}

test "a sample inspector can read a real module's sheet, and has nothing to do about it"
    with test_tabs {
  play(() => {
    club = lone_coordinator()
    tab = club.tess.open_tab(club.address("Alder"))
    expect shown(tab, "#step-track .waiting") == ["Waiting on a new track inspector."]
    expect shown(tab, "main button").is_empty()
    tab.visit("/")
    expect shown(tab, ".turns a") == ["Elkhorn Yard East", "Summit Loop"]
  })
}

test "a sample member who's made a coordinator manages the sample show" with test_tabs {
  play(() => {
    club = Club { ..lone_coordinator(), show_id: sample_show_id }
    gus = sample_coordinator()
    expect gus.open_tab("/shows/sample").is_visible("Manage")
    gus.send(club.reordering(club.order().reversed()))
    expect club.order()[0] == "Summit Loop"
    gus.send(club.locking("Summit Loop", "Sawmill Spur"))
    expect club.locked() == ["Summit Loop-Sawmill Spur"]
  })
}

// Gus is a coordinator, the club's show is the sample's, and di@example.com has been invited.
pub fn expect_only_manages_sample_show(club: Club, gus: TestClient) {
  (admin_id, di_id) = (id_of(club.coordinator, "admin"), id_of(club.coordinator, "di"))
  before = club.coordinator.send(Server.people.list())
  for reply in [
    gus.post_call(Server.people.list()),
    gus.post_call(Server.people.invite("Mal", "mal@example.com", :coordinator)),
    gus.post_call(Server.people.withdraw(di_id)),
    gus.post_call(Server.people.set_role(admin_id, :member)),
    gus.post_call(Server.people.set_disabled(admin_id, true)),
    gus.post_call(Server.sample.remove()),
  ] {
    expect reply.status() == 403
    expect reply.text_at("message") == "A sample coordinator only manages the sample show."
  }

  expect club.coordinator.send(Server.people.list()) == before

  tab = gus.open_tab("/shows")
  expect shown(tab, "nav a") == ["Desk", "Shows"] and shown(tab, "main button").is_empty()
  expect not tab.has_text(css("body"), "@")
  tab.visit("/people")
  expect shown(tab, "h1") == ["A sample coordinator only manages the sample show."]

  gus.send(club.reordering(club.order().reversed()))
  expect club.order()[0] == "Summit Loop"

  club.coordinator.send(Server.sample.remove())
  expect gus.send(Server.account.me()) fails e and e.kind is :signed_out
}

test "a sample member who's made a coordinator has no say over people" with test_tabs {
  play(() => {
    club = club_in_sample()
    club.coordinator.send(Server.people.invite("Di", "di@example.com", :member))
    expect_only_manages_sample_show(club, sample_coordinator())
  })
}

test "a sample member's approval doesn't get in while the sample is being removed" {
  play(() => {
    club = lone_coordinator()
    approving = club.deciding("Alder", :track)
    simulate(only: [], () => {
      _ = tasks.map_index(2, i => {
        if i == 0 {
          club.coordinator.send(Server.sample.remove())
        } else {
          expect club.tess.send(approving) fails e and e.kind is :forbidden | :signed_out
        }
      })
    })

    expect club.line("Alder", :track).signature is none
  })
}

// By then there's no account to show that it's a sample member's.
test "an approval is refused if the sample is removed while it's on its way" {
  play(() => {
    club = lone_coordinator()
    approving = club.deciding("Alder", :track)
    _ = tasks.map_index(2, i => {
      if i == 0 {
        // The server asks for the call to be sent again, and then finds that she's signed out.
        expect club.tess.with_slow_body(4s).post_call(approving).status() == 503
        expect club.tess.send(approving) fails e and e.kind is :signed_out
      } else {
        wait(1s)
        club.coordinator.send(Server.sample.remove())
      }
    })

    expect club.line("Alder", :track).signature is none
  })
}
