// These start on the files in old_data/, which the program as of saved/0002 wrote in a scene. They
// hold the members in club.tests, the sample club, and three shows that can't be made any more:
//
// - Spring Meet has Ann's Alder and Bo's Birch, both inspected. Their joint was agreed, and then
//   canceled by a module that came and went. Ann's Terminal is unsigned, with a blank east end that
//   was saved with a rail height of 0.
// - Harbor Meet has Ann's Pier and Bo's Quay, both cleared. They meet at blank ends, which were
//   saved with heights of 8.0 and 8.3.
// - Fall Meet has Ann's Aspen, passed by the sample's Ivan and by Walt, and the sample's Gus's Gum,
//   which Tess sent back.
import calls { Edit, Seen }
import test_tabs { css }
import server/scenarios { Reply, TestClient }
import ../share/design { Design }
import ./account
import ./boards
import ./clients { sample_member, signed_in }
import ./club { Club, show_details }
import ./lineup { Verdict }
import ./main { play_on }
import ./sample { expect_only_manages_sample_show, kept_to_sample }
import ./modules
import ./people
import ./roles { Role }
import ./rules/name_rules { members_name_taken }
import ./show { sample_show_id }
import ./shows
import ./signing
import ./tabs { shown }

with scenarios

const first_file: [u8] = embed "old_data/state.0"
const second_file: [u8] = embed "old_data/state.1"

fn play_old(show_name: Str, scene: fn(Club)) { play_saved(second_file, show_name, scene) }

// The first file is the same whatever has been saved.
fn play_saved(log: [u8], show_name: Str, scene: fn(Club)) {
  play_on([("data/state.0", first_file), ("data/state.1", log)], () => {
    coordinator = returning("admin")
    listed = coordinator.send(Server.shows.list()).first_where(it => it.details.name == show_name)
    scene(Club {
      show_id: listed?.id else panic("it isn't listed"),
      coordinator,
      tess: returning("tess"),
      walt: returning("walt"),
      ann: returning("ann"),
      bo: returning("bo"),
      cy: returning("cy"),
    })
  })
}

// A client's name seeds the ids that its calls get, which mustn't repeat those in the old files.
fn returning(name: Str) -> TestClient { TestClient { ..signed_in(name), name: "{name} again" } }

test "every signature that stood still stands" {
  play_old("Harbor Meet", club => {
    expect club.coordinator.send(Server.shows.list()).map(it => (it.cleared_count, it.module_count))
      == [(0, 3), (5, 12), (2, 2), (0, 2)]
  })
}

test "a show that was saved before there were locks has none, and can be given one" {
  play_old("Harbor Meet", club => {
    expect club.coordinator.send(Server.boards.coming()).map(it => it.locks.size) == [0, 0, 0, 0]
    club.coordinator.send(club.locking("Pier", "Quay"))
    expect club.locked() == ["Pier-Quay"]
  })
}

test "a signature that was already canceled reads as it did" with test_tabs {
  play_old("Spring Meet", club => {
    tab = club.bo.open_tab(club.address("Alder"))
    expect shown(tab, ".signature.canceled > :not(.signed-by)")
      == ["Canceled by a change", "It was changed, and then changed back."]

    // A later change to the same joint isn't what canceled it.
    club.change(club.bo, "Birch", it => it.west.rail_height = 8.1)
    expect club.line("Alder", :east).signature?.cause is none
    expect club.line("Birch", :track).signature?.cause?.member == "Bo"
  })
}

test "what sample members did in another show keeps their names, and the rest are freed" {
  play_old("Fall Meet", club => {
    club.coordinator.send(Server.sample.remove())
    expect club.line("Aspen", :track).signature?.signer == "Ivan Petrov"
    expect club.sheet("Gum").owner == "Gus Tanaka"

    _ = club.coordinator.send(Server.sample.load("all-aboard-now"))
    names = club.coordinator.send(Server.people.list()).map(it => it.name).sorted()
    expect names.filter(name => name.ends_with(" 2")) == ["Gus Tanaka 2", "Ivan Petrov 2"]
  })
}

// Gus has a module here, which has been sent back, and Aspen's east joint is ready for his
// signature.
fn gus_as(club: Club, role: Role) -> TestClient {
  club.appoint("Gus Tanaka", role)
  TestClient { ..sample_member("gus"), name: "gus again" }
}

test "whatever their role, a sample member is refused each change to a real show" {
  role = each(Role.all)
  play_old("Fall Meet", club => {
    (gus, before) = (gus_as(club, role), club.board(club.ann))
    id = club.show_id
    var replies: List<Reply> = [
      gus.post_call(club.submitting("Hazel", club.east_end())),
      gus.post_call(club.asking_again("Gum", :track, "It's spiked down.")),
      gus.post_call(club.handing("Gum", "Bo")),
      gus.post_call(club.locking("Aspen", "Gum")),
      gus.post_call(club.locking("Aspen", "Gum", is_locked: false)),
    ]

    for sheet in before.sheets {
      module = sheet.module
      longer = Edit.of(module.design, Design { ..module.design, length: 2400 })
      replies.push(gus.post_call(Server.modules.change(id, module.id, longer)))
      replies.push(gus.post_call(club.taking_out(module.design.name)))
      for line in sheet.lines {
        for verdict in Verdict.all {
          replies.push(
            gus.post_call(Server.signing.sign(id, Seen.of(line.review), verdict, "Seen"))
          )
        }
      }
    }

    // The other roles can't call these at all.
    if role is :coordinator {
      replies.push(gus.post_call(Server.shows.add(before.details)))
      replies.push(gus.post_call(club.editing_show(it => it = show_details("Gus's Meet"))))
      replies.push(gus.post_call(club.reordering(club.order().reversed())))
      replies.push(gus.post_call(club.deleting_show()))
    }

    for reply in replies { expect reply.text_at("message") == kept_to_sample }
    expect club.board(club.ann) == before and gus.send(Server.shows.list()).size == 4
  })
}

test "whatever their role, a real show offers a sample member nothing, and never waits on them"
    with test_tabs {
  set_time_limit(3m)
  role = each(Role.all)
  play_old("Fall Meet", club => {
    tab = gus_as(club, role).open_tab("/")
    for path in [
      "",
      "/submit",
      "/modules/{club.id("Aspen")}",
      "/modules/{club.id("Gum")}",
      "/modules/{club.id("Gum")}/edit",
    ] {
      tab.visit("/shows/{club.show_id}{path}")
      expect tab.has_text(
        css("main"),
        if path.ends_with("/edit") { kept_to_sample } else { "Fall Meet" },
      )
      expect shown(tab, "main header button, main .button, main form, main article button")
        .is_empty()
    }

    tab.visit("/")
    expect shown(tab, "section:has(.button, .turns) h2") == ["Valley Train Show (sample)"]
    tab.visit("/shows")
    expect tab.is_visible("Fall Meet") and not tab.is_visible("Add a show")

    waited_on = club.board(club.ann).sheets.flat_map(it => it.lines).flat_map(it => it.waiting_on)
    expect waited_on == ["an owner who has left"; 4]
    expect Club { ..club, show_id: sample_show_id }.line("Horseshoe Bend", :track).waiting_on
      == ["Gus Tanaka"]
  })
}

test "a coordinator can take a sample member's module out of a real show" {
  play_old("Fall Meet", club => {
    club.coordinator.send(club.taking_out("Gum"))
    expect club.order() == ["Aspen"] and club.sheet("Aspen").is_cleared
  })
}

test "a coordinator can hand a sample member's module to a real one, who then answers for it" {
  play_old("Fall Meet", club => {
    club.coordinator.send(club.handing("Gum", "Bo"))
    expect club.line("Gum", :track).waiting_on == ["Bo"]
    expect club.line("Aspen", :east).waiting_on == ["Bo"]
  })
}

test "a terminal that was saved with a height of 0 at its blank end can be approved" {
  play_old("Spring Meet", club => {
    club.tess.send(club.deciding("Terminal", :track))
    expect club.statuses("Terminal") == "approved ready held"
  })
}

test "no screen shows a height that was saved for a blank end, or compares it" with test_tabs {
  (name, blank, other) = each(("Pier", "east", "west"), ("Quay", "west", "east"))
  play_old("Harbor Meet", club => {
    tab = (if name == "Pier" { club.ann } else { club.bo }).open_tab(club.address(name))
    expect shown(tab, "#step-track dt")
        .filter(it => it.contains("height"))
        .map(it => it.lower_ascii())
      == ["{other} rail height"]
    expect not tab.has_text(css("#step-{blank}"), "8.") and tab.count(css(".gap, .faults")) == 0

    // Nor does a track that's added and then removed again leave a height behind.
    tab.click("Edit module")
    expect shown(tab, "label").count(it => it.contains("rail height")) == 1
    tab.click("Add {blank} track")
    tab.type(
      if blank == "east" { "East rail height (mm)" } else { "West rail height (mm)" },
      each("7.5", "", "high"),
    )
    tab.click("Remove last {blank} track")
    tab.type("Length (mm)", "900")
    expect tab.count(css(".consequences, .faults")) == 0
    tab.click("Save changes")
    expect club.sheet(name).module.design.length == 900
    expect club.board(club.cy).sheets.all(it => it.is_cleared)
  })
}

// ## A later club
//
// The program as of saved/0007 wrote old_data/odd_names.1. It has the lineup in club.tests, and the
// sample club, whose Gus is a coordinator. It also has names that can't be given any more:
//
// - Cy is "Tess" and U+2800, Ann is U+202E and "nnA", and di@example.com is invited as "Walt.".
// - East of Cedar are Ann's "Birch.", Bo's U+00AD, and Ann's "Two", a line break and "lines".
// - A second show is named U+2800.

const odd_names_file: [u8] = embed "old_data/odd_names.1"

test "a sample member who was already a coordinator has no say over people" with test_tabs {
  play_saved(odd_names_file, "Spring Meet", club => {
    gus = TestClient { ..sample_member("gus"), name: "gus again" }
    expect_only_manages_sample_show(Club { ..club, show_id: sample_show_id }, gus)
  })
}

test "a member whose name would be refused today can still sign, keep it or change it" {
  play_saved(odd_names_file, "Spring Meet", club => {
    club.inspect("Birch")
    club.cy.send(club.deciding("Birch", :east))
    expect club.line("Birch", :east).signature?.signer == "Tess\u{2800}"

    for member in [club.cy, club.tess, club.ann] {
      name = member.send(Server.account.me()).name
      expect member.send(Server.account.rename(Edit.of(name, name))) == name
    }

    club.coordinator.send(Server.people.invite("Walt.", "di@example.com", :track_inspector))
    expect club.cy.send(Server.account.rename(Edit.of("Tess\u{2800}", "Cy"))) == "Cy"
    expect club.cy.send(Server.account.rename(Edit.of("Cy", "Tess\u{2800}"))) fails e
      and e.message == members_name_taken
  })
}

test "a module whose name would be refused today can be edited, inspected and handed over"
    with test_tabs {
  play_saved(odd_names_file, "Spring Meet", club => {
    for (owner, name) in [
      (club.bo, "Birch"),
      (club.ann, "Birch."),
      (club.bo, "\u{ad}"),
      (club.ann, "Two\nlines"),
    ] {
      tab = owner.open_tab("{club.address(name)}/edit")
      tab.type("Length (mm)", "900")
      tab.click("Save changes")
      expect club.sheet(name).module.design.length == 900
      club.inspect(name)
      owner.send(club.handing(name, "Coordinator"))
    }
  })
}

test "a show whose name would be refused today can be moved to another venue" {
  play_saved(odd_names_file, "\u{2800}", club => {
    moving = club.editing_show(it => it.venue = "Town Hall")
    expect club.coordinator.send(moving).venue == "Town Hall"
    club.submit(club.ann, "Alder")
  })
}
