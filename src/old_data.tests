// These start on the files in old_data/, which the program as of saved/0002 wrote in a scene. They
// hold the members in club.tests, the sample club, and three shows that can't be made any more:
//
// - Spring Meet has Ann's Alder and Bo's Birch, both inspected. Their joint was agreed, and then
//   canceled by a module that came and went. Ann's Terminal is unsigned, with a blank east end that
//   was saved with a rail height of 0.
// - Harbor Meet has Ann's Pier and Bo's Quay, both cleared. They meet at blank ends, which were
//   saved with heights of 8.0 and 8.3.
// - Fall Meet has Ann's Aspen, passed by the sample's Ivan and by Walt, and the sample's Gus's Gum,
//   which Tess sent back.
import test_tabs
import server/scenarios { TestClient }
import ./account { signed_in }
import ./boards { shown }
import ./club { Club }
import ./main { play_on }
import ./sample
import ./people
import ./shows

with scenarios

const first_file: [u8] = embed "old_data/state.0"
const second_file: [u8] = embed "old_data/state.1"

fn play_old(show_name: Str, scene: fn(Club)) {
  play_on([("data/state.0", first_file), ("data/state.1", second_file)], () => {
    coordinator = returning("admin")
    listed = coordinator.send(Server.shows.list()).first_where(it => it.details.name == show_name)
    scene(Club {
      show_id: listed?.id else panic("it isn't listed"),
      coordinator,
      tess: returning("tess"),
      walt: returning("walt"),
      ann: returning("ann"),
      bo: returning("bo"),
      cy: returning("cy"),
    })
  })
}

// A client's name seeds the ids that its calls get, which mustn't repeat those in the old files.
fn returning(name: Str) -> TestClient { TestClient { ..signed_in(name), name: "{name} again" } }

test "every signature that stood still stands" {
  play_old("Harbor Meet", club => {
    expect club.coordinator.send(Server.shows.list()).map(it => (it.cleared_count, it.module_count))
      == [(0, 3), (5, 12), (2, 2), (0, 2)]
  })
}

test "a signature that was already canceled reads as it did" with test_tabs {
  play_old("Spring Meet", club => {
    tab = club.bo.open_tab(club.address("Alder"))
    expect shown(tab, ".signature.canceled > :not(.signed-by)")
      == ["Canceled by a change", "It was changed, and then changed back."]
  })
}

test "what sample members did in another show keeps their names, and the rest are freed" {
  play_old("Fall Meet", club => {
    club.coordinator.send(Server.sample.remove())
    expect club.line("Aspen", :track).signature?.signer == "Ivan Petrov"
    expect club.sheet("Gum").owner == "Gus Tanaka"

    _ = club.coordinator.send(Server.sample.load("all-aboard-now"))
    names = club.coordinator.send(Server.people.list()).map(it => it.name).sorted()
    expect names.filter(name => name.ends_with(" 2")) == ["Gus Tanaka 2", "Ivan Petrov 2"]
  })
}
