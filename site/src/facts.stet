// What a signer examines, in words, and how that has changed since it was last signed.
import ../../share/design { End }
import ../../share/subject { Subject }

data Fact { key label: Text, value: Text }

fn Fact.new(label: Str, value: Str) -> Fact { Fact { label, value } }

fn facts_of(subject: Subject) -> List<Fact> {
  match subject {
    :trackwork(track) => {
      curve = if track.tightest_curve is some(radius) {
        "{radius} mm radius"
      } else {
        "All straight"
      }

      [Fact("Tightest curve", curve)]
        + end_facts("West", track.west)
        + end_facts("East", track.east)
    }
    :wiring(wiring) => [
      Fact("Control", wiring.control.title),
      Fact("Track bus", "{wiring.bus_gauge} AWG"),
      Fact("Connectors", wiring.connector.title),
      Fact("Wiring notes", if wiring.note.is_blank() { "None" } else { wiring.note }),
    ]
    :meeting(meeting) =>
      end_facts("West side's", meeting.joint.west) + end_facts("East side's", meeting.joint.east)
  }
}

fn end_facts(side: Str, end: End) -> List<Fact> {
  height = end.rail_height else return [Fact("{side} tracks", "None")]
  positions = end.tracks.map(track => "{track}").join(", ")
  [Fact("{side} tracks", "{positions} mm"), Fact("{side} rail height", "{height} mm")]
}

pub fn changes_between(was: Subject, now: Subject) -> List<Text> {
  if was is :meeting(before)
      and now is :meeting(after)
      and before.neighbor_id != after.neighbor_id {
    return ["A different module is on this side now."]
  }

  if was == now { return ["It was changed, and then changed back."] }
  current = facts_of(now)
  facts_of(was)
    .filter(fact => current.any(it => it.label == fact.label and it.value != fact.value))
    .map(fact => "{fact.label} used to be: {fact.value}")
}

pub view Facts(subject: Subject) {
  <dl class="facts">
    for fact in facts_of(subject) { <div><dt>{fact.label}</dt><dd>{fact.value}</dd></div> }
  </dl>
}

pub view Faults(faults: List<Text>) {
  if not faults.is_empty() {
    <div class="alert danger faults">
      <div>
        for i, fault in faults key i { <p>{fault}</p> }
      </div>
    </div>
  }
}
