// What each signer examines. The server cancels signatures by this, and the page warns by it.
import ./design { Design, End, Radius, Wiring }
import ./joint { Joint }
import ./standard

// `handovers` is how many times it has changed hands.
pub data Module { key id: Text, owner_id: Text, design: Design, handovers: Size = 0 }

// A step can be approved once all those of an earlier stage have been.
pub table Step | title: Str          | stage: Int {
  track        | "Track inspection"  | 1
  wiring       | "Wiring inspection" | 2
  west         | "West joint"        | 3
  east         | "East joint"        | 3
}

// A line on one module's sheet, where a signature goes.
pub data Slot { module_id: Text, step: Step }

pub data Trackwork { tightest_curve: Radius?, west: End, east: End }
pub data Meeting { neighbor_id: Text, joint: Joint }
pub data Subject = trackwork(Trackwork) | wiring(Wiring) | meeting(Meeting)

// Here and below, `modules` is a lineup from west to east.
pub fn position_of(modules: [Module], module_id: Str) -> Size? {
  modules.find_where(module => module.id == module_id)
}

// This is none if there's nothing to sign, as at the outer end of the lineup.
pub fn subject_of(modules: [Module], slot: Slot) -> Subject? {
  subject_at(modules, try position_of(modules, slot.module_id), slot.step)
}

fn subject_at(modules: [Module], at: Size, step: Step) -> Subject? {
  require at < modules.size

  Design { tightest_curve, wiring, west, east, .. } = modules[at].design
  match step {
    :track => Subject.trackwork(Trackwork { tightest_curve, west, east })
    :wiring => Subject.wiring(wiring)
    :west => {
      other = try neighbor_at(modules, at, step)
      Subject.meeting(Meeting { neighbor_id: other.id, joint: joint_between(other, modules[at]) })
    }
    :east => {
      other = try neighbor_at(modules, at, step)
      Subject.meeting(Meeting { neighbor_id: other.id, joint: joint_between(modules[at], other) })
    }
  }
}

pub fn joint_between(west: Module, east: Module) -> Joint {
  Joint { west: west.design.east, east: east.design.west }
}

// The module across the slot's joint. An inspection has none.
pub fn neighbor_of(modules: [Module], slot: Slot) -> Module? {
  neighbor_at(modules, try position_of(modules, slot.module_id), slot.step)
}

fn neighbor_at(modules: [Module], at: Size, step: Step) -> Module? {
  match step {
    :track | :wiring => none
    :west => modules.get(at - 1)
    :east => modules.get(at + 1)
  }
}

pub fn slots_of(module_id: Str) -> List<Slot> { Step.all.map(step => Slot { module_id, step }) }

// README.md's table of tolerances, with its figures written out again.
pub spec fn Subject.is_within_tolerances(self) -> Bool {
  match self {
    :trackwork(track) => (if track.tightest_curve is some(radius) { radius >= 750 })
      and has_good_rails(track.west)
      and has_good_rails(track.east)
    :wiring(wiring) => wiring.control is :dcc | :switchable
      and wiring.bus_gauge <= 14
      and wiring.connector is :powerpole
    :meeting(meeting) => meeting.joint.is_safe()
  }
}

spec fn has_good_rails(end: End) -> Bool {
  end.tracks.is_empty() or (end.rail_height is some(height) and 7.0 <= height <= 9.0)
}

// A sentence for each thing that's outside the club's tolerances.
pub fn Subject.faults(self) -> List<Text> {
  claim result.is_empty() == @is_within_tolerances()

  match self {
    :trackwork(track) => found([
      standard.curve_fault(track.tightest_curve),
      standard.rail_fault("west", track.west),
      standard.rail_fault("east", track.east),
    ])
    :wiring(wiring) => found([
      standard.control_fault(wiring),
      standard.bus_fault(wiring),
      standard.connector_fault(wiring),
    ])
    :meeting(meeting) => meeting.joint.faults()
  }
}

fn found(faults: [Text?]) -> List<Text> { faults.filter_map(fault => fault) }

// An edit changes what a signer examines exactly when it touches their part of the design. So
// moving the west tracks concerns the track inspector and the west neighbor, and nobody else.
pub proof fn each_signer_examines_their_own_part(before: [Module], after: [Module], at: Size) {
  require before.size == after.size and at < before.size
  require every i in 0..before.size { i == at or identical(before[i], after[i]) }

  spec was = before[at].design
  spec now = after[at].design
  claim every step: Step {
    (subject_at(before, at, step) == subject_at(after, at, step)) == match step {
      :track =>
        was.tightest_curve == now.tightest_curve and was.west == now.west and was.east == now.east
      :wiring => was.wiring == now.wiring
      :west => at == 0 or was.west == now.west
      :east => at == before.size - 1 or was.east == now.east
    }
  }
}
