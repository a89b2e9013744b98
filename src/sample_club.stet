// The sample show's lineup, which has every kind of joint and hold-up in it.
import ../share/design { Design, End, Radius, Tracks }
import ../share/standard { usual_design, usual_rail }
import ../share/subject { Module, Slot, slots_of, subject_of }
import ./actors { Actor }
import ./lineup { Cause, Lineup, Signature, Verdict, have_distinct_ids }
import ./sample_members { SampleMember }
import ./signers

const main_line: Tracks = [100, 150]
const with_siding: Tracks = [100, 150, 200]

// `members` has the account of each SampleMember, in order.
pub fn sample_lineup(members: [Actor], now: Moment) -> Lineup {
  var modules: List<Module> = [
    module(members, :ruth, "Harbor Terminal", 2400, 900, [], main_line),
    module(members, :gus, "Cannery Row", 1200, none, main_line, main_line),
    module(members, :tess, "Miller's Trestle", 1800, 1500, main_line, main_line),
    module(members, :priya, "Dry Gulch", 1200, 1100, main_line, main_line),
    module(members, :hank, "Copper Junction", 1800, 800, [100.4, 153.5], with_siding),
    module(members, :june, "Elkhorn Yard West", 2400, 1200, with_siding, with_siding),
    module(members, :june, "Elkhorn Yard East", 2400, 1200, with_siding, with_siding),
    module(members, :omar, "Grain Elevator", 1200, none, main_line, main_line),
    module(members, :gus, "Horseshoe Bend", 1500, 610, main_line, main_line),
    module(members, :ivan, "Tunnel No. 9", 900, none, [100.3, 150.6], main_line),
    module(members, :ruth, "Sawmill Spur", 1200, 760, main_line, [100]),
    module(members, :priya, "Summit Loop", 2100, 780, [100], []),
  ]
  modules[7].design.west.rail_height = 8.9
  modules[10].design.wiring.note = "The mill's lights run off the accessory bus."

  if not have_distinct_ids(modules) { panic("the sample's modules have different names") }

  var lineup = Lineup.of(modules)
  for at, steps_passed in [4, 4, 4, 3, 2, 4, 2, 2, 0, 4, 1, 4] {
    for i, slot in slots_of(modules[at].id)[..steps_passed] {
      sign(edit lineup, members, slot, :approved, "", now - 30h * (5 - i) + 1h * at)
    }
  }

  too_tight = "Passenger cars will derail on this. Can you ease the inner track to 750 mm?"
  sign(
    edit lineup,
    members,
    Slot { module_id: modules[8].id, step: :track },
    :sent_back,
    too_tight,
    now - 20h,
  )
  too_far_back = "Your back track is 3.5 mm behind mine, which is on the club's 150."
  sign(
    edit lineup,
    members,
    Slot { module_id: modules[4].id, step: :west },
    :sent_back,
    too_far_back,
    now - 3h,
  )

  // Summit Loop's track was relaid after it had been signed for.
  modules[11].design.west.tracks = [100.5]
  relaying = Cause {
    member_id: modules[11].owner_id,
    at: now - 10h,
    change: :edited(modules[11].design.name),
  }

  lineup.set_modules(modules, relaying)
  lineup
}

fn module(
  members: [Actor],
  owner: SampleMember,
  name: Str,
  length: Int,
  tightest_curve: Radius?,
  west: Tracks,
  east: Tracks,
) -> Module {
  design = Design {
    ..usual_design(name),
    length,
    tightest_curve,
    west: end_with(west),
    east: end_with(east),
  }

  id = name.lower_ascii().replace(" ", "-").replace("'", "").replace(".", "")
  Module { id, owner_id: members[Int(owner)].id, design }
}

fn end_with(tracks: Tracks) -> End {
  End { tracks, rail_height: if tracks.is_empty() { none } else { usual_rail } }
}

// Signs as the first member who may, if the slot needs a signature.
fn sign(
  edit lineup: Lineup,
  members: [Actor],
  slot: Slot,
  verdict: Verdict,
  note: Str,
  signed_at: Moment,
) {
  examined = subject_of(lineup.modules, slot) else return
  signer = members.first_where(member => signers.is_signer(lineup, slot, member))
    else panic("the sample club has a signer for every slot")
  id = "{slot.module_id}-{slot.step.name}"
  lineup.signatures[slot] = Signature {
    id,
    signer_id: signer.id,
    signed_at,
    examined,
    verdict,
    note,
  }
}
