import ../share/design { Design }
import ../share/standard { usual_design }
import ../share/subject { slots_of }

// Its owner has the same id as it does.
pub fn plain_module(id: Str) -> Module { Module { id, owner_id: id, design: usual_design(id) } }

// Edits the modules and leaves the signatures as they were, which the program itself can't do.
pub fn tamper(edit lineup: Lineup, make_edit: fn(edit List<Module>)) {
  make_edit(edit lineup.modules)
}

pub fn approval(lineup: Lineup, slot: Slot, signer_id: Str) -> Signature {
  examined = subject_of(lineup.modules, slot) else panic("there's nothing to sign")
  Signature {
    id: "new",
    signer_id,
    signed_at: Moment.epoch(),
    examined,
    verdict: :approved,
    note: "",
  }
}

const any_cause = Cause { member_id: "b", at: Moment.epoch(), change: :reordered }

// The modules a, b and c, with all their approvals.
fn all_approved() -> Lineup {
  var lineup = Lineup { modules: ["a", "b", "c"].map(id => plain_module(id)) }
  for slot in needed_slots(lineup) { lineup.signatures[slot] = approval(lineup, slot, "signer") }
  lineup
}

fn needed_slots(lineup: Lineup) -> List<Slot> {
  lineup.modules.flat_map(module => slots_of(module.id)).filter(slot => lineup.needs(slot))
}

fn missing(lineup: Lineup) -> Text {
  unapproved = needed_slots(lineup).filter(slot => not lineup.is_approved(slot))
  unapproved.map(slot => "{slot.module_id}.{slot.step.name}").join(" ")
}

fn after_editing_b(change: fn(edit Design)) -> Lineup {
  var lineup = all_approved()
  var modules = copy lineup.modules
  change(edit modules[1].design)
  lineup.set_modules(modules, any_cause)
  lineup
}

fn after_arranging(ids: Str) -> Lineup {
  var lineup = all_approved()
  lineup.set_modules(ids.split(' ').list().map(id => plain_module(id)), any_cause)
  lineup
}

test "moving the west tracks cancels the track inspection and the west joint, and the rest stand" {
  lineup = after_editing_b(b => b.west.tracks = [100.1, 150])
  expect missing(lineup) == "a.east b.track b.west"
  expect ["a", "b", "c"].map(id => lineup.is_cleared(id)) == [false, false, true]
}

test "each other edit cancels just the signatures that examined it" {
  expect missing(after_editing_b(b => b.east.rail_height = 8.1)) == "b.track b.east c.west"
  expect missing(after_editing_b(b => b.tightest_curve = 900)) == "b.track"
  expect missing(after_editing_b(b => b.wiring.note = "New feeders")) == "b.wiring"
  expect missing(after_editing_b(b => b.name = "Renamed")) == ""
  expect missing(after_editing_b(b => b.length = 1800)) == ""
}

test "a new neighbor has to sign afresh, even if its end is just like the old one's" {
  expect missing(after_arranging("a c")) == "a.east c.west"
  expect missing(after_arranging("b c a")) == "c.east a.west"
  expect missing(after_arranging("a d b c")) == "a.east d.track d.wiring d.west d.east b.west"
}

test "a canceled signature doesn't return when the change is undone" {
  var lineup = after_editing_b(b => b.west.tracks = [104, 154])
  lineup.set_modules(all_approved().modules, any_cause)
  expect missing(lineup) == "a.east b.track b.west"
}

test "a module that stands alone needs only the inspectors, and one that has gone isn't cleared" {
  lineup = after_arranging("b")
  expect lineup.is_cleared("b") and not lineup.is_cleared("a")
}

test "a step is held by the first earlier inspection that's missing" {
  lineup = after_arranging("a d b c")
  expect slots_of("d").map(slot => lineup.held_by(slot)) == [none, :track, :track, :track]
  rewired = after_editing_b(b => b.wiring.bus_gauge = 12)
  expect slots_of("b").map(slot => rewired.held_by(slot)) == [none, none, :wiring, :wiring]
}
