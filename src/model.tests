// Runs generated actions on the server and on a plain model of NOTES.md, and compares them after
// each one. The proofs show that nothing wrong is saved. This also shows that what's allowed goes
// through, that it's saved as it was asked for, and that the page is told the truth about it.
import calls { Edit, Seen }
import server/scenarios { TestClient, kill, start }
import ../share/design { Design, End, Millimeters }
import ../share/pair { Pair }
import ../share/standard { usual_design }
import ../share/subject { Step }
import ./club { Club }
import ./lineup { LineupChange, Verdict }
import ./locks
import ./main { play }
import ./modules
import ./roles { Role }

// ## The model, which calls none of the server's code

// These are in alphabetical order.
table Person  | title: Str {
  ann         | "Ann"
  bo          | "Bo"
  coordinator | "Coordinator"
  cy          | "Cy"
  tess        | "Tess"
  walt        | "Walt"
}

data Entry { owner: Person, design: Design }

// A mark is only kept while it stands. `examined` is what its signer was looking at.
data Mark { name: Text, step: Step, signer: Person, verdict: Verdict, examined: Text }

// Who canceled a mark, and how. This is kept until the step is signed again.
data Lapse { name: Text, step: Step, who: Person, change: LineupChange }

data Model {
  roles: List<Role>,
  entries: List<Entry> = [],
  marks: List<Mark> = [],
  lapses: List<Lapse> = [],
  locks: List<(Text, Text)> = [],  // The two modules' names, with the west one first.
}

fn joints(entries: [Entry]) -> List<(Text, Text)> {
  List.filled_by(max(0, entries.size - 1), i => {
    (Text(entries[i].design.name), Text(entries[i + 1].design.name))
  })
}

fn Model.keeps_locks(self, entries: [Entry]) -> Bool { @locks.all(it => joints(entries).has(it)) }

// This is for the joint that's east of `at`.
fn Model.may_lock(self, who: Person, at: Int) -> Bool {
  @roles[Int(who)] is :coordinator or @entries[at].owner == @entries[at + 1].owner == who
}

fn Model.across(self, at: Int, step: Step) -> Entry? {
  if step is :west {
    @entries.get(at - 1)
  } else if step is :east {
    @entries.get(at + 1)
  } else {
    none
  }
}

fn Model.steps(self, at: Int) -> List<Step> {
  Step.all.filter(step => step is :track | :wiring or @across(at, step) is not none)
}

// An end is either blank, or has two tracks, of which the edits only move the front one.
fn front(end: End) -> Text {
  if end.tracks.first() is some(track) { "{track}" } else { "blank" }
}

fn meet(ours: End, theirs: End) -> Bool {
  match (ours.tracks.first(), theirs.tracks.first()) {
    (some(here), some(there)) => (here - there).abs() <= 1
    (none, none) => true
    else => false
  }
}

fn Model.examined(self, at: Int, step: Step) -> Text {
  it = @entries[at].design
  other = @across(at, step)?.design else usual_design("nothing")
  match step {
    :track => "{it.tightest_curve else 0} {front(it.west)} {front(it.east)}"
    :wiring => "{it.wiring.bus_gauge}"
    :west => "{other.name} {front(other.east)} {front(it.west)}"
    :east => "{other.name} {front(other.west)} {front(it.east)}"
  }
}

fn Model.is_in_tolerance(self, at: Int, step: Step) -> Bool {
  it = @entries[at].design
  match step {
    :track => (it.tightest_curve else 750) >= 750
    :wiring => it.wiring.bus_gauge <= 14
    :west => meet(it.west, @entries[at - 1].design.east)
    :east => meet(it.east, @entries[at + 1].design.west)
  }
}

fn Model.mark(self, at: Int, step: Step) -> Mark? {
  @marks.first_where(it => it.name == @entries[at].design.name and it.step == step)
}

fn Model.approver(self, at: Int, step: Step) -> Person? {
  mark = try @mark(at, step)
  if mark.verdict is :approved { mark.signer } else { none }
}

fn Model.is_held(self, at: Int, step: Step) -> Bool {
  (step is not :track and @approver(at, :track) is none)
    or (step is :west | :east and @approver(at, :wiring) is none)
}

fn Model.is_signer(self, who: Person, at: Int, step: Step) -> Bool {
  (owner, role) = (@entries[at].owner, @roles[Int(who)])
  who != owner and match step {
    :track => role is :track_inspector and @approver(at, :wiring) != who
    :wiring => role is :wiring_inspector and @approver(at, :track) != who
    _ if @across(at, step)?.owner == owner => role is :track_inspector | :coordinator
    else => @across(at, step)?.owner == who
  }
}

fn Model.may_sign(self, who: Person, at: Int, step: Step, verdict: Verdict) -> Bool {
  @is_signer(who, at, step) and match verdict {
    :approved => not @is_held(at, step) and @is_in_tolerance(at, step)
    :sent_back => not @is_held(at, step) or @approver(at, step) is not none
  }
}

fn Model.may_hand_over(self, who: Person, at: Int) -> Bool {
  who == @entries[at].owner or @roles[Int(who)] is :coordinator
}

fn Model.may_receive(self, who: Person, at: Int) -> Bool {
  who != @entries[at].owner and Step.all.all(step => @approver(at, step) != who)
}

fn Model.status(self, at: Int, step: Step) -> Str {
  if @mark(at, step) is some(mark) {
    mark.verdict.name
  } else if @is_held(at, step) {
    "held"
  } else if @is_in_tolerance(at, step) {
    "ready"
  } else {
    "out_of_tolerance"
  }
}

fn Model.is_turn_of(self, who: Person, at: Int, step: Step) -> Bool {
  (@status(at, step) is "ready" | "out_of_tolerance" and @is_signer(who, at, step))
    or (@status(at, step) == "sent_back" and who == @entries[at].owner)
}

fn Model.waiting_on(self, at: Int, step: Step) -> List<Text> {
  if @status(at, step) == "approved" { return [] }
  var next = step
  if @status(at, step) == "held" {
    next = if @approver(at, :track) is none { :track } else { :wiring }
  }

  Person.all.filter(who => @is_turn_of(who, at, next)).map(who => Text(who.title))
}

fn Model.erase(edit self, at: Int, step: Step) {
  name = copy @entries[at].design.name
  @marks.retain(it => it.name != name or it.step != step)
  @lapses.retain(it => it.name != name or it.step != step)
}

fn Model.sign(edit self, signer: Person, at: Int, step: Step, verdict: Verdict) {
  @erase(at, step)
  @marks.push(Mark {
    name: @entries[at].design.name,
    step,
    signer,
    verdict,
    examined: @examined(at, step),
  })
}

fn Model.cancel_what_changed(edit self, who: Person, change: LineupChange) {
  for mark in replace(edit @marks, []) {
    at = @entries.find_where(it => it.design.name == mark.name) else continue
    if @examined(at, mark.step) == mark.examined {
      @marks.push(mark)
    } else {
      @lapses.push(Lapse { name: mark.name, step: mark.step, who, change })
    }
  }
}

// ## Driving the server beside it

// An action's numbers are taken modulo the number of modules, or of steps.
type Pick = Int where 0 <= it <= 11
type Change = curve(Bool) | bus(Bool) | west_track(Pick) | east_track(Pick) | length(Bool)

// Most actions are by whoever may take them, so that a run gets somewhere. `stranger` sends someone
// else.
type Action =
  | approve_all
  | sign(module: Pick, step: Pick, verdict: Verdict, stranger: Person?)
  | answer(module: Pick, step: Pick, stranger: Person?)
  | dispute(module: Pick, step: Pick, ending: Verdict)
  | change(module: Pick, change: Change, stranger: Person?)
  | submit(owner: Person, place: Pick)
  | withdraw(module: Pick, stranger: Person?)
  | hand_over(module: Pick, recipient: Person, stranger: Person?)
  | swap(first: Pick, second: Pick, stranger: Person?)
  | lock(joint: Pick, is_locked: Bool, stranger: Person?)
  | appoint(who: Person, role: Role)
  | restart

type Actions = List<Action> where it.size <= 24

// A third of the picks are blank.
fn picked_end(pick: Pick) -> End {
  fronts: [Int] = [1000, 1005, 1010, 1016]
  tenths = fronts.get(pick % 6) else return End { tracks: [], rail_height: none }
  End { tracks: [Millimeters.units(tenths), 150], rail_height: 8 }
}

fn changed(design: Design, change: Change) -> Design {
  var edited = copy design
  match change {
    :curve(is_tight) => edited.tightest_curve = if is_tight { 749 } else { 750 }
    :bus(is_thin) => edited.wiring.bus_gauge = if is_thin { 15 } else { 12 }
    :west_track(pick) => edited.west = picked_end(pick)
    :east_track(pick) => edited.east = picked_end(pick)
    :length(is_long) => edited.length = if is_long { 2400 } else { 600 }
  }

  edited
}

fn client(club: Club, who: Person) -> TestClient {
  [club.ann, club.bo, club.coordinator, club.cy, club.tess, club.walt][Int(who)]
}

fn goes_through<E>(request: fn() fails E) -> Bool {
  request() catch _ { return false }
  true
}

fn try_signing(club: Club, edit model: Model, who: Person, at: Int, step: Step, verdict: Verdict) {
  call = club.deciding(model.entries[at].design.name, step, verdict, "I've looked.")
  is_allowed = model.may_sign(who, at, step, verdict)
  expect goes_through(() => client(club, who).send(call)) == is_allowed
  if is_allowed { model.sign(who, at, step, verdict) }
}

fn take_action(club: Club, edit model: Model, action: Action, new_name: Str) {
  size = model.entries.size
  ids = club.board(club.coordinator).sheets.map(it => it.module.id)
  match action {
    :approve_all => for at in 0..size {
      for step in model.steps(at) {
        who = Person.all.first_where(it => model.is_turn_of(it, at, step)) else continue
        try_signing(club, edit model, who, at, step, :approved)
      }
    }
    :sign(module, pick, verdict, stranger) if size > 0 => {
      at = module % size
      step = model.steps(at)[pick % model.steps(at).size]
      signer = Person.all.last_where(it => model.is_signer(it, at, step)) else :ann
      try_signing(club, edit model, stranger else signer, at, step, verdict)
    }
    :answer(module, pick, stranger) if size > 0 => {
      at = module % size
      (entry, steps) = (copy model.entries[at], model.steps(at))
      step =
        steps.first_where(it => model.status(at, it) == "sent_back") else steps[pick % steps.size]
      who = stranger else entry.owner
      is_allowed = who == entry.owner and model.status(at, step) == "sent_back"
      call = club.asking_again(entry.design.name, step, "It's mended.")
      expect goes_through(() => client(club, who).send(call)) == is_allowed
      if is_allowed { model.erase(at, step) }
    }
    :dispute(module, step, ending) => {
      take_action(club, edit model, :sign(module, step, :sent_back, none), new_name)
      take_action(club, edit model, :answer(module, step, none), new_name)
      take_action(club, edit model, :sign(module, step, ending, none), new_name)
    }
    :change(module, change, stranger) if size > 0 => {
      entry = copy model.entries[module % size]
      (who, design) = (stranger else entry.owner, changed(entry.design, change))
      call = Server.modules.change(club.show_id, ids[module % size], Edit.of(entry.design, design))
      expect goes_through(() => _ = client(club, who).send(call)) == (who == entry.owner)
      if who == entry.owner { model.entries[module % size].design = design }
      model.cancel_what_changed(who, :edited(design.name))
    }
    :submit(owner, pick) => {
      at = pick % (size + 1)
      var entries = copy model.entries
      entries.insert(at, Entry { owner, design: usual_design(new_name) })
      is_allowed = model.keeps_locks(entries)
      call = club.submitting(new_name, club.place(at))
      expect goes_through(() => _ = client(club, owner).send(call)) == is_allowed
      if is_allowed { model.entries = entries }
      model.cancel_what_changed(owner, :submitted(new_name))
    }
    :withdraw(module, stranger) if size > 0 => {
      entry = copy model.entries[module % size]
      who = stranger else entry.owner
      is_allowed = who == entry.owner or model.roles[Int(who)] is :coordinator
      call = club.taking_out(entry.design.name)
      expect goes_through(() => client(club, who).send(call)) == is_allowed
      if is_allowed {
        _ = model.entries.remove(module % size)
        model.locks.retain(
          ((west, east)) => west != entry.design.name and east != entry.design.name
        )
      }

      model.cancel_what_changed(who, :taken_out(entry.design.name))
    }
    :hand_over(module, recipient, stranger) if size > 0 => {
      at = module % size
      who = stranger else model.entries[at].owner
      is_allowed = model.may_hand_over(who, at) and model.may_receive(recipient, at)
      call = club.handing(model.entries[at].design.name, recipient.title)
      expect goes_through(() => client(club, who).send(call)) == is_allowed
      if is_allowed { model.entries[at].owner = recipient }
    }
    :swap(first, second, stranger) if size > 0 => {
      var entries = copy model.entries
      entries.swap(first % size, second % size)
      who = stranger else :coordinator
      is_allowed = model.roles[Int(who)] is :coordinator and model.keeps_locks(entries)
      names = entries.map(it => Text(it.design.name))
      call = club.reordering(names)
      expect goes_through(() => client(club, who).send(call)) == is_allowed
      if is_allowed { model.entries = entries }
      model.cancel_what_changed(who, :reordered)
    }
    :lock(pick, is_locked, stranger) if size > 1 => {
      (at, who) = (pick % (size - 1), stranger else :coordinator)
      seen = Seen.of(Pair { west_id: ids[at], east_id: ids[at + 1] })
      call = Server.locks.set(club.show_id, seen, is_locked)
      expect goes_through(() => client(club, who).send(call)) == model.may_lock(who, at)
      if model.may_lock(who, at) {
        joint = copy joints(model.entries)[at]
        model.locks.retain(it => it != joint)
        if is_locked { model.locks.push(joint) }
      }
    }
    :appoint(who, role) if who is not :coordinator => {
      club.appoint(who.title, role)
      model.roles[Int(who)] = role
    }
    :restart => {
      kill()
      start([])
    }
    else => {}
  }
}

fn compare(club: Club, model: Model, viewer: Person) {
  sheets = club.board(client(club, viewer)).sheets
  expect sheets.map(it => it.module.design) == model.entries.map(it => it.design)
  for at, sheet in sheets {
    owner = model.entries[at].owner
    expect sheet.owner == owner.title
    expect sheet.is_cleared == model.steps(at).all(step => model.approver(at, step) is not none)
    expect sheet.is_mine == (viewer == owner) and sheet.may_change == (viewer == owner)
    expect sheet.may_withdraw == (viewer == owner or model.roles[Int(viewer)] is :coordinator)
    expect sheet.may_hand_over == model.may_hand_over(viewer, at)
    expect sheet.lines.map(it => it.step) == model.steps(at)
    for line in sheet.lines {
      (step, verdict) = (line.step, model.mark(at, line.step)?.verdict)
      expect line.status.name == model.status(at, step)
      if model.mark(at, step) is some(mark) {
        expect line.signature?.signer == Text(mark.signer.title)
      }

      lapse =
        model.lapses.first_where(it => it.name == sheet.module.design.name and it.step == step)
      expect line.signature?.cause.map(it => (it.member, it.change))
        == lapse.map(it => (Text(it.who.title), it.change))

      expect line.is_my_turn == model.is_turn_of(viewer, at, step)
      expect line.may_approve
        == (verdict != :approved and model.may_sign(viewer, at, step, :approved))
      expect line.may_send_back
        == (verdict != :sent_back and model.may_sign(viewer, at, step, :sent_back))

      expect line.may_lock == match step {
        :track | :wiring => false
        :west => model.may_lock(viewer, at - 1)
        :east => model.may_lock(viewer, at)
      }

      // If nobody can act, the line says what kind of person is needed.
      expect line.waiting_on.filter(it => not it.starts_with("a new "))
        == model.waiting_on(at, step)
      expect line.waiting_on.is_empty() == (verdict == :approved)
    }
  }
}

test "the server agrees with a plain model of the rules" (actions: Actions) with scenarios {
  set_time_limit(5m)
  play(() => {
    club = Club()
    var model = Model {
      roles: [:member, :member, :coordinator, :member, :track_inspector, :wiring_inspector],
      entries: [(Person.ann, "Alder"), (:bo, "Birch"), (:cy, "Cedar")].map(
        ((owner, name)) => Entry { owner, design: usual_design(name) }
      ),
    }

    take_action(club, edit model, :approve_all, "")
    for i, action in actions {
      take_action(club, edit model, action, "Module {i}")
      expect club.locked().sorted() == model.locks.map(((west, east)) => "{west}-{east}").sorted()
      for viewer in Person.all { compare(club, model, viewer) }
    }
  })
}
