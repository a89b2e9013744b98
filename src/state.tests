// These tests break each rule in `State.rules` on purpose. The mutations never do, so nothing else
// would notice if a rule were weakened or removed. There's a heading for each file in rules/.
import ../share/pair { Pair }
import ../share/subject { Module, Slot, Step }
import ./club { show_details }
import ./lineup { Cause, Lineup, Signature, Standing, approval, plain_module, tamper }

// Ann's module has passed both inspections. Bo's has passed none, and its approval for the west
// joint has been canceled. Cy's was sent back for too tight a curve.
fn sample_state() -> State {
  var modules = ["ann", "bo", "cy"].map(id => plain_module(id)), lineup = Lineup()
  modules[2].design.tightest_curve = 600
  lineup.set_modules(modules, cause_by("cy"))
  approve(edit lineup, "ann", :track, "tess")
  approve(edit lineup, "ann", :wiring, "walt")
  approve(edit lineup, "bo", :west, "ann")
  lineup.signatures[canceled_slot].standing = :canceled
  send_back(edit lineup, "cy", :track, "tess", "Ease the curve.")
  var db = State {}
  db.names.insert("tess", "Tess")
  db.shows.insert("spring", Show { details: show_details("Spring Meet"), lineup })
  db
}

const canceled_slot = Slot { module_id: "bo", step: :west }
const sent_back_slot = Slot { module_id: "cy", step: :track }

fn cause_by(member_id: Str) -> Cause {
  Cause { member_id, at: Moment.epoch(), change: :edited(member_id) }
}

fn approve(edit lineup: Lineup, module_id: Str, step: Step, signer_id: Str) {
  slot = Slot { module_id, step }
  lineup.signatures[slot] = approval(lineup, slot, signer_id)
}

fn send_back(edit lineup: Lineup, module_id: Str, step: Step, signer_id: Str, note: Str) {
  slot = Slot { module_id, step }
  lineup.signatures[slot] = Signature {
    ..approval(lineup, slot, signer_id),
    verdict: :sent_back,
    note,
  }
}

// Gives the name of the first rule that the edit breaks.
fn broken_rule(before: State, take tx: saved_state.Tx, make_edit: fn(edit State)) -> Text? {
  var after = copy before
  make_edit(edit after)
  saved_state.run_rules(before, after, edit tx)
  tx.broken_rule.map(rule => "{rule.text()}")
}

fn tx_by(user_id: Str, role: Role, now: Moment = Moment.epoch()) -> saved_state.Tx {
  saved_state.fake_tx(user_id, now, role.rank())
}

// A change that's made by a coordinator who has this address.
fn coordinators_tx(email: Str) -> saved_state.Tx {
  var accounts = tx_by("", :member)
  member = members.add_account(edit accounts, email, members.no_password(), database)
  var tx = tx_by(member.id, :coordinator)
  tx.members = copy accounts.members
  tx
}

fn edit_spring(edit db: State, make_edit: fn(edit Lineup)) {
  _ = db.shows.update("spring", show => make_edit(edit show.lineup))
}

// The next three start from `sample_state`.
fn is_allowed(user_id: Str, role: Role, make_edit: fn(edit State)) -> Bool {
  broken_rule(sample_state(), tx_by(user_id, role), make_edit) is none
}

fn breaks(
  user_id: Str,
  role: Role,
  now: Moment = Moment.epoch(),
  make_edit: fn(edit Lineup),
) -> Text? {
  broken_rule(sample_state(), tx_by(user_id, role, now: now), db => edit_spring(edit db, make_edit))
}

fn tampering_breaks(user_id: Str, role: Role, make_edit: fn(edit List<Module>)) -> Text? {
  breaks(user_id, role, lineup => tamper(edit lineup, make_edit))
}

// ## Names

test "only a coordinator sets someone else's name" {
  expect is_allowed("ann", :member, db => db.names.put("ann", "Ann"))
  expect not is_allowed("bo", :track_inspector, db => db.names.put("ann", "Ann"))
  expect is_allowed("bo", :coordinator, db => db.names.put("ann", "Ann"))
}

test "a sample member sets nobody else's name" {
  (email, is_own) = (each("gus@sample.example", "gus@example.com"), each(true, false))
  tx = coordinators_tx(email)
  member_id: Text = if is_own { tx.user_id } else { "tess" }
  expect (broken_rule(sample_state(), tx, db => db.names.put(member_id, "Gus")) is none)
    == (is_own or email == "gus@example.com")
}

test "nobody is given another member's name" {
  expect not is_allowed("ann", each(Role.all), db => db.names.put("ann", "tess"))
  expect is_allowed("tess", :member, db => db.names.put("tess", "TESS"))
  expect not is_allowed("di", :coordinator, db => {
    for id in ["ann", "bo"] { db.names.put(id, "Sam") }
  })
}

test "a name that's given can be read" {
  (rule, name) = ("a name that's given can be read", each("\u{2800}", "Di\u{202e}"))
  expect broken_rule(sample_state(), tx_by("ann", :member), db => db.names.put("ann", name)) == rule
  expect tampering_breaks("bo", :member, it => it[1].design.name = name) == rule
  expect broken_rule(sample_state(), tx_by("di", :coordinator), db => {
    db.shows.put(each("spring", "fall"), Show { details: show_details(name) })
  }) == rule
}

// ## Shows

test "only a coordinator manages shows" {
  (role, fall) = (each(Role.all), Show { details: show_details("Fall Meet") })
  may_manage = role is :coordinator
  expect is_allowed("ann", role, db => db.shows.put(each("spring", "fall"), fall)) == may_manage
  expect is_allowed("ann", role, db => db.shows.remove("spring")) == may_manage
}

test "a sample member changes no show but the sample" {
  email = each("gus@sample.example", "gus@example.com")
  var before = sample_state()
  before.shows.insert(sample_show_id, Show { details: show_details("Sample") })
  (id, is_deleted) = each((each("spring", sample_show_id), each(true, false)), ("fall", false))

  broken = broken_rule(before, coordinators_tx(email), db => {
    if is_deleted {
      db.shows.remove(id)
    } else {
      db.shows.put(id, Show { details: show_details("Fall Meet") })
    }
  })

  is_barred = email == "gus@sample.example" and id != sample_show_id
  expect (broken == "a sample member changes no show but the sample") == is_barred
  expect (broken is not none) == is_barred
}

test "only a show that's new, and has the sample's id, may arrive with others' modules in it" {
  signed = sample_state().shows.get("spring") else panic("it's listed")
  expect is_allowed("di", :coordinator, db => db.shows.put(sample_show_id, signed))
  expect not is_allowed("di", :coordinator, db => db.shows.put("fall", signed))
  expect not is_allowed("di", :track_inspector, db => db.shows.put(sample_show_id, signed))

  var before = State {}
  before.shows.put(sample_show_id, Show { details: signed.details })
  expect broken_rule(before, tx_by("di", :coordinator), db => db.shows.put(sample_show_id, signed))
    is not none
}

test "a show that's over keeps its lineup" {
  later = show_details("Spring Meet").last_day.start_of_day() + 48h
  expect breaks("tess", :track_inspector, now: later, it => approve(edit it, "bo", :track, "tess"))
    == "a show that's over keeps its lineup"
}

// ## Owners

test "only its owner submits or changes a module" {
  rule = "only its owner submits or changes a module"
  expect tampering_breaks("bo", :member, it => it[1].design.length = 900) is none
  expect tampering_breaks("di", :coordinator, it => it[1].design.length = 900) == rule
  expect tampering_breaks("bo", :member, it => it.push(plain_module("di"))) == rule
  expect breaks(each("bo", "di"), each(Role.all), it => {
    it.hand_over("bo", "di")
    tamper(edit it, modules => modules[1].design.length = 900)
  }) == rule
}

test "only its owner or a coordinator hands a module over" {
  rule = "only its owner or a coordinator hands a module over"
  (who, role) = (each("ann", "bo", "di"), each(Role.all))
  expect breaks(who, role, it => it.hand_over("bo", "di"))
    == if who == "bo" or role is :coordinator { none } else { some(Text(rule)) }
}

test "a handover changes no place, lock, signature or other module" {
  expect breaks("di", :coordinator, it => {
    it.hand_over("bo", "di")
    match each("place", "lock", "signature", "owner") {
      "place" => tamper(edit it, modules => modules.swap(1, 2))
      "lock" => it.set_lock(Pair { west_id: "ann", east_id: "bo" }, true)
      "signature" => approve(edit it, "ann", :east, "di")
      else => it.hand_over("cy", "di")
    }
  }) == "a handover changes nothing else"
}

test "nobody is handed a module that they've approved" {
  expect breaks("ann", :member, it => it.hand_over("ann", each("tess", "walt")))
    == "nobody is handed a module that they've approved"

  // Ann's approval of Bo's module was canceled, and Tess sent Cy's back.
  expect breaks("bo", :member, it => it.hand_over("bo", "ann")) is none
  expect breaks("cy", :member, it => it.hand_over("cy", "tess")) is none
}

test "a module counts its handovers" {
  rule = "a module counts its handovers"
  expect tampering_breaks("bo", :member, it => it[1].owner_id = "di") == rule
  expect tampering_breaks("bo", :member, it => it[1].handovers = 1) == rule
  expect tampering_breaks("di", :member, it => it.push(Module {
    ..plain_module("di"),
    handovers: 1,
  })) == rule
}

// ## Places

test "only a coordinator moves modules, or takes out another's" {
  rule = "only a coordinator moves modules, or takes out another's"
  expect tampering_breaks("di", :coordinator, it => it.swap(1, 2)) is none
  expect tampering_breaks("bo", :member, it => it.swap(1, 2)) == rule
  expect breaks("cy", :member, it => take_out_cys(edit it)) is none
  expect breaks("bo", :member, it => take_out_cys(edit it)) == rule
}

fn take_out_cys(edit lineup: Lineup) {
  tamper(edit lineup, modules => modules.truncate(2))
  _ = lineup.signatures.swap_remove(sent_back_slot)
}

const locked_joint = Pair { west_id: "b", east_id: "c" }

// Ann owns a, b and c, and Bo owns d. Only the joint between b and c is locked.
fn locking_breaks(user_id: Str, role: Role, make_edit: fn(edit Lineup)) -> Text? {
  var lineup = Lineup(), before = State {}
  modules = ["a", "b", "c", "d"].map(id => Module {
    ..plain_module(id),
    owner_id: if id == "d" { "bo" } else { "ann" },
  })

  lineup.set_modules(modules, cause_by("ann"))
  lineup.set_lock(locked_joint, true)
  before.shows.insert("spring", Show { details: show_details("Spring Meet"), lineup })
  broken_rule(before, tx_by(user_id, role), db => edit_spring(edit db, make_edit))
}

test "two locked modules stay side by side, until one is taken out" {
  expect locking_breaks("di", :coordinator, it => {
    it.set_lock(locked_joint, false)
    tamper(edit it, modules => modules.swap(1, each(0, 2)))
  }) == "two locked modules stay side by side"

  expect locking_breaks("di", :coordinator, it => tamper(edit it, modules => modules.swap(0, 3)))
    is none
  expect locking_breaks("ann", :member, it => {
    it.set_modules(it.modules.filter(module => module.id != "b"), cause_by("ann"))
  }) is none
}

test "locking or unlocking changes nothing else" {
  (joint, is_locked) = each((locked_joint, false), (Pair { west_id: "a", east_id: "b" }, true))
  expect locking_breaks("ann", :member, it => {
    it.set_lock(joint, is_locked)
    tamper(edit it, modules => modules[1].design.length = 900)
  }) == "locking or unlocking changes nothing else"

  expect locking_breaks("di", :coordinator, it => {
    it.set_lock(joint, is_locked)
    approve(edit it, "a", :east, "di")
  }) == "locking or unlocking changes nothing else"
}

test "only a coordinator or the owner of both sides locks or unlocks" {
  rule = "only a coordinator or the owner of both sides locks or unlocks"
  (who, role) = (each("ann", "bo"), each(Role.all))
  (joint, is_locked) = each(
    (locked_joint, false),
    (Pair { west_id: "a", east_id: "b" }, true),
    (Pair { west_id: "c", east_id: "d" }, true),
  )

  may_lock = role is :coordinator or (who == "ann" and joint.east_id != "d")
  expect locking_breaks(who, role, it => it.set_lock(joint, is_locked))
    == if may_lock { none } else { some(Text(rule)) }
}

// ## Signing

test "nobody signs for their own module" {
  expect breaks("bo", :track_inspector, it => approve(edit it, "bo", :track, "bo"))
    == "nobody signs for their own module"
}

test "two people pass a module's two inspections" {
  rule = "two people pass a module's two inspections"
  expect breaks("tess", :wiring_inspector, it => approve(edit it, "ann", :wiring, "tess")) == rule
  expect breaks("walt", :track_inspector, it => approve(edit it, "ann", :track, "walt")) == rule
  expect breaks("wes", :wiring_inspector, it => approve(edit it, "ann", :wiring, "wes")) is none
}

test "only the right person signs, in their own name" {
  rule = "only the right person signs, in their own name"
  expect breaks("tess", :track_inspector, it => approve(edit it, "bo", :track, "tess")) is none
  expect breaks("tess", :track_inspector, it => approve(edit it, "bo", :track, "tom")) == rule
  expect breaks(
    "di",
    each(:member, :wiring_inspector, :coordinator),
    it => approve(edit it, "bo", :track, "di"),
  ) == rule
  expect breaks("bo", :member, it => approve(edit it, "ann", :east, "bo")) is none
  expect breaks("cy", each(Role.all), it => approve(edit it, "ann", :east, "cy")) == rule
}

test "approvals come in order, and within the tolerances" {
  expect breaks("walt", :wiring_inspector, it => approve(edit it, "bo", :wiring, "walt"))
    == "approvals come in order"
  expect breaks("tess", :track_inspector, it => approve(edit it, "cy", :track, "tess"))
    == "nothing out of tolerance is approved"
}

test "sending a module back takes a reason" {
  expect breaks("tess", :track_inspector, it => send_back(edit it, "bo", :track, "tess", "Loose"))
    is none
  expect breaks("tess", :track_inspector, it => send_back(edit it, "bo", :track, "tess", " "))
    == "sending a module back takes a reason"
}

test "bringing a canceled signature back counts as signing again" {
  expect breaks("bo", :member, it => it.signatures[canceled_slot].standing = :current)
    == "only the right person signs, in their own name"
  expect breaks("ann", :member, it => it.signatures[canceled_slot].standing = :current)
    == "approvals come in order"
}

// ## Signatures

test "a signature is canceled when what it examined changes, and only then" {
  expect tampering_breaks("ann", :member, it => it[0].design.west.tracks = [104])
    == "a signature is canceled when what it examined changes"
  expect breaks("di", :coordinator, it => it.signatures = Map()) == "the other approvals stand"
}

test "nobody drops a signature that sent a module back, or one that's canceled" {
  (who, role) = (each("bo", "cy", "tess"), each(Role.all))
  expect breaks(who, role, it => _ = it.signatures.swap_remove(each(sent_back_slot, canceled_slot)))
    == "a signature only goes with its module"
}

test "only a change cancels a signature, and it isn't rewritten" {
  rule = "only a change cancels a signature, and it isn't rewritten"
  role = each(Role.all)
  expect breaks("cy", role, it => it.signatures[sent_back_slot].standing = :canceled) == rule
  expect breaks("di", role, it => it.signatures[canceled_slot].signer_id = "di") == rule
  expect breaks("ann", role, it => it.signatures[canceled_slot].note = "I never liked it.") == rule

  made_up = Slot { module_id: "bo", step: :east }
  expect breaks("di", role, it => it.signatures[made_up] = it.signatures[canceled_slot]) == rule

  expect breaks("cy", role, it => ease_the_curve(edit it)) is none
  expect breaks("cy", role, it => {
    ease_the_curve(edit it)
    it.signatures[sent_back_slot].verdict = :approved
  }) == rule
}

fn ease_the_curve(edit lineup: Lineup) {
  var modules = copy lineup.modules
  modules[2].design.tightest_curve = 800
  lineup.set_modules(modules, cause_by("cy"))
}

test "a canceled signature names whoever canceled it, for good" {
  (rule, role) = ("a canceled signature names whoever canceled it, for good", each(Role.all))
  later = Cause { ..cause_by("cy"), at: Moment.epoch() + 1h }
  expect breaks("cy", role, it => {
    ease_the_curve(edit it)
    it.signatures[sent_back_slot].cause = each(none, some(cause_by("bo")), some(later))
  }) == rule

  // The joint changes again, which doesn't make Ann the one who canceled it.
  expect breaks("ann", role, it => {
    var modules = copy it.modules
    modules[0].design.east.rail_height = 8.1
    it.set_modules(modules, cause_by("ann"))
    it.signatures[canceled_slot].cause = cause_by("ann")
  }) == rule
}

test "only its owner answers for a module that was sent back" {
  rule = "only its owner answers for a module that was sent back"
  (role, answered) = (each(Role.all), Standing.answered("It's been relaid."))
  expect breaks("cy", role, it => it.signatures[sent_back_slot].standing = answered) is none
  expect breaks(each("bo", "tess"), role, it => it.signatures[sent_back_slot].standing = answered)
    == rule
  expect breaks("cy", role, it => it.signatures[sent_back_slot].standing = :answered(" ")) == rule
  expect breaks("bo", role, it => it.signatures[canceled_slot].standing = answered) == rule
  expect breaks("bo", role, it => {
    it.signatures[Slot { module_id: "bo", step: :track }] = Signature {
      ..it.signatures[sent_back_slot],
      standing: answered,
    }
  }) == rule

  expect breaks("cy", role, it => {
    it.signatures[sent_back_slot].standing = answered
    it.signatures[sent_back_slot].note = "A fine curve."
  }) == rule
}

test "an owner's reply stays until the next signature" {
  var before = sample_state()
  edit_spring(
    edit before,
    it => it.signatures[sent_back_slot].standing = :answered("It's been relaid."),
  )
  expect broken_rule(before, tx_by("cy", :member), db => edit_spring(edit db, it => {
    ease_the_curve(edit it)
    it.signatures[sent_back_slot].standing = :canceled
  })) == "an owner's reply stays until the next signature"
}
