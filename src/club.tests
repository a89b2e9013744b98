// A small club for scenes to start from. Its helpers find a module or a member by name. One that
// ends in "ing" gives a call on things as they are now, which anyone can send, then or later.
import calls { Edit, ExportCall, Seen }
import time
import server/scenarios { TestClient }
import ../share/design { Design, End }
import ../share/pair { Pair }
import ../share/place { Place }
import ../share/standard { usual_design }
import ../share/subject { Step }
import ./boards { Board, Sheet }
import ./clients { id_named, invited, signed_in }
import ./handovers { ownership_of }
import ./lines { Line }
import ./lineup { Verdict }
import ./locks
import ./modules
import ./people
import ./roles { Role }
import ./show { ShowDetails }
import ./shows { ShowOutline }
import ./signing

// Tess inspects track, and Walt inspects wiring.
pub data Club {
  show_id: Text,
  coordinator: TestClient,
  tess: TestClient,
  walt: TestClient,
  ann: TestClient,
  bo: TestClient,
  cy: TestClient,
}

const double_end = End { tracks: [100, 150], rail_height: 8 }
pub const single_end = End { tracks: [100], rail_height: 8 }
pub const blank_end = End { tracks: [], rail_height: none }

// A scene starts on March 1, 2027.
pub fn show_details(name: Str, first: Str = "2027-04-10", last: Str = "2027-04-11") -> ShowDetails {
  ShowDetails { name, venue: "Grange Hall", first_day: day(first), last_day: day(last) }
}

pub fn day(text: Str) -> time.Date { time.Date.parse(text) else panic("that isn't a date") }

// Long enough for the club's show to be over. Its last day ends at noon UTC on March 4, which is 75
// hours into a scene.
pub const until_show_is_over = 76h

pub fn Club.with_no_modules() -> Club {
  coordinator = signed_in("admin")
  Club {
    show_id: coordinator.send(
      Server.shows.add(show_details("Spring Meet", "2027-03-02", "2027-03-03"))
    ),
    coordinator,
    tess: invited("Tess", :track_inspector).0,
    walt: invited("Walt", :wiring_inspector).0,
    ann: invited("Ann").0,
    bo: invited("Bo").0,
    cy: invited("Cy").0,
  }
}

// From west to east, the lineup has Ann's Alder, Bo's Birch and Cy's Cedar. Nothing is signed.
pub fn Club.new() -> Club {
  club = Club.with_no_modules()
  club.submit(club.ann, "Alder")
  club.submit(club.bo, "Birch")
  club.submit(club.cy, "Cedar")
  club
}

// Neither of Birch's joints fits, and nothing is signed.
pub fn Club.with_misfits() -> Club {
  club = Club.with_no_modules()
  club.submit(club.ann, "Alder")
  club.submit(club.ann, "Birch", west: single_end, east: single_end)
  club.submit(club.cy, "Cedar")
  club.submit(club.bo, "Dogwood", east: single_end)
  club
}

// The same people, in a second show that has no modules.
pub fn Club.in_new_show(self, name: Str) -> Club {
  Club { ..self, show_id: @coordinator.send(Server.shows.add(show_details(name))) }
}

// ## Reading the board

pub fn Club.board(self, viewer: TestClient) -> Board { viewer.send(Server.boards.one(@show_id)) }

pub fn Club.order(self) -> List<Text> {
  @board(@coordinator).sheets.map(it => it.module.design.name)
}

pub fn Club.sheet_for(self, viewer: TestClient, name: Str) -> Sheet {
  @board(viewer).sheets.first_where(it => it.module.design.name == name)
    else panic("it isn't listed")
}

pub fn Club.sheet(self, name: Str) -> Sheet { @sheet_for(@coordinator, name) }

pub fn Club.id(self, name: Str) -> Text { @sheet(name).module.id }

pub fn Club.address(self, name: Str) -> Text { "/shows/{@show_id}/modules/{@id(name)}" }

pub fn Club.line_for(self, viewer: TestClient, name: Str, step: Step) -> Line {
  @sheet_for(viewer, name).lines.first_where(it => it.step == step) else panic("it isn't needed")
}

pub fn Club.line(self, name: Str, step: Step) -> Line { @line_for(@coordinator, name, step) }

pub fn Club.statuses(self, name: Str) -> Text {
  @sheet(name).lines.map(it => it.status.name).join(" ")
}

// Each locked joint, as in "Alder-Birch".
pub fn Club.locked(self) -> List<Text> {
  board = @board(@coordinator)
  names = Map.of(board.sheets, it => (it.module.id, it.module.design.name))
  board.locks.map(it => "{names[it.west_id]}-{names[it.east_id]}")
}

// ## Members

pub fn Club.appoint(self, name: Str, role: Role) {
  @coordinator.send(Server.people.set_role(id_named(@coordinator, name), role))
}

pub fn Club.set_disabled(self, name: Str, is_disabled: Bool) {
  @coordinator.send(Server.people.set_disabled(id_named(@coordinator, name), is_disabled))
}

// ## The show

pub fn Club.editing_show(self, make_edit: fn(edit ShowDetails)) -> ExportCall<ShowDetails> {
  details = @board(@coordinator).details
  var changed = copy details
  make_edit(edit changed)
  Server.shows.change(@show_id, Edit.of(details, changed))
}

pub fn Club.deleting_show(self) -> ExportCall<()> {
  board = @board(@coordinator)
  outline = ShowOutline { details: board.details, module_ids: board.sheets.map(it => it.module.id) }
  Server.shows.delete(@show_id, Seen.of(outline))
}

pub fn Club.reordering(self, names: [Str]) -> ExportCall<()> {
  ids = @board(@coordinator).sheets.map(it => it.module.id)
  Server.shows.reorder(@show_id, Seen.of(ids), names.map(name => @id(name)))
}

pub fn Club.locking(self, west: Str, east: Str, is_locked: Bool = true) -> ExportCall<()> {
  Server.locks.set(@show_id, Seen.of(Pair { west_id: @id(west), east_id: @id(east) }), is_locked)
}

// ## Modules

pub fn Club.east_end(self) -> Place {
  Place { west_id: @board(@coordinator).sheets.last()?.module.id, east_id: none }
}

pub fn Club.between(self, west: Str, east: Str) -> Place {
  Place { west_id: @id(west), east_id: @id(east) }
}

// The place that has this many modules to its west.
pub fn Club.place(self, at: Int) -> Place {
  sheets = @board(@coordinator).sheets
  Place { west_id: sheets.get(at - 1)?.module.id, east_id: sheets.get(at)?.module.id }
}

pub fn Club.submitting(self, name: Str, at: Place) -> ExportCall<Text> {
  Server.modules.submit(@show_id, at, usual_design(name))
}

// It goes at the east end.
pub fn Club.submit(
  self,
  owner: TestClient,
  name: Str,
  west: End = double_end,
  east: End = double_end,
) {
  design = Design { ..usual_design(name), west, east }
  _ = owner.send(Server.modules.submit(@show_id, @east_end(), design))
}

pub fn Club.change(self, owner: TestClient, name: Str, make_edit: fn(edit Design)) {
  module = @sheet(name).module
  var changed = copy module.design
  make_edit(edit changed)
  _ = owner.send(Server.modules.change(@show_id, module.id, Edit.of(module.design, changed)))
}

pub fn Club.taking_out(self, name: Str) -> ExportCall<()> {
  Server.modules.withdraw(@show_id, Seen.of(@sheet(name).module))
}

pub fn Club.handing(self, name: Str, recipient: Str) -> ExportCall<()> {
  recipient_id = id_named(@coordinator, recipient)
  Server.handovers.hand_over(@show_id, Seen.of(ownership_of(@sheet(name).module)), recipient_id)
}

// ## Signatures

pub fn Club.deciding(
  self,
  name: Str,
  step: Step,
  verdict: Verdict = :approved,
  note: Str = "",
) -> ExportCall<()> {
  Server.signing.sign(@show_id, Seen.of(@line(name, step).review), verdict, note)
}

pub fn Club.asking_again(self, name: Str, step: Step, reply: Str) -> ExportCall<()> {
  Server.signing.ask_again(@show_id, Seen.of(@line(name, step).review), reply)
}

pub fn Club.inspect(self, name: Str) {
  @tess.send(@deciding(name, :track))
  @walt.send(@deciding(name, :wiring))
}

pub fn Club.clear_all(self) {
  for name in @order() { @inspect(name) }
  @bo.send(@deciding("Alder", :east))
  @cy.send(@deciding("Birch", :east))
  @ann.send(@deciding("Birch", :west))
  @bo.send(@deciding("Cedar", :west))
}
