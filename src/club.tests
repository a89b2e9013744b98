// A small club for scenes to start from. Its helpers find a module by its name.
import calls { Edit, ExportCall, Seen }
import time
import server/scenarios { TestClient }
import ../share/design { Design, End }
import ../share/pair { Pair }
import ../share/place { Place }
import ../share/standard { usual_design }
import ../share/subject { Step }
import ./boards { Board, Sheet }
import ./clients { invited, signed_in }
import ./handovers { ownership_of }
import ./lines { Line }
import ./lineup { Verdict }
import ./locks
import ./modules
import ./people
import ./show { ShowDetails }
import ./shows
import ./signing

// Tess inspects track, and Walt inspects wiring.
pub data Club {
  show_id: Text,
  coordinator: TestClient,
  tess: TestClient,
  walt: TestClient,
  ann: TestClient,
  bo: TestClient,
  cy: TestClient,
}

pub const double_end = End { tracks: [100, 150], rail_height: 8 }
pub const single_end = End { tracks: [100], rail_height: 8 }
pub const blank_end = End { tracks: [], rail_height: none }

// A scene starts on March 1, 2027.
pub fn show_details(name: Str, first: Str = "2027-04-10", last: Str = "2027-04-11") -> ShowDetails {
  ShowDetails { name, venue: "Grange Hall", first_day: day(first), last_day: day(last) }
}

pub fn day(text: Str) -> time.Date { time.Date.parse(text) else panic("that isn't a date") }

pub fn Club.with_no_modules() -> Club {
  coordinator = signed_in("admin")
  Club {
    show_id: coordinator.send(
      Server.shows.add(show_details("Spring Meet", "2027-03-02", "2027-03-03"))
    ),
    coordinator,
    tess: invited("Tess", :track_inspector).0,
    walt: invited("Walt", :wiring_inspector).0,
    ann: invited("Ann").0,
    bo: invited("Bo").0,
    cy: invited("Cy").0,
  }
}

// From west to east, the lineup has Ann's Alder, Bo's Birch and Cy's Cedar. Nothing is signed.
pub fn Club.new() -> Club {
  club = Club.with_no_modules()
  club.submit(club.ann, "Alder")
  club.submit(club.bo, "Birch")
  club.submit(club.cy, "Cedar")
  club
}

// Neither of Birch's joints fits, and nothing is signed.
pub fn Club.with_misfits() -> Club {
  club = Club.with_no_modules()
  club.submit(club.ann, "Alder")
  club.submit(club.ann, "Birch", west: single_end, east: single_end)
  club.submit(club.cy, "Cedar")
  club.submit(club.bo, "Dogwood", east: single_end)
  club
}

pub fn Club.board(self, viewer: TestClient) -> Board { viewer.send(Server.boards.one(@show_id)) }

pub fn Club.order(self) -> List<Text> {
  @board(@coordinator).sheets.map(it => it.module.design.name)
}

pub fn Club.sheet_for(self, viewer: TestClient, name: Str) -> Sheet {
  @board(viewer).sheets.first_where(it => it.module.design.name == name)
    else panic("it isn't listed")
}

pub fn Club.sheet(self, name: Str) -> Sheet { @sheet_for(@coordinator, name) }
pub fn Club.id(self, name: Str) -> Text { @sheet(name).module.id }
pub fn Club.address(self, name: Str) -> Text { "/shows/{@show_id}/modules/{@id(name)}" }

pub fn Club.east_end(self) -> Place {
  Place { west_id: @board(@coordinator).sheets.last()?.module.id, east_id: none }
}

pub fn Club.submit(
  self,
  owner: TestClient,
  name: Str,
  west: End = double_end,
  east: End = double_end,
) {
  design = Design { ..usual_design(name), west, east }
  _ = owner.send(Server.modules.submit(@show_id, @east_end(), design))
}

// A new order for the lineup as it is now, which can be sent later.
pub fn Club.reordering(self, names: [Str]) -> ExportCall<()> {
  ids = @board(@coordinator).sheets.map(it => it.module.id)
  Server.shows.reorder(@show_id, Seen.of(ids), names.map(name => @id(name)))
}

pub fn Club.locking(self, west: Str, east: Str, is_locked: Bool = true) -> ExportCall<()> {
  Server.locks.set(@show_id, Seen.of(Pair { west_id: @id(west), east_id: @id(east) }), is_locked)
}

// A handover of the module as it is now to the member with that name, which can be sent later.
pub fn Club.handing(self, name: Str, recipient: Str) -> ExportCall<()> {
  person = @coordinator.send(Server.people.list()).first_where(it => it.name == recipient)
    else panic("they aren't listed")
  Server.handovers.hand_over(@show_id, Seen.of(ownership_of(@sheet(name).module)), person.id)
}

// Each locked joint, as in "Alder-Birch".
pub fn Club.locked(self) -> List<Text> {
  board = @board(@coordinator)
  names = Map.of(board.sheets, it => (it.module.id, it.module.design.name))
  board.locks.map(it => "{names[it.west_id]}-{names[it.east_id]}")
}

pub fn Club.change(self, owner: TestClient, name: Str, make_edit: fn(edit Design)) {
  module = @sheet(name).module
  var changed = copy module.design
  make_edit(edit changed)
  _ = owner.send(Server.modules.change(@show_id, module.id, Edit.of(module.design, changed)))
}

pub fn Club.line_for(self, viewer: TestClient, name: Str, step: Step) -> Line {
  @sheet_for(viewer, name).lines.first_where(it => it.step == step) else panic("it isn't needed")
}

pub fn Club.line(self, name: Str, step: Step) -> Line { @line_for(@coordinator, name, step) }

// A decision on the details as they are now, which can be sent later.
pub fn Club.deciding(
  self,
  name: Str,
  step: Step,
  verdict: Verdict = :approved,
  note: Str = "",
) -> ExportCall<()> {
  Server.signing.sign(@show_id, Seen.of(@line(name, step).review), verdict, note)
}

pub fn Club.asking_again(self, name: Str, step: Step, reply: Str) -> ExportCall<()> {
  Server.signing.ask_again(@show_id, Seen.of(@line(name, step).review), reply)
}

pub fn Club.inspect(self, name: Str) {
  @tess.send(@deciding(name, :track))
  @walt.send(@deciding(name, :wiring))
}

pub fn Club.clear_all(self) {
  for name in @order() { @inspect(name) }
  @bo.send(@deciding("Alder", :east))
  @cy.send(@deciding("Birch", :east))
  @ann.send(@deciding("Birch", :west))
  @bo.send(@deciding("Cedar", :west))
}

pub fn Club.statuses(self, name: Str) -> Text {
  @sheet(name).lines.map(it => it.status.name).join(" ")
}
