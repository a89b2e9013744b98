// A small club for scenes to start from. Its helpers find a module by its name.
import calls { Edit, ExportCall, Seen }
import server/scenarios { TestClient }
import ../share/design { Design }
import ../share/place { Place }
import ../share/standard { usual_design }
import ../share/subject { Step }
import ./account { signed_in }
import ./boards { Board, Sheet }
import ./lines { Line }
import ./lineup { Verdict }
import ./modules
import ./people { invited }
import ./shows { show_details }
import ./signing

// Tess inspects track, and Walt inspects wiring.
pub data Club {
  show_id: Text,
  coordinator: TestClient,
  tess: TestClient,
  walt: TestClient,
  ann: TestClient,
  bo: TestClient,
  cy: TestClient,
}

// From west to east, the lineup has Ann's Alder, Bo's Birch and Cy's Cedar. Nothing is signed.
pub fn Club.new() -> Club {
  coordinator = signed_in("admin")
  club = Club {
    show_id: coordinator.send(
      Server.shows.add(show_details("Spring Meet", "2027-03-02", "2027-03-03"))
    ),
    coordinator,
    tess: invited("Tess", :track_inspector).0,
    walt: invited("Walt", :wiring_inspector).0,
    ann: invited("Ann").0,
    bo: invited("Bo").0,
    cy: invited("Cy").0,
  }

  club.submit(club.ann, "Alder")
  club.submit(club.bo, "Birch")
  club.submit(club.cy, "Cedar")
  club
}

pub fn Club.board(self, viewer: TestClient) -> Board { viewer.send(Server.boards.one(@show_id)) }

pub fn Club.order(self) -> List<Text> {
  @board(@coordinator).sheets.map(it => it.module.design.name)
}

pub fn Club.sheet_for(self, viewer: TestClient, name: Str) -> Sheet {
  @board(viewer).sheets.first_where(it => it.module.design.name == name)
    else panic("it isn't listed")
}

pub fn Club.sheet(self, name: Str) -> Sheet { @sheet_for(@coordinator, name) }
pub fn Club.id(self, name: Str) -> Text { @sheet(name).module.id }
pub fn Club.address(self, name: Str) -> Text { "/shows/{@show_id}/modules/{@id(name)}" }

pub fn Club.east_end(self) -> Place {
  Place { west_id: @board(@coordinator).sheets.last()?.module.id, east_id: none }
}

pub fn Club.submit(self, owner: TestClient, name: Str) {
  _ = owner.send(Server.modules.submit(@show_id, @east_end(), usual_design(name)))
}

pub fn Club.change(self, owner: TestClient, name: Str, make_edit: fn(edit Design)) {
  module = @sheet(name).module
  var changed = copy module.design
  make_edit(edit changed)
  _ = owner.send(Server.modules.change(@show_id, module.id, Edit.of(module.design, changed)))
}

pub fn Club.line_for(self, viewer: TestClient, name: Str, step: Step) -> Line {
  @sheet_for(viewer, name).lines.first_where(it => it.step == step) else panic("it isn't needed")
}

pub fn Club.line(self, name: Str, step: Step) -> Line { @line_for(@coordinator, name, step) }

// A decision on the details as they are now, which can be sent later.
pub fn Club.deciding(
  self,
  name: Str,
  step: Step,
  verdict: Verdict = :approved,
  note: Str = "",
) -> ExportCall<()> {
  Server.signing.sign(@show_id, Seen.of(@line(name, step).review), verdict, note)
}

pub fn Club.asking_again(self, name: Str, step: Step, reply: Str) -> ExportCall<()> {
  Server.signing.ask_again(@show_id, Seen.of(@line(name, step).review), reply)
}

pub fn Club.inspect(self, name: Str) {
  @tess.send(@deciding(name, :track))
  @walt.send(@deciding(name, :wiring))
}

pub fn Club.clear_all(self) {
  for name in @order() { @inspect(name) }
  @bo.send(@deciding("Alder", :east))
  @cy.send(@deciding("Birch", :east))
  @ann.send(@deciding("Birch", :west))
  @bo.send(@deciding("Cedar", :west))
}

pub fn Club.statuses(self, name: Str) -> Text {
  @sheet(name).lines.map(it => it.status.name).join(" ")
}
