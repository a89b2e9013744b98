// What a coordinator can do to a show.
import calls
import editing { Draft }
import router
import extra/sortable { Sortable }
import widgets/dialog
import widgets/menus
import ../../share/subject { Module }
import ../../src/boards { Board }
import ../../src/show { ShowDetails }
import ../../src/shows { ShowOutline }
import ./consequences { Consequences }
import ./layout { Field }
import ./lock_mark { LockMark }

pub view NewShowDialog(on.close) {
  var draft = Draft<ShowDetails>.blank()

  <dialog.Dialog aria-label="New show" on.close={on.close()}>
    <form
      edits={edit @draft}
      key={1}
      on.submit={
        id = await Server.shows.add(form)
        router.push("/shows/{id}")
      }
    >
      <h2>"New show"</h2>
      <ShowFields details={edit @draft} on.cancel={on.close()}/>
    </form>
  </dialog.Dialog>
}

view ShowFields(edit details: Draft<ShowDetails>, on.cancel) {
  <Field label="Name" value={edit @details.name} required/>
  <Field label="Venue" value={edit @details.venue}/>
  <Field label="First day" type="date" value={edit @details.first_day} required/>
  <Field label="Last day" type="date" value={edit @details.last_day} required/>
  <footer>
    <button type="button" on.click={on.cancel()}>"Cancel"</button>
    <button class="primary">"Save"</button>
  </footer>
}

pub view ShowMenu(board: Board) {
  live module_ids = board.sheets.map(sheet => sheet.module.id)
  live decision = calls.deciding_on(ShowOutline { details: board.details, module_ids: @module_ids })
  var is_editing = false
  var is_reordering = false

  action delete() {
    skip if running

    detail = "Its lineup and all its signatures will be lost."
    if await dialog.confirm(
      "Delete {board.details.name}?",
      detail: detail,
      accept: "Delete it",
      is_destructive: true,
    ) {
      await Server.shows.delete(board.id, @decision.seen)
      router.push("/shows")
    }
  }

  <menus.Menu>
    view label() { "Manage" }
    if not board.is_over and board.sheets.size > 1 {
      <menus.MenuItem on.click={@is_reordering = true}>"Reorder the lineup"</menus.MenuItem>
    }
    <menus.MenuItem on.click={@is_editing = true}>"Edit the show"</menus.MenuItem>
    <menus.MenuItem on.click={delete()}>"Delete the show"</menus.MenuItem>
  </menus.Menu>
  if @is_editing {
    <EditShowDialog board={board} on.close={@is_editing = false}/>
  }
  if @is_reordering {
    <ReorderDialog board={board} on.close={@is_reordering = false}/>
  }
}

view EditShowDialog(board: Board, on.close) {
  var draft = Draft.of(board.details)

  <dialog.Dialog aria-label="Show details" on.close={on.close()}>
    <form
      edits={edit @draft}
      key={board.id}
      on.submit={
        await Server.shows.change(board.id, form)
        on.close()
      }
    >
      <h2>"Show details"</h2>
      <ShowFields details={edit @draft} on.cancel={on.close()}/>
    </form>
  </dialog.Dialog>
}

// Puts the modules in `order`. One that isn't listed there follows its west neighbor.
fn arranged(lineup: [Module], order: [Text]) -> List<Module> {
  var modules = order.filter_map(id => lineup.first_where(it => it.id == id))
  for at, module in lineup {
    if order.has(module.id) { continue }
    neighbor_at = modules.find_where(it => it.id == lineup.get(at - 1)?.id)
    modules.insert((neighbor_at else -1) + 1, module)
  }

  modules
}

// Modules may come and go while this is open, and what has been dragged stays as it is.
view ReorderDialog(board: Board, on.close) {
  live lineup = board.sheets.map(sheet => sheet.module)
  live decision = calls.deciding_on(@lineup.map(module => module.id))
  var dragged: List<Text> = []
  live proposed = arranged(@lineup, @dragged)
  live order = @proposed.map(module => module.id)

  <dialog.Dialog aria-label="The lineup's order" on.close={on.close()}>
    <form
      on.submit={
        await Server.shows.reorder(board.id, @decision.seen, @order)
        await on.close()
      }
    >
      <hgroup>
        <h2>"The lineup's order"</h2><p>"Drag the modules into place. West is at the top."</p>
      </hgroup>
      <Sortable
        items={@proposed}
        id={module => module.id}
        name={module => Text(module.design.name)}
        label="Lineup"
        on.move={
          @dragged = @order
          value.apply(edit @dragged, id => id)
        }
      >
        view row(module) { <OrderRow board={board} module={module}/> }
      </Sortable>
      <PartedLocks board={board} proposed={@proposed}/>
      <Consequences board={board} proposed={@proposed}/>
      <footer>
        <button type="button" on.click={on.close()}>"Cancel"</button>
        <button class="primary">"Save order"</button>
      </footer>
    </form>
  </dialog.Dialog>
}

// A module in the list, and under its name, what there is to say about its east end.
view OrderRow(board: Board, module: Module) {
  live partner_id = board.locks.first_where(lock => lock.west_id == module.id)?.east_id

  <div class="order-row">
    <div>{module.design.name}</div>
    if board.sheets.first_where(it => it.module.id == @partner_id) is some(partner) {
      <small><LockMark words="Locked to {partner.module.design.name}"/></small>
    }
  </div>
}

view PartedLocks(board: Board, proposed: List<Module>) {
  live parted = board.locks.filter(lock => not lock.meets_in(proposed))

  if not @parted.is_empty() {
    <div class="alert danger parted" role="status">
      <div>
        <b>"This order can't be saved"</b>
        for lock in @parted key lock.west_id { <p>{lock.locked_words(proposed)}</p> }
      </div>
    </div>
  }
}
