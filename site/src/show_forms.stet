// What a coordinator can do to a show.
import calls
import editing { Draft }
import router
import widgets/dialog
import widgets/menus
import ../../src/boards { Board }
import ../../src/show { ShowDetails }
import ../../src/shows { ShowOutline }
import ./board_parts { lineup_of }
import ./layout { Field }
import ./reorder_dialog { ReorderDialog }

pub view NewShowDialog(on.close) {
  var draft = Draft<ShowDetails>.blank()

  <dialog.Dialog aria-label="New show" on.close={on.close()}>
    <form
      edits={edit @draft}
      key={1}
      on.submit={
        id = await Server.shows.add(form)
        router.push("/shows/{id}")
      }
    >
      <h2>"New show"</h2>
      <ShowFields details={edit @draft} on.cancel={on.close()}/>
    </form>
  </dialog.Dialog>
}

view ShowFields(edit details: Draft<ShowDetails>, on.cancel) {
  <Field label="Name" value={edit @details.name} required/>
  <Field label="Venue" value={edit @details.venue}/>
  <Field label="First day" type="date" value={edit @details.first_day} required/>
  <Field label="Last day" type="date" value={edit @details.last_day} required/>
  <footer>
    <button type="button" on.click={on.cancel()}>"Cancel"</button>
    <button class="primary">"Save"</button>
  </footer>
}

pub view ShowMenu(board: Board) {
  live module_ids = lineup_of(board).map(module => module.id)
  live decision = calls.deciding_on(ShowOutline { details: board.details, module_ids: @module_ids })
  var is_editing = false
  var is_reordering = false

  action delete() {
    skip if running

    detail = "Its lineup and all its signatures will be lost."
    if await dialog.confirm(
      "Delete {board.details.name}?",
      detail: detail,
      accept: "Delete it",
      is_destructive: true,
    ) {
      await Server.shows.delete(board.id, @decision.seen)
      router.push("/shows")
    }
  }

  <menus.Menu>
    view label() { "Manage" }
    if not board.is_over and board.sheets.size > 1 {
      <menus.MenuItem on.click={@is_reordering = true}>"Reorder the lineup"</menus.MenuItem>
    }
    <menus.MenuItem on.click={@is_editing = true}>"Edit the show"</menus.MenuItem>
    <menus.MenuItem on.click={delete()}>"Delete the show"</menus.MenuItem>
  </menus.Menu>
  if @is_editing {
    <EditShowDialog board={board} on.close={@is_editing = false}/>
  }
  if @is_reordering {
    <ReorderDialog board={board} on.close={@is_reordering = false}/>
  }
}

view EditShowDialog(board: Board, on.close) {
  var draft = Draft.of(board.details)

  <dialog.Dialog aria-label="Show details" on.close={on.close()}>
    <form
      edits={edit @draft}
      key={board.id}
      on.submit={
        await Server.shows.change(board.id, form)
        on.close()
      }
    >
      <h2>"Show details"</h2>
      <ShowFields details={edit @draft} on.cancel={on.close()}/>
    </form>
  </dialog.Dialog>
}
