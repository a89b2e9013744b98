// One module's sign-off sheet.
import calls
import router
import widgets/dialog
import ../../src/boards { Board, Sheet }
import ../../src/modules
import ./addresses { edit_address, sheet_address }
import ./handover_dialog { HandOverButton }
import ./layout { MemberLayout }
import ./line_card { LineCard }
import ./progress { ModuleBadge }
import ./sheet_watch { SheetWatch }

view ModuleScreen(show_id: Text, id: Text) at "/shows/{show_id}/modules/{id}" in MemberLayout {
  live board = await Server.boards.one(show_id)

  <main class="flow">
    if @board.sheets.find_where(it => it.module.id == id) is some(at) {
      sheet = @board.sheets[at]
      <title>{sheet.module.design.name}</title>
      <header>
        <hgroup>
          <h1 class="row">{sheet.module.design.name}<ModuleBadge sheet={sheet}/></h1>
          <p>
            "{sheet.owner} · {sheet.module.design.length} mm long · No. {at + 1} in "
            <a href="/shows/{show_id}">{@board.details.name}</a>
          </p>
        </hgroup>
        if sheet.may_change {
          <a class="button" href={edit_address(show_id, id)}>"Edit module"</a>
        }
        <HandOverButton show_id={show_id} sheet={sheet}/>
        if sheet.may_withdraw { <WithdrawButton show_id={show_id} sheet={sheet}/> }
      </header>
      <SheetWatch lines={sheet.lines}/>
      <div class="pairs">
        for line in sheet.lines { <LineCard board={@board} sheet={sheet} line={line}/> }
      </div>
      <NeighborLinks board={@board} at={at}/>
    } else {
      <NoSuchModule board={@board}/>
    }
  </main>
}

pub view NoSuchModule(board: Board) {
  <h1>"That module is no longer in the lineup."</h1>
  <a href="/shows/{board.id}">"Back to {board.details.name}"</a>
}

view NeighborLinks(board: Board, at: Int) {
  <nav class="row" aria-label="Neighbors">
    if board.sheets.get(at - 1) is some(west) {
      <a href={sheet_address(board.id, west.module.id)}>
        "← {west.module.design.name} ({west.owner})"
      </a>
    }
    if board.sheets.get(at + 1) is some(east) {
      <a class="end" href={sheet_address(board.id, east.module.id)}>
        "{east.module.design.name} ({east.owner}) →"
      </a>
    }
  </nav>
}

view WithdrawButton(show_id: Text, sheet: Sheet) {
  live decision = calls.deciding_on(sheet.module)

  <button
    on.click={
      question = "Take {sheet.module.design.name} out of the lineup?"
      detail = "Its signatures go with it, and its neighbors will have to sign for their new joint."
      if await dialog.confirm(
        question,
        detail: detail,
        accept: "Take it out",
        is_destructive: true,
      ) {
        await Server.modules.withdraw(show_id, @decision.seen)
        router.push("/shows/{show_id}")
      }
    }
  >
    "Take out"
  </button>
}
