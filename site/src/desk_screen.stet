// The first screen: what's waiting on this member, and how each coming show stands.
import ../../src/account
import ../../src/boards { Board, Sheet }
import ../../src/lines { Line }
import ./addresses { sheet_address, step_address }
import ./lamps { LampKey, Lamps, StepIcon }
import ./layout { MemberLayout }
import ./progress { ModuleBadge, waiting_on }
import ./show_screen { when_and_where }
import ./strip { Strip }

view DeskScreen() at "/" in MemberLayout {
  live coming = await Server.boards.coming()
  live me = await Server.account.me()
  live turns = @coming.sum(board => count_my_turns(board))

  <title>"Your desk"</title>
  <main class="flow">
    <hgroup>
      <h1>"Your desk"</h1>
      <p>
        if @turns == 0 {
          "Nothing is waiting on you."
        } else {
          "{@turns.with_noun("thing is", "things are")} waiting on you."
        }
      </p>
    </hgroup>
    for board in @coming { <ComingShow board={board}/> }
    if not @coming.is_empty() {
      <LampKey/>
    } else {
      <div class="empty">
        <p>"No show is planned yet."</p>
        if @me.manages_club { <a href="/shows">"Add a show, or load the sample club"</a> }
      </div>
    }
  </main>
}

fn count_my_turns(board: Board) -> Int {
  board.sheets.flat_map(sheet => sheet.lines).count(line => line.is_my_turn)
}

view ComingShow(board: Board) {
  live mine = board.sheets.filter(sheet => sheet.is_mine)

  <section>
    <header>
      <hgroup>
        <h2><a href="/shows/{board.id}">{board.details.name}</a></h2>
        <p>{when_and_where(board.details)}</p>
      </hgroup>
      if board.refusal is none {
        <a class="button" href="/shows/{board.id}/submit">"Submit a module"</a>
      }
    </header>
    <div class="pairs">
      if count_my_turns(board) > 0 { <MyTurns board={board}/> }
      if not @mine.is_empty() { <MyModules show_id={board.id} mine={@mine}/> }
    </div>
    if not board.sheets.is_empty() { <Strip board={board}/> }
  </section>
}

view MyTurns(board: Board) {
  <div class="card stack turns">
    <h3>"Waiting on you"</h3>
    <ul class="list">
      for sheet in board.sheets key sheet.module.id {
        for line in sheet.lines if line.is_my_turn {
          <li>
            <span class="lamp is-{line.status.name}"><StepIcon step={line.step}/></span>
            <div>
              <a href={step_address(board.id, sheet.module.id, line.step)}>
                {sheet.module.design.name}
              </a>
              <small>{task_words(sheet, line)}</small>
            </div>
            if not line.review.subject.faults().is_empty() {
              <span class="badge danger">"Out of tolerance"</span>
            }
          </li>
        }
      }
    </ul>
  </div>
}

fn task_words(sheet: Sheet, line: Line) -> Text {
  step = line.step.title.lower_ascii()
  if line.status is :sent_back {
    "Sent back at its {step}"
  } else {
    "Sign the {step} for {sheet.owner}"
  }
}

view MyModules(show_id: Str, mine: List<Sheet>) {
  <div class="card stack mine">
    <h3>"Your modules"</h3>
    <ul class="list">
      for sheet in mine key sheet.module.id {
        <li>
          <div>
            <a href={sheet_address(show_id, sheet.module.id)}>{sheet.module.design.name}</a>
            if not sheet.is_cleared {
              <small>"Waiting on {waiting_on(sheet.lines).join("; ")}"</small>
            }
          </div>
          <Lamps lines={sheet.lines}/>
          <ModuleBadge sheet={sheet}/>
        </li>
      }
    </ul>
  </div>
}
