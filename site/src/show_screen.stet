// One show: how ready it is, its layout, and its modules.
import locale
import ../../src/account
import ../../src/boards { Board }
import ../../src/show { ShowDetails }
import ./board_parts { signed_joints_of }
import ./lamps { LampKey }
import ./layout { MemberLayout }
import ./module_table { ModuleTable }
import ./progress { overall_status }
import ./show_forms { ShowMenu }
import ./strip { Strip }

view ShowScreen(show_id: Text) at "/shows/{show_id}" in MemberLayout {
  live board = await Server.boards.one(show_id)
  live me = await Server.account.me()

  <title>{@board.details.name}</title>
  <main class="flow">
    <header>
      <hgroup><h1>{@board.details.name}</h1><p>{when_and_where(@board.details)}</p></hgroup>
      if @me.role is :coordinator and @board.refusal is none { <ShowMenu board={@board}/> }
      if not @board.is_over and @board.refusal is none {
        <a class="button primary" href="/shows/{show_id}/submit">"Submit a module"</a>
      }
    </header>
    if @board.is_over {
      <p class="alert">"This show is over. Its lineup is kept as a record."</p>
    } else if @board.refusal is some(reason) {
      <p class="alert">{reason}</p>
    }
    if @board.sheets.is_empty() {
      <p class="empty">"There are no modules in the lineup."</p>
    } else {
      <Totals board={@board}/>
      <section>
        <hgroup>
          <h2>"The layout"</h2>
          <p>"West to east, seen from the front. Each joint's tag says whom it's waiting on."</p>
        </hgroup>
        <Strip board={@board}/>
        <LampKey/>
      </section>
      <section><h2>"Modules"</h2><ModuleTable board={@board}/></section>
    }
  </main>
}

pub fn when_and_where(details: ShowDetails) -> Text {
  var words = locale.date(details.last_day)
  if details.first_day.year != details.last_day.year {
    words = "{locale.date(details.first_day)} – {words}"
  } else if details.first_day != details.last_day {
    words = "{locale.date(details.first_day, :month_and_day)} – {words}"
  }

  if details.venue.is_blank() { words } else { "{words} · {details.venue}" }
}

view Totals(board: Board) {
  live sheets = board.sheets
  live joints = signed_joints_of(board)
  live misfits = @joints.count(it => not it.joint.fits())
  live meters = @sheets.sum(it => F64(it.module.design.length)) / 1000.0

  <dl class="stats">
    <div>
      <dt>"Modules cleared"</dt><dd>"{@sheets.count(it => it.is_cleared)} of {@sheets.size}"</dd>
    </div>
    <div>
      <dt>"Joints agreed"</dt>
      <dd>"{@joints.count(it => overall_status(it.lines) is :approved)} of {@joints.size}"</dd>
    </div>
    <div><dt>"Joints that don't fit"</dt><dd class.danger={@misfits > 0}>"{@misfits}"</dd></div>
    <div><dt>"Length"</dt><dd>"{@meters.to_fixed(1)} m"</dd></div>
  </dl>
}
