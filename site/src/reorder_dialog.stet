// Where a coordinator puts a lineup in a new order, and sees what that would do.
import calls
import extra/sortable { Sortable }
import widgets/dialog
import ../../share/joint { Joint }
import ../../share/ordering { Survey, is_dead_end, max_exact }
import ../../share/subject { Module }
import ../../src/boards { Board }
import ../../src/shows
import ./board_parts { joints_in, lineup_of }
import ./consequences { Consequences }
import ./lock_mark { LockMark }
import ./progress { joint_fit_words }
import ./surveys { survey_of }

// Puts the modules in `order`. One that isn't listed there follows its west neighbor.
fn arranged(lineup: [Module], order: [Text]) -> List<Module> {
  var modules = order.filter_map(id => lineup.first_where(it => it.id == id))
  for at, module in lineup {
    if order.has(module.id) { continue }
    neighbor_at = modules.find_where(it => it.id == lineup.get(at - 1)?.id)
    modules.insert((neighbor_at else -1) + 1, module)
  }

  modules
}

// What the dialog said of a suggestion only holds while all of this is the same.
data Suggested { survey: Survey, saved: List<Text>, order: List<Text> }

fn Suggested.words(self) -> Text {
  outcome = if @order == @saved {
    "Nothing better was found, so this is the saved order."
  } else {
    "This order is better than the saved one, and isn't saved yet."
  }

  if @saved.size <= max_exact { return outcome }
  "{outcome} With more than {max_exact} modules, a better order may exist."
}

// Modules may come and go while this is open, and what has been dragged stays as it is.
pub view ReorderDialog(board: Board, on.close) {
  live lineup = lineup_of(board)
  live saved = @lineup.map(module => module.id)
  live decision = calls.deciding_on(@saved)
  var dragged: List<Text> = []
  live proposed = arranged(@lineup, @dragged)
  live order = @proposed.map(module => module.id)
  live as_shown = Suggested { survey: survey_of(board), saved: @saved, order: @order }
  var suggested: Suggested? = none
  live joints = joints_in(@proposed)

  fn joint_after(module: Module) -> Joint? { @joints.get(try @order.find(module.id)) }

  fn suggest() {
    @dragged = survey_of(board).suggestion().map(at => @saved[at])
    @suggested = @as_shown
  }

  <dialog.Dialog aria-label="The lineup's order" on.close={on.close()}>
    <form
      on.submit={
        await Server.shows.reorder(board.id, @decision.seen, @order)
        await on.close()
      }
    >
      <hgroup>
        <h2>"The lineup's order"</h2><p>"Drag the modules into place. West is at the top."</p>
      </hgroup>
      <div class="row"><button type="button" on.click={suggest()}>"Suggest an order"</button></div>
      <div role="status">
        if @suggested == @as_shown { <p class="suggested">{@as_shown.words()}</p> }
        <JointCounts now={joints_in(@lineup)} afterward={@joints}/>
      </div>
      <Sortable
        items={@proposed}
        id={module => module.id}
        name={module => Text(module.design.name)}
        label="Lineup"
        on.move={
          @dragged = @order
          value.apply(edit @dragged, id => id)
        }
      >
        view row(module) {
          <OrderRow board={board} module={module} east_joint={joint_after(module)}/>
        }
      </Sortable>
      <PartedLocks board={board} proposed={@proposed}/>
      <Consequences board={board} proposed={@proposed}/>
      <footer>
        <button type="button" on.click={on.close()}>"Cancel"</button>
        <button class="primary">"Save order"</button>
      </footer>
    </form>
  </dialog.Dialog>
}

view JointCounts(now: List<Joint>, afterward: List<Joint>) {
  live misfits_now = now.count(joint => not joint.fits())
  live misfits_afterward = afterward.count(joint => not joint.fits())
  live dead_ends_now = now.count(is_dead_end)
  live dead_ends_afterward = afterward.count(is_dead_end)

  <p>"Joints that don't fit: {@misfits_now} now, and {@misfits_afterward} afterward."</p>
  if @dead_ends_now > 0 or @dead_ends_afterward > 0 {
    <p>
      "Joints that no train can cross: {@dead_ends_now} now, and {@dead_ends_afterward} afterward."
    </p>
  }
}

// A module in the list, and under its name, what there is to say about its east end.
view OrderRow(board: Board, module: Module, east_joint: Joint?) {
  live partner_id = board.locks.first_where(lock => lock.west_id == module.id)?.east_id

  <div class="order-row">
    <div>{module.design.name}</div>
    if east_joint is some(joint) {
      if not joint.fits() {
        <small class="misfit">"Doesn't fit the next module. {joint_fit_words(joint)}"</small>
      } else if is_dead_end(joint) {
        <small class="warning">"No train can cross"</small>
      }
    }
    if board.sheets.first_where(it => it.module.id == @partner_id) is some(partner) {
      <small><LockMark words="Locked to {partner.module.design.name}"/></small>
    }
  </div>
}

view PartedLocks(board: Board, proposed: List<Module>) {
  live parted = board.locks.filter(lock => not lock.meets_in(proposed))

  if not @parted.is_empty() {
    <div class="alert danger parted" role="status">
      <div>
        <b>"This order can't be saved"</b>
        for lock in @parted key lock.west_id { <p>{lock.locked_words(proposed)}</p> }
      </div>
    </div>
  }
}
