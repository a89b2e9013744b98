// The whole layout from west to east. It wraps as a line of text does, and each joint has a tag
// hanging under it.
import ../../share/pair { Pair }
import ../../src/boards { Board, Sheet }
import ./lamps { Lamps }
import ./lock_mark { LockMark }
import ./progress { SignedJoint, fit_words, overall_status, waiting_on }
import ./track_plan { Depth, TrackPlan, tracks_of }

pub view Strip(board: Board) {
  live depth = Depth.around(board.sheets.flat_map(sheet => tracks_of(sheet.module.design)))

  <ol class="strip" aria-label="The layout, from west to east">
    for i, sheet in board.sheets key sheet.module.id {
      <li>
        <Tile show_id={board.id} sheet={sheet} number={i + 1} depth={@depth}/>
        if board.sheets.get(i + 1) is some(next) {
          is_locked = board.locks.has(Pair { west_id: sheet.module.id, east_id: next.module.id })
          <JointTag show_id={board.id} west={sheet} east={next} is_locked={is_locked}/>
        }
      </li>
    }
  </ol>
}

view Tile(show_id: Str, sheet: Sheet, number: Int, depth: Depth) {
  live name = sheet.module.design.name

  <a
    class="tile is-{overall_status(sheet.lines).name}"
    href="/shows/{show_id}/modules/{sheet.module.id}"
  >
    <strong data-tip={@name}>{@name}</strong>
    <small>{sheet.owner}</small>
    <span class="tile-signals"><Lamps lines={sheet.lines}/><small>"{number}"</small></span>
    <TrackPlan design={sheet.module.design} depth={depth}/>
  </a>
}

view JointTag(show_id: Str, west: Sheet, east: Sheet, is_locked: Bool) {
  live signed = SignedJoint(west, east)
  live status = overall_status(@signed.lines)

  <a
    class="joint-tag is-{@status.name}"
    class.misfit={not @signed.joint.fits()}
    href="/shows/{show_id}/modules/{west.module.id}#step-east"
    data-tip="{west.module.design.name} meets {east.module.design.name}"
  >
    <b>
      if @status is :approved {
        "Agreed"
      } else if @status is :sent_back and @signed.joint.fits() {
        "Sent back"
      } else {
        "{fit_words(@signed.joint)}"
      }
    </b>
    for name in waiting_on(@signed.lines) { <div>{name}</div> }
    if is_locked { <div><LockMark/></div> }
  </a>
}
