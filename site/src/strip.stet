// The whole layout from west to east. It wraps as a line of text does, and each joint has a tag
// hanging under it.
import ../../src/boards { Board, Sheet }
import ./addresses { sheet_address, step_address }
import ./board_parts { SignedJoint, signed_joints_of }
import ./lamps { Lamps }
import ./lock_mark { LockMark }
import ./progress { joint_fit_words, overall_status, waiting_on }
import ./track_plan { Depth, TrackPlan, tracks_of }

pub view Strip(board: Board) {
  live depth = Depth.around(board.sheets.flat_map(sheet => tracks_of(sheet.module.design)))
  live joints = signed_joints_of(board)

  <ol class="strip" aria-label="The layout, from west to east">
    for i, sheet in board.sheets key sheet.module.id {
      <li>
        <Tile show_id={board.id} sheet={sheet} number={i + 1} depth={@depth}/>
        if @joints.get(i) is some(signed) { <JointTag show_id={board.id} signed={signed}/> }
      </li>
    }
  </ol>
}

view Tile(show_id: Str, sheet: Sheet, number: Int, depth: Depth) {
  live name = sheet.module.design.name

  <a
    class="tile is-{overall_status(sheet.lines).name}"
    href={sheet_address(show_id, sheet.module.id)}
  >
    <strong data-tip={@name}>{@name}</strong>
    <small>{sheet.owner}</small>
    <span class="tile-signals"><Lamps lines={sheet.lines}/><small>"{number}"</small></span>
    <TrackPlan design={sheet.module.design} depth={depth}/>
  </a>
}

view JointTag(show_id: Str, signed: SignedJoint) {
  live status = overall_status(signed.lines)

  <a
    class="joint-tag is-{@status.name}"
    class.misfit={not signed.joint.fits()}
    href={step_address(show_id, signed.west.id, :east)}
    data-tip="{signed.west.design.name} meets {signed.east.design.name}"
  >
    <b>
      if @status is :approved {
        "Agreed"
      } else if @status is :sent_back and signed.joint.fits() {
        "Sent back"
      } else {
        "{joint_fit_words(signed.joint)}"
      }
    </b>
    for name in waiting_on(signed.lines) { <div>{name}</div> }
    if signed.is_locked { <div><LockMark/></div> }
  </a>
}
