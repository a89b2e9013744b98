// Reads off a board what's needed to compare its orders. The page does the comparing, so asking for
// a suggestion or a best place sends nothing to the server.
import ../../share/ordering { Ends, SavedJoint, Survey }
import ../../src/boards { Board }
import ./board_parts { lineup_of, signed_joints_of }

pub fn survey_of(board: Board) -> Survey {
  Survey {
    modules: lineup_of(board).map(it => Ends { west: it.design.west, east: it.design.east }),
    joints: signed_joints_of(board).map(it => SavedJoint {
      approvals: it.lines.count(line => line.status is :approved),
      is_locked: it.is_locked,
    }),
  }
}
