// Reads off a board what's needed to compare its orders. The page does the comparing, so asking for
// a suggestion or a best place sends nothing to the server.
import ../../share/ordering { Ends, SavedJoint, Survey }
import ../../share/pair { Pair }
import ../../src/boards { Board }
import ./progress { SignedJoint }

pub fn survey_of(board: Board) -> Survey {
  Survey {
    modules: board.sheets.map(it => Ends {
      west: it.module.design.west,
      east: it.module.design.east,
    }),
    joints: List.filled_by(max(0, board.sheets.size - 1), at => {
      (west, east) = (board.sheets[at], board.sheets[at + 1])
      SavedJoint {
        approvals: SignedJoint(west, east).lines.count(line => line.status is :approved),
        is_locked: board.locks.has(Pair { west_id: west.module.id, east_id: east.module.id }),
      }
    }),
  }
}
