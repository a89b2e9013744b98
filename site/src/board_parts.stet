// Reads a board's lineup and its joints off its sheets.
import ../../share/joint { Joint }
import ../../share/pair { Pair }
import ../../share/subject { Module, joint_between }
import ../../src/boards { Board }
import ../../src/lines { Line }

pub fn lineup_of(board: Board) -> List<Module> { board.sheets.map(sheet => sheet.module) }

// For any order of the modules, such as one that hasn't been saved.
pub fn joints_in(modules: [Module]) -> List<Joint> { map_joints(modules, joint_between) }

// A joint has a line on each of its modules' sheets.
pub data SignedJoint {
  west: Module,
  east: Module,
  joint: Joint,
  lines: List<Line>,
  is_locked: Bool,
}

pub fn signed_joints_of(board: Board) -> List<SignedJoint> {
  map_joints(board.sheets, (west, east) => SignedJoint {
    west: west.module,
    east: east.module,
    joint: joint_between(west.module, east.module),
    lines: west.lines.filter(it => it.step is :east) + east.lines.filter(it => it.step is :west),
    is_locked: board.locks.has(Pair { west_id: west.module.id, east_id: east.module.id }),
  })
}

// The joint at `i` is between the items at `i` and `i + 1`, so the last item has none.
fn map_joints<T, R>(items: [T], make: fn(T, T) -> R) -> List<R> {
  List.filled_by(max(0, items.size - 1), i => make(items[i], items[i + 1]))
}
