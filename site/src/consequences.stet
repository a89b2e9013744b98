// Warns of the approvals that a change to the lineup would cancel, before it's saved.
import ../../share/subject { Module, subject_of }
import ../../src/boards { Board }

fn canceled_by(proposed: [Module], board: Board) -> List<Text> {
  var canceled = List<Text>()
  for sheet in board.sheets {
    for line in sheet.lines {
      signature = line.signature else continue
      if line.status is :approved and subject_of(proposed, line.review.slot) != signature.examined {
        canceled.push(
          "{sheet.module.design.name}: {line.step.title.lower_ascii()}, by {signature.signer}"
        )
      }
    }
  }

  canceled
}

pub view Consequences(board: Board, proposed: List<Module>) {
  live canceled = canceled_by(proposed, board)

  if not @canceled.is_empty() {
    <div class="alert warning consequences" role="status">
      <div>
        <b>"This will cancel {@canceled.size.with_noun("approval", "approvals")}"</b>
        <ul>
          for i, approval in @canceled key i { <li>{approval}</li> }
        </ul>
      </div>
    </div>
  }
}
