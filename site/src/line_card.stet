// One line of a module's sheet: what there is to examine, its signature, and what can be done next.
import calls
import widgets/relative_time { RelativeTime }
import ../../share/pair { Pair }
import ../../share/subject { Subject, neighbor_of }
import ../../src/boards { Board, Sheet }
import ../../src/lines { Line, ShownSignature }
import ../../src/lineup { LineupChange }
import ../../src/locks
import ./board_parts { lineup_of }
import ./decision { Decision }
import ./facts { Facts, Faults, changes_between }
import ./joint_drawing { JointDrawing }
import ./lamps { StepIcon }
import ./lock_mark { LockMark }
import ./progress { either, status_tone, status_words }

pub view LineCard(board: Board, sheet: Sheet, line: Line) {
  <article id="step-{line.step.name}" class="card stack line is-{line.status.name}" tabindex="-1">
    <div class="row">
      <span class="lamp is-{line.status.name}"><StepIcon step={line.step}/></span>
      <h2>{line.step.title}</h2>
      <span class="badge end {status_tone(line.status)}">{status_words(line.status)}</span>
    </div>
    <Examined board={board} sheet={sheet} line={line}/>
    <Faults faults={line.review.subject.faults()}/>
    if line.signature is some(signature) {
      <SignatureNote signature={signature} current={line.review.subject}/>
    }
    if not line.waiting_on.is_empty() {
      <p class="muted waiting">{waiting_words(line, sheet.owner)}</p>
    }
    <Decision show_id={board.id} line={line}/>
    if pair.at_slot(lineup_of(board), line.review.slot) is some(joint) {
      <JointLock board={board} line={line} joint={joint}/>
    }
  </article>
}

fn waiting_words(line: Line, owner: Str) -> Text {
  who = if line.is_my_turn { "you" } else { either(line.waiting_on) }
  match line.status {
    :held => "An earlier inspection is waiting on {who}."
    :out_of_tolerance => "Waiting on {who}. It can't be approved while it's out of tolerance."
    :ready if line.needs_stand_in =>
      "Waiting on {who} to stand in, since {owner} owns both modules."
    else => "Waiting on {who}."
  }
}

view Examined(board: Board, sheet: Sheet, line: Line) {
  live neighbor = neighbor_of(lineup_of(board), line.review.slot)

  if line.review.subject is :meeting(meeting) and @neighbor is some(other) {
    (ours, theirs) = (sheet.module.design.name[..], other.design.name[..])
    (west, east) = if line.step is :west { (theirs, ours) } else { (ours, theirs) }
    <JointDrawing joint={meeting.joint} west_name={west} east_name={east}/>
  } else {
    <Facts subject={line.review.subject}/>
  }
}

view SignatureNote(signature: ShownSignature, current: Subject) {
  <div class="signature" class.canceled={signature.standing is :canceled}>
    <p class="signed-by">
      if signature.verdict is :approved { "Approved by " } else { "Sent back by " }
      <cite>{signature.signer}</cite>
      " "
      <RelativeTime at={signature.signed_at} is_past={true}/>
    </p>
    if not signature.note.is_blank() { <blockquote>{signature.note}</blockquote> }
    if signature.standing is :answered(reply) {
      <p>"The owner replied:"</p><blockquote>{reply}</blockquote>
    }
    if signature.standing is :canceled or signature.examined != current {
      <b>
        if signature.standing is :canceled { "Canceled by a change" } else { "Changed since" }
      </b>
      if signature.cause is some(cause) {
        <p class="cause">
          "{cause.member} {change_words(cause.change)}, "
          <RelativeTime at={cause.at} is_past={true}/>
        </p>
      }
      for change in changes_between(signature.examined, current) { <p class="change">{change}</p> }
    }
  </div>
}

fn change_words(change: LineupChange) -> Text {
  match change {
    :edited(name) => "edited {name}"
    :submitted(name) => "submitted {name}"
    :taken_out(name) => "took out {name}"
    :reordered => "reordered the lineup"
  }
}

view JointLock(board: Board, line: Line, joint: Pair) {
  live decision = calls.deciding_on(joint)
  live is_locked = board.locks.has(joint)
  live step_name = line.step.title.lower_ascii()

  if @is_locked or line.may_lock {
    <div class="row lock">
      if @is_locked {
        <LockMark/><small class="muted">"These two modules can't be parted."</small>
      }
      if line.may_lock and @is_locked {
        <button
          class="small end"
          on.click={await Server.locks.set(board.id, @decision.seen, false)}
        >
          "Unlock {@step_name}"
        </button>
      } else if line.may_lock {
        <button class="small end" on.click={await Server.locks.set(board.id, @decision.seen, true)}>
          "Lock {@step_name}"
        </button>
      }
    </div>
  }
}
