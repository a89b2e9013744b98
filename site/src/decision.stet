// What the viewer can do about one step of a sheet: approve it, send it back, or reply as its
// owner.
import calls
import widgets/toasts
import ../../share/design { Note }
import ../../src/lines { Line }
import ../../src/signing
import ./sheet_watch

// Every call is made from this view, since it stays while the forms and buttons come and go, and so
// its `decision` misses no change. share/stale_press.stet says what that stops, what `sheet_watch`
// does, and what's left to the server.
pub view Decision(show_id: Text, line: Line) {
  live decision = calls.deciding_on(line.review)
  live step_name = line.step.title.lower_ascii()
  var is_explaining = false

  if line.status is :sent_back and line.is_my_turn {
    <ReplyForm
      step_name={@step_name}
      on.send={await Server.signing.ask_again(show_id, @decision.seen, value.reply)}
    />
  } else if @is_explaining and line.may_send_back {
    <ReasonForm
      faults={line.review.subject.faults()}
      on.send={
        await sheet_watch.sign(show_id, @decision.seen, :sent_back, value.note)
        @is_explaining = false
      }
      on.cancel={@is_explaining = false}
    />
  } else if line.may_approve or line.may_send_back {
    <Buttons
      line={line}
      step_name={@step_name}
      on.approve={
        await sheet_watch.sign(show_id, @decision.seen, :approved, "")
        toasts.show("You've signed for the {@step_name}.", kind: :success)
      }
      on.send_back={@is_explaining = true}
    />
  }
}

// Each form's field has the name that the server's refusals give it.
data Reply { reply: Note }
data Reason { note: Note }

view ReplyForm(step_name: Str, on.send: Reply) {
  <form on.submit={await on.send(form)}>
    <label>
      "Reply about the {step_name}"
      <textarea name="reply" required></textarea>
    </label>
    <small class="muted">"If the measurements have changed, edit the module instead."</small>
    <footer><button>"Ask for another look"</button></footer>
  </form>
}

view ReasonForm(faults: List<Text>, on.send: Reason, on.cancel) {
  // allow(unchecked-edit): the faults only suggest a reason, and aren't a saved note.
  <form on.submit={await on.send(form)}>
    <label>
      "What needs to change?"
      <textarea name="note" value={faults.join(" ")} required autofocus></textarea>
    </label>
    <footer>
      <button type="button" on.click={on.cancel()}>"Cancel"</button>
      <button class="danger">"Send it back"</button>
    </footer>
  </form>
}

view Buttons(line: Line, step_name: Str, on.approve, on.send_back) {
  <div class="row">
    if line.may_approve {
      <button class="primary" on.click={await on.approve()}>"Approve {step_name}"</button>
    }
    if line.may_send_back {
      <button aria-label="Send back {step_name}" on.click={on.send_back()}>"Send back"</button>
    }
  </div>
}
