// Where an owner or a coordinator chooses a module's new owner.
import calls { Seen }
import widgets/dialog
import widgets/toasts
import ../../src/boards { Sheet }
import ../../src/handovers

// The dialog stays open if the viewer loses the module meanwhile, so that they can be told why.
pub view HandOverButton(show_id: Text, sheet: Sheet) {
  var is_open = false

  if sheet.may_hand_over { <button on.click={@is_open = true}>"Hand over"</button> }
  if @is_open {
    <HandOverDialog show_id={show_id} sheet={sheet} on.close={@is_open = false}/>
  }
}

view HandOverDialog(show_id: Text, sheet: Sheet, on.close) {
  // This doesn't follow the sheet, as `calls.deciding_on` would, so that a second press can't take
  // the module from someone who has only just been given it.
  var opened_on = sheet.ownership
  live name = sheet.module.design.name
  live recipients = Server.handovers.recipients(show_id, sheet.module.id)
  var chosen_id = ""
  live chosen = @recipients?.first_where(it => it.id == @chosen_id)

  <dialog.Dialog aria-label="Hand over {@name}" on.close={on.close()}>
    <form
      on.submit={
        recipient = @chosen else return
        // allow(unchecked-edit): no refresh changes `opened_on`.
        await Server.handovers.hand_over(show_id, Seen.of(@opened_on), recipient.id)
        toasts.show("{recipient.name} now owns {@name}.", kind: :success)
        await on.close()
      }
    >
      <hgroup>
        <h2>"Hand over {@name}"</h2>
        <p>"{sheet.owner} owns it now. It keeps its place, measurements, locks and signatures."</p>
      </hgroup>
      <label>
        "New owner"
        <select value={@chosen?.id else ""} on.change={@chosen_id = value} required>
          <option value="">"Choose a member"</option>
          for recipient in @recipients else [] {
            <option value={recipient.id}>{recipient.name}</option>
          }
        </select>
      </label>
      <p class="muted">"They'll own it at once, in this show alone."</p>
      <footer>
        <button type="button" on.click={on.close()}>"Cancel"</button>
        <button class="primary">"Hand it over"</button>
      </footer>
    </form>
  </dialog.Dialog>
}
