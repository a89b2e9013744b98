// Keeps a signer from signing for details that changed on their open sheet, until they've been
// told. This is the second of the three layers in share/stale_press.stet.
import calls { Seen }
import router
import ../../share/design { Note }
import ../../share/stale_press { changed_code, details_changed }
import ../../share/subject { Step, Subject }
import ../../src/lines { Line }
import ../../src/lineup { Verdict }
import ../../src/signing { Review }

// These aren't a view's, since a screen that Back has brought starts over when its data changes.
var last_shown: List<(Step, Subject)>? = none
var untold = Set<Step>()  // Their details have changed, and the signer hasn't been told.

live screen = Text(router.shown_url().cut('#').0)

task start_afresh {
  restart on @screen

  @last_shown = none
  @untold.clear()
}

pub view SheetWatch(lines: List<Line>) {
  live shown = lines.map(line => (line.step, line.review.subject))

  task note_changes {
    restart on @shown

    for details in @shown {
      if @last_shown?.has(details) == false { _ = @untold.add(details.0) }
    }

    @last_shown = @shown
  }
}

// A press that's overtaken is sent too, since a call is what makes the page drop the rest of a
// double click.
pub fn sign(show_id: Text, seen: Seen<Review>, verdict: Verdict, note: Note) {
  step = seen.value.slot.step
  await Server.signing.sign(show_id, seen, verdict, note, @untold.has(step)) catch e {
    await next_draw()  // so that a change that came with the answer has been noted
    if e.code == changed_code and @untold.swap_remove(step) { fail details_changed() }
    fail e
  }
}
