// A press is stale if what it decides on has changed since the signer looked. Three layers stop
// one, and each sees something that the others can't.
//
// 1. `calls.deciding_on`, in site/src/decision.stet, stops a press after the page has drawn a new
//    `Review` for that step: new details, or someone else's decision. It sends nothing, and covers
//    an owner's reply too. But it lets a press through if the change brought its button, or came
//    with the answer to a save, and it can't watch a step that has yet to appear.
// 2. site/src/sheet_watch.stet closes those gaps for new details, when a step is approved or sent
//    back. It remembers each step whose details have changed on the open sheet, and sends the next
//    decision on one with `is_overtaken`, which `signing.sign` always refuses. The page is up to
//    date by then, so the server couldn't tell by itself.
// 3. `unchanged_review`, in src/signing.stet, stops a decision or a reply after a change that the
//    page hadn't had yet, by comparing the `Review` that it showed with the one that's saved. Only
//    this layer doesn't take the page's word that nothing has changed.
//
// After any of them, the page shows what's current, and a second press works. For new details they
// all give the refusal below, since the watch puts it in place of the first layer's own words.
import calls { CallError }

// Stet gives this code to any decision that's refused for a change.
pub const changed_code = "changed_elsewhere"

pub fn details_changed() -> CallError {
  calls.invalid(
    "These details have changed since you looked, so nothing was saved. Check them again."
  ).with_code(changed_code)
}
