// A refusal that both the server and the page give.
import calls { CallError }

// Stet gives this code to any decision that's refused for a change.
pub const changed_code = "changed_elsewhere"

pub fn details_changed() -> CallError {
  calls.invalid(
    "These details have changed since you looked, so nothing was saved. Check them again."
  ).with_code(changed_code)
}
