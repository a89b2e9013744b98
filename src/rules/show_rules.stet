// Who may change a show, and until when.
import server/saved_state { Tx }
import ../show { sample_show_id }
import ./change { Change }

pub fn enforce(change: Change, edit tx: Tx) {
  var kept = tx.keeps_rule(
    "only a coordinator manages shows",
    change.is_by_coordinator or keeps_details(change),
  )
  proved require kept

  kept = tx.keeps_rule(
    "a sample member changes no show but the sample",
    not change.actor.is_sample or stays_in_sample(change),
  )
  proved require kept

  kept = tx.keeps_rule("a show that's over keeps its lineup", keeps_past_lineups(change, tx.now))
  proved require kept
}

// Adding or deleting a show counts as changing its details.
fn keeps_details(change: Change) -> Bool {
  change.after.all_changes(change.before, (_, was, now) => was?.details == now?.details)
}

// The coordinator knows the sample members' password, so they don't count as other people.
fn stays_in_sample(change: Change) -> Bool {
  change.after.all_changes(change.before, (id, _, _) => id == sample_show_id)
}

fn keeps_past_lineups(change: Change, at: Moment) -> Bool {
  change.after.all_changes(change.before, (_, old_show, new_show) => {
    (some(was), some(now)) = (old_show, new_show) else return true
    not was.details.is_over(at) or was.lineup == now.lineup
  })
}
