// One change to the shows, as the rules in this folder see it.
import server/store
import ../actors { Actor }
import ../lineup { Lineup }
import ../show { Show, sample_show_id }

pub data Change {
  before: read store.Table<Text, Show>,
  after: read store.Table<Text, Show>,
  actor: Actor,
  is_by_coordinator: Bool,
}

// Tests the lineup of each show that has changed, as it was and as it is now. The sample show
// arrives with its members' modules and signatures already in it, and is held to the rules from
// then on.
pub fn Change.all_lineups(self, is_allowed: fn(Lineup, Lineup) -> Bool) -> Bool {
  @after.all_changes(@before, (id, old_show, new_show) => {
    now = new_show else return true
    if id == sample_show_id and old_show is none { return true }
    is_allowed(old_show?.lineup else Lineup(), now.lineup)
  })
}
