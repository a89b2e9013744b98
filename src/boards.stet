// A show as the page sees it, with a sign-off sheet for each module.
import server/backend { Now, User }
import ../share/subject { Module }
import ./access
import ./show { Show, ShowDetails }
import ./signers { Actor }
import ./state { State }

pub data Sheet { module: Module, owner: Text, is_mine: Bool, is_cleared: Bool, may_change: Bool, may_withdraw: Bool }

// `sheets` are in the lineup's order.
pub data Board { key id: Text, details: ShowDetails, is_over: Bool, sheets: List<Sheet> }

export query one(user: User, db: State, now: Now, show_id: Text) -> Board {
  board(db, access.viewer(user), now, show_id, access.show(db, show_id))
}

fn board(db: State, viewer: Actor, now: Moment, id: Str, show: Show) -> Board {
  is_over = show.details.is_over(now)
  sheets = show.lineup.modules.map(module => Sheet {
    module,
    owner: db.name_of(module.owner_id),
    is_mine: module.owner_id == viewer.id,
    is_cleared: show.lineup.is_cleared(module.id),
    may_change: not is_over and access.module_refusal(viewer, module, :change) is none,
    may_withdraw: not is_over and access.module_refusal(viewer, module, :withdraw) is none,
  })

  Board { id, details: show.details, is_over, sheets }
}
