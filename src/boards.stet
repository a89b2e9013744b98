// A show as the page sees it, with a sign-off sheet for each module.
import server/backend { Now, User }
import server/http { Request }
import ../share/pair { Pair }
import ../share/subject { Module, slots_of }
import ./access
import ./actors { Actor }
import ./handovers { Ownership, ownership_of }
import ./lines { Line }
import ./people
import ./show { Show, ShowDetails }
import ./state { database, State }

pub data Sheet {
  module: Module,
  owner: Text,
  ownership: Ownership,
  is_mine: Bool,
  is_cleared: Bool,
  lines: List<Line>,
  may_change: Bool,
  may_hand_over: Bool,
  may_withdraw: Bool,
}

// `sheets` and `locks` are in the lineup's order. If there's a `refusal`, the viewer may only look.
pub data Board {
  key id: Text,
  details: ShowDetails,
  is_over: Bool,
  refusal: Text?,
  sheets: List<Sheet>,
  locks: List<Pair>,
}

export query one(user: User, request: Request, now: Now, show_id: Text) -> Board {
  (viewer, roster) = (access.viewer(user), people.roster())
  database.read(request, db => board(db, viewer, roster, now, show_id, access.show(db, show_id)))
}

// The shows that aren't over, with the earliest first.
export query coming(user: User, request: Request, now: Now) -> List<Board> {
  (viewer, roster) = (access.viewer(user), people.roster())
  database.read(request, db => {
    open = access.shows(db).filter(((_, show)) => not show.details.is_over(now))
    open.map(((id, show)) => board(db, viewer, roster, now, id, show))
  })
}

fn board(db: State, viewer: Actor, roster: [Actor], now: Moment, id: Str, show: Show) -> Board {
  is_over = show.details.is_over(now)
  refusal = access.show_refusal(viewer, id)
  may_act = not is_over and refusal is none
  context = lines.Context {
    lineup: show.lineup,
    viewer,
    roster: roster.filter(member => access.show_refusal(member, id) is none),
    is_over,
    may_act,
  }

  sheets = show.lineup.modules.map(module => Sheet {
    module,
    owner: db.name_of(module.owner_id),
    ownership: ownership_of(module),
    is_mine: module.owner_id == viewer.id,
    is_cleared: show.lineup.is_cleared(module.id),
    lines: slots_of(module.id).filter_map(slot => lines.line(db, context, slot)),
    may_change: may_act and access.module_refusal(viewer, module, :change) is none,
    may_hand_over: may_act and access.module_refusal(viewer, module, :hand_over) is none,
    may_withdraw: may_act and access.module_refusal(viewer, module, :withdraw) is none,
  })

  locks = pair.all_in(show.lineup.modules).filter(joint => show.lineup.locks.has(joint))
  Board { id, details: show.details, is_over, refusal, sheets, locks }
}
