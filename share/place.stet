// A place in a lineup goes by the modules on either side, and not by a number. So if the lineup
// changes while someone is choosing, they can't land beside a neighbor that they never saw.
import ./pair { Pair }
import ./subject { Module }

// An id is none at an outer end of the lineup.
pub data Place { west_id: Text?, east_id: Text? }

// Each place that a new module could take, from west to east.
pub fn all_in(modules: [Module]) -> List<Place> {
  List.filled_by(modules.size + 1, at => Place {
    west_id: modules.get(at - 1)?.id,
    east_id: modules.get(at)?.id,
  })
}

// The joint that a new module would part here. An outer end has none.
pub fn Place.joint(self) -> Pair? { Pair { west_id: try @west_id, east_id: try @east_id } }
