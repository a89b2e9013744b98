// Which order of a lineup is better, and the best that can be found. An order lists the modules
// from west to east, each by its position in the saved lineup.
import ./design { End }
import ./joint { Joint }
import ./order_search { Costs }

// With more modules than this, a better order than the suggestion may exist.
pub const max_exact = 12

pub data Ends { west: End, east: End }

// A joint has a signature on each of its two sheets.
type Approvals = Int where 0 <= it <= 2
pub data SavedJoint { approvals: Approvals, is_locked: Bool }

// All that decides which order is better. The joint at `i` is between the modules at `i` and
// `i + 1`.
pub data Survey { modules: List<Ends>, joints: List<SavedJoint> }
  where joints.size <= max(0, modules.size - 1)

// The first of these that differs decides, and fewer is better. At a dead end, two blank ends meet.
data Rating { misfits: Int, dead_ends: Int, canceled: Int, parted: Int }

pub Rating is Ordered

fn Survey.saved_order(self) -> List<Int> { List.filled_by(@modules.size, at => at) }

fn Survey.joint(self, west: Int, east: Int) -> Joint {
  Joint { west: @modules[west].east, east: @modules[east].west }
}

pub fn is_dead_end(joint: Joint) -> Bool {
  joint.west.tracks.is_empty() and joint.east.tracks.is_empty()
}

// Whether the saved joint at `at` is still there.
fn keeps_joint(order: [Int], at: Int) -> Bool {
  any i in 1..order.size { order[i - 1] == at and order[i] == at + 1 }
}

fn Survey.keeps_locks(self, order: [Int]) -> Bool {
  every at, joint in @joints { not joint.is_locked or keeps_joint(order, at) }
}

fn Survey.rate(self, order: [Int]) -> Rating {
  joints = List.filled_by(max(0, order.size - 1), i => @joint(order[i], order[i + 1]))
  parted = List.filled_by(@joints.size, at => at).filter(at => not keeps_joint(order, at))
  Rating {
    misfits: joints.count(joint => not joint.fits()),
    dead_ends: joints.count(is_dead_end),
    canceled: parted.sum(at => @joints[at].approvals),
    parted: parted.size,
  }
}

// Every other order parts a joint, so this is the saved order unless a better one is found.
pub fn Survey.suggestion(self) -> List<Int> {
  claim is_permutation(result, @saved_order())
  claim @keeps_locks(result)
  claim @rate(result) <= @rate(@saved_order())

  (saved, costs) = (@saved_order(), Costs(@modules.size, (west, east) => @cost(west, east)))
  found = if saved.size <= max_exact { costs.cheapest() } else { costs.improved(saved) }
  if found.sorted() != saved.sorted() or not @keeps_locks(found) or @rate(found) > @rate(saved) {
    panic("the search moves each module, and only to a better order")
  }

  found
}

// What it adds to an order's rating to have `east` follow `west`, or nothing follow it. Each count
// is a digit, in a base that no order's total reaches, so the sums compare as the ratings do. A
// parted lock is the highest digit, so the saved order is cheaper than any that parts one.
fn Survey.cost(self, west: Int, east: Int?) -> Int {
  parted = if east == west + 1 { none } else { @joints.get(west) }
  joint = east.map(it => @joint(west, it))
  digits = [
    Int(parted?.is_locked == true),
    Int(joint?.fits() == false),
    Int(joint.map(is_dead_end) == true),
    parted?.approvals else 0,
    Int(parted is not none),
  ]

  var cost = 0
  for digit in digits { cost = cost * 2 * @modules.size + digit }
  cost
}

// ## Places for a new module

// A place is the number of modules to its west.
fn Survey.is_locked_at(self, place: Int) -> Bool { @joints.get(place - 1)?.is_locked == true }

// How many of the newcomer's own joints wouldn't fit there.
pub fn Survey.misfits_at(self, newcomer: Ends, place: Int) -> Int {
  west_fits = place == 0 or Joint { west: @modules[place - 1].east, east: newcomer.west }.fits()
  east_fits =
    place == @modules.size or Joint { west: newcomer.east, east: @modules[place].west }.fits()
  Int(not west_fits) + Int(not east_fits)
}

fn Survey.rate_place(self, newcomer: Ends, place: Int) -> Rating {
  var order = @saved_order()
  order.insert(place, @modules.size)
  Survey { modules: @modules + [newcomer], joints: @joints }.rate(order)
}

// The place that gives the best order, and on a tie, the one furthest east.
pub fn Survey.best_place(self, newcomer: Ends) -> Int {
  claim 0 <= result <= @modules.size and not @is_locked_at(result)
  claim every other in 0..=@modules.size {
    if other != result and not @is_locked_at(other) {
      (ours, theirs) = (@rate_place(newcomer, result), @rate_place(newcomer, other))
      ours < theirs or (ours == theirs and result > other)
    }
  }

  // The east end is never locked.
  var best = @modules.size
  for place in reverse 0..@modules.size {
    if not @is_locked_at(place) and @rate_place(newcomer, place) < @rate_place(newcomer, best) {
      best = place
    }
  }

  best
}
