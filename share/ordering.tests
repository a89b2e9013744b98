import random
import ./design { Millimeters }

// ## A plain model of NOTES.md, which calls none of the code that it checks

// Each of the near ends fits the next, but the first doesn't fit the last.
table Kind | front: Int? {
  blank    | none
  near_a   | 1000
  near_b   | 1008
  near_c   | 1016
  far      | 2000
}

// `approvals` and `is_locked` are for its joint with the next piece, if there is one.
data Piece { west: Kind, east: Kind, approvals: Approvals = 0, is_locked: Bool = false }

fn end_at(front: Int?) -> End {
  tenths = front else return End { tracks: [], rail_height: none }
  End { tracks: [Millimeters.units(tenths)], rail_height: 8 }
}

fn survey_of(pieces: [Piece]) -> Survey {
  Survey {
    modules: pieces.map(it => Ends { west: end_at(it.west.front), east: end_at(it.east.front) }),
    joints: pieces[..max(0, pieces.size - 1)].map(it => SavedJoint {
      approvals: it.approvals,
      is_locked: it.is_locked,
    }),
  }
}

fn meet(west: Kind, east: Kind) -> Bool {
  west == east
    or (west.front is some(here) and east.front is some(there) and (here - there).abs() <= 10)
}

// This is none if the order parts a lock. The saved lineup is the first `saved_count` pieces.
fn score(pieces: [Piece], order: [Int], saved_count: Int) -> (Int, Int, Int, Int)? {
  var misfits = 0, dead_ends = 0, canceled = 0, parted = 0
  for i, at in order {
    if order.get(i + 1) is some(next) {
      if not meet(pieces[at].east, pieces[next].west) { misfits += 1 }
      if pieces[at].east is :blank and pieces[next].west is :blank { dead_ends += 1 }
    }

    if at < saved_count - 1 and order.get(i + 1) != at + 1 {
      if pieces[at].is_locked { return none }
      canceled += pieces[at].approvals
      parted += 1
    }
  }

  (misfits, dead_ends, canceled, parted)
}

fn all_orders(count: Int) -> List<List<Int>> {
  if count == 0 { return [[]] }
  all_orders(count - 1).flat_map(order => {
    List.filled_by(count, at => order[..at] + [count - 1] + order[at..])
  })
}

// Each order that comes of moving one module, or one run of them.
fn all_moves(order: [Int]) -> List<List<Int>> {
  var moved = List<List<Int>>()
  for from in 0..order.size {
    for to in from + 1..=order.size {
      rest = order[..from] + order[to..]
      for at in 0..=rest.size { moved.push(rest[..at] + order[from..to] + rest[at..]) }
    }
  }

  moved
}

fn expect_none_better(pieces: [Piece], order: [Int], others: [List<Int>]) {
  ours = score(pieces, order, pieces.size) else panic("it parts a lock")
  expect others.first_where(
    other => score(pieces, other, pieces.size) is some(theirs) and theirs < ours
  ) is none
}

// About one joint in six is locked.
fn random_pieces(seed: u64, count: Int) -> List<Piece> {
  var rng = random.new(seed), pieces = List<Piece>()
  for _ in 0..count {
    pieces.push(Piece {
      west: Kind.all[rng.below(5)],
      east: Kind.all[rng.below(5)],
      approvals: rng.below(3),
      is_locked: rng.below(6) == 0,
    })
  }

  pieces
}

// ## Suggestions

test "no order of a few modules is better than the suggestion" (seed: u64) {
  for count in 0..=7 {
    pieces = random_pieces(seed, count)
    expect_none_better(pieces, survey_of(pieces).suggestion(), all_orders(count))
  }
}

test "no move of a module or a run makes the suggestion better" (seed: u64) {
  set_time_limit(2m)
  for count in [12, 13, 24] {
    pieces = random_pieces(seed, count)
    suggested = survey_of(pieces).suggestion()
    expect_none_better(pieces, suggested, all_moves(suggested))
  }
}

test "of twelve modules, the best order is found even if no one move leads toward it" {
  pieces = List.filled(8, Piece { west: :far, east: :far }) + [
    Piece { west: :far, east: :near_a },
    Piece { west: :near_a, east: :blank },
    Piece { west: :near_c, east: :near_a },
    Piece { west: :near_a, east: :near_c },
  ]

  survey = survey_of(pieces)
  expect_none_better(pieces, survey.saved_order(), all_moves(survey.saved_order()))
  expect survey.suggestion() == [0, 1, 2, 3, 4, 5, 6, 7, 8, 11, 10, 9]
}

// Module k has a track at 100 + 5k mm at its west end, and at 105 + 5k mm at its east end.
fn staircase_ends(k: Int) -> Ends {
  Ends { west: end_at(1000 + 50 * k), east: end_at(1050 + 50 * k) }
}

test "sixty modules that stand backward are turned into the one order that fits" {
  set_time_limit(2m)
  survey = Survey {
    modules: List.filled_by(60, at => staircase_ends(60 - at)),
    joints: List.filled(59, SavedJoint { approvals: 0, is_locked: false }),
  }

  expect survey.suggestion() == survey.saved_order().reversed()
}

// ## Places

test "the best place is the easternmost of those that give the best order" (seed: u64) {
  for count in 0..=6 {
    // The newcomer comes last, and has no saved joint.
    pieces = random_pieces(seed, count + 1)
    (survey, newcomer) = (survey_of(pieces[..count]), survey_of(pieces).modules[count])
    var scored = List<((Int, Int, Int, Int), Int)>()
    for place in 0..=count {
      var order = List.filled_by(count, at => at)
      order.insert(place, count)
      if score(pieces, order, count) is some(it) { scored.push((it, -place)) }

      west_fits = place == 0 or meet(pieces[place - 1].east, pieces[count].west)
      east_fits = place == count or meet(pieces[count].east, pieces[place].west)
      expect survey.misfits_at(newcomer, place) == [west_fits, east_fits].count(it => not it)
    }

    expect -survey.best_place(newcomer) == scored.min()?.1
  }
}
