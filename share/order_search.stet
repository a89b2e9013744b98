// Finds a cheap order for some items, which are numbered from 0. An order costs the sum of what
// each item costs beside the one that follows it.

// The table has a last row and column for the outside, which comes before the first item and after
// the last.
pub type Costs { count: Size, table: List<Int> }

pub fn Costs.new(count: Size, cost: fn(Int, Int?) -> Int) -> Costs {
  var table = List<Int>()
  for item in 0..count {
    for next in 0..count { table.push(cost(item, next)) }
    table.push(cost(item, none))
  }

  table.grow_by(count + 1, 0)
  Costs { count, table }
}

fn Costs.between(self, item: Int, next: Int) -> Int { @table[item * (@count + 1) + next] }

// The cheapest way to go on from an item, through a set of others, to the outside.
data Onward { next: Int, cost: Int }

// No order is cheaper than this one. The time and memory that it takes double with each item.
pub fn Costs.cheapest(self) -> List<Int> {
  (outside, everything) = (@count, (1 << @count) - 1)

  // By set, which has a bit for each item, and then by the item to start from. A set only needs
  // the answers for smaller ones.
  var best: List<List<Onward>> = [
    List.filled_by(@count + 1, item => Onward { next: outside, cost: @between(item, outside) }),
  ]
  for set in 1..=everything {
    members = List.filled_by(@count, item => item).filter(item => (set & (1 << item)) != 0)
    row = List.filled_by(@count + 1, item => {
      ways = members.map(next => Onward {
        next,
        cost: @between(item, next) + best[set - (1 << next)][next].cost,
      })

      ways.min_by(way => way.cost) else panic("the set isn't empty")
    })

    best.push(row)
  }

  var order = List<Int>(), left = everything
  while left != 0 {
    next = best[left][order.last() else outside].next
    order.push(next)
    left -= 1 << next
  }

  order
}

// The run of items at `from..middle` changes places with the one at `middle..to`. Any move of one
// item or one run to another place is such a swap.
data Swap { from: Int, middle: Int, to: Int }

// Makes the move that saves the most, until none saves anything.
pub fn Costs.improved(self, start: [Int]) -> List<Int> {
  var path = [@count] + start + [@count]
  while @best_swap(path) is some(Swap { from, middle, to }) {
    path = path[..from] + path[middle..to] + path[from..middle] + path[to..]
  }

  path[1..path.size - 1]
}

// `path` has the outside at both ends. A swap changes what follows just three of its items.
fn Costs.best_swap(self, path: [Int]) -> Swap? {
  var best: Swap? = none, most_saved = 0
  for from in 1..path.size {
    for middle in from + 1..path.size {
      for to in middle + 1..path.size {
        saved = @between(path[from - 1], path[from])
          - @between(path[from - 1], path[middle])
          + @between(path[middle - 1], path[middle])
          - @between(path[middle - 1], path[to])
          + @between(path[to - 1], path[to])
          - @between(path[to - 1], path[from])
        if saved > most_saved {
          best = Swap { from, middle, to }
          most_saved = saved
        }
      }
    }
  }

  best
}
