// Pairs of items that should touch, and which of them a placement keeps apart.
import ./geometry { are_touching }
import ./shapes { Cell, Shape }

// The indexes of two items.
pub type Pair = (Int, Int)

// Every pair names two different items.
pub spec fn are_pairs_of(item_count: Int, pairs: [Pair]) -> Bool {
  every pair in pairs {
    0 <= pair.0 < item_count and 0 <= pair.1 < item_count and pair.0 != pair.1
  }
}

// The list has exactly the pairs that don't touch. Each is there once, with its lower index first,
// in the order in which they were given.
pub spec fn are_the_lost_pairs(
  shape: Shape,
  cells: [Cell],
  neighbors: [Pair],
  lost: [Pair],
) -> Bool {
  are_in_given_order(neighbors, lost) and lost.all_distinct(pair => pair) and every pair: Pair {
    lost.has(pair)
      == (pair.0 < pair.1
        and (neighbors.has(pair) or neighbors.has((pair.1, pair.0)))
        and are_apart(shape, cells, pair))
  }
}

// The pairs are in the order in which the neighbors first give them, either way around.
spec fn are_in_given_order(neighbors: [Pair], pairs: [Pair]) -> Bool {
  every later in 0..pairs.size {
    every earlier in 0..later {
      first_mention(neighbors, pairs[earlier]) < first_mention(neighbors, pairs[later])
    }
  }
}

spec fn first_mention(neighbors: [Pair], pair: Pair) -> Int {
  neighbors.find_where(given => given == pair or given == (pair.1, pair.0)) else neighbors.size
}

// Each pair is there once, with its lower index first, in the order of their first mentions.
pub spec fn are_the_pairs(neighbors: [Pair], pairs: [Pair]) -> Bool {
  are_in_given_order(neighbors, pairs) and pairs.all_distinct(pair => pair) and every pair: Pair {
    pairs.has(pair)
      == (pair.0 <= pair.1 and (neighbors.has(pair) or neighbors.has((pair.1, pair.0))))
  }
}

// Lists of neighbors often give a pair from both sides, and that shouldn't double its cost.
pub fn distinct_pairs(neighbors: [Pair]) -> List<Pair> {
  claim are_the_pairs(neighbors, result)

  mentions = neighbors.map(pair => (min(pair.0, pair.1), max(pair.0, pair.1)))
  pairs = Set.of(mentions).keys()
  prove every pair in pairs {
    first_mention(neighbors, pair) == (mentions.find(pair) else -1)
  }

  prove every later in 0..pairs.size {
    every earlier in 0..later {
      (mentions.find(pairs[earlier]) else -1) < (mentions.find(pairs[later]) else -1)
    }
  }

  pairs
}

pub fn is_lost(shape: Shape, cells: [Cell], pair: Pair) -> Bool {
  not shape.touches(cells[pair.0], cells[pair.1])
}

pub fn lost_pairs(shape: Shape, cells: [Cell], pairs: [Pair]) -> List<Pair> {
  proved require are_pairs_of(cells.size, pairs)
  claim result == pairs.filter(pair => are_apart(shape, cells, pair))
  claim result.size == lost_count(shape, cells, pairs)

  // Leaving out the pairs that touch doesn't reorder the rest.
  claim every neighbors: List<Pair> {
    if are_in_given_order(neighbors, pairs) { are_in_given_order(neighbors, result) }
  }

  pairs.filter(pair => is_lost(shape, cells, pair))
}

pub spec fn lost_count(shape: Shape, cells: [Cell], pairs: [Pair]) -> Int {
  pairs.count(pair => are_apart(shape, cells, pair))
}

pub spec fn are_apart(shape: Shape, cells: [Cell], pair: Pair) -> Bool {
  0 <= pair.0 < cells.size
    and 0 <= pair.1 < cells.size
    and not are_touching(shape, cells[pair.0], cells[pair.1])
}
