// Returns how many items each button gets.
fn sizes(lookups: [Size]) -> List<Size> {
  Demand.new(lookups).divide(Range { start: 0, end: lookups.size }).map(part => part.size())
}

fn presses_to(item: Size, demand: Demand) -> Int {
  var range = Range { start: 0, end: demand.item_count() }, presses = 0
  while range.size() > 1 {
    range = demand.divide(range).first_where(part => part.has(item)) else panic("it's lost")
    presses += 1
  }

  presses
}

test "up to four items get a button each" {
  expect sizes([7]) == [1]
  expect sizes([0, 900, 0]) == [1, 1, 1]
  expect sizes([0, 0, 0, 900]) == [1, 1, 1, 1]
}

test "items that are wanted equally, or not at all, are divided equally" {
  demand = Demand.new(List.filled(64, Size(each(0, 5))))
  for item in 0..64 { expect presses_to(item, demand) == 3 }
}

test "busy stretches of the list get shorter ranges" {
  expect sizes([5, 2, 2, 1, 1, 1, 0, 0, 0, 0, 0, 0]) == [1, 2, 3, 6]
}

test "the other buttons share what a favorite leaves" {
  expect sizes([900, 0, 0, 0, 0, 0, 0, 0, 0, 0]) == [1, 3, 3, 3]
}

test "an item that's wanted more than all the rest is one press away, wherever it is" {
  var lookups: List<Size> = [150, 150, 0, 0, 0, 150, 0]
  favorite = each(0..7)
  lookups[favorite] = 500
  expect presses_to(favorite, Demand.new(lookups)) == 1
}

test "a favorite doesn't share its button just to even out the others" {
  expect sizes([59, 59, 59, 59, 0, 99, 29, 29, 29]) == [2, 3, 1, 3]
}

test "counts that add up to more than an Int holds are refused, and those below it work" {
  expect Demand.new(List.filled(128, Size(1 << 56))) fails TooManyLookups {}
  expect sizes(List.filled(124, Size(1 << 56))) == [31, 31, 31, 31]
}

// Returns how much these groups of weights leave to search, or none if several items hold over
// half.
fn plain_score(groups: [List<Int>]) -> Int? {
  total = groups.sum(group => group.sum())
  if groups.any(group => group.size > 1 and 2 * group.sum() > total) { return none }
  groups.filter(group => group.size > 1).sum(group => group.sum() * group.sum())
}

test "no other division leaves less to search" (before: List<u8>, first: [u8; 5], rest: List<u16>) {
  lookups = first.map(count => Size(count)) + rest.first_items(9).map(count => Size(count))
  weights = lookups.map(count => count + 1)
  var scores = List<Int>()
  for a in 1..weights.size {
    for b in a + 1..weights.size {
      for c in b + 1..weights.size {
        groups = [copy weights[..a], copy weights[a..b], copy weights[b..c], copy weights[c..]]
        if plain_score(groups) is some(score) { scores.push(score) }
      }
    }
  }

  demand = Demand.new(before.map(count => Size(count)) + lookups)
  parts = demand.divide(Range { start: before.size, end: before.size + lookups.size })
  chosen = parts.map(part => copy weights[part.start - before.size..part.end - before.size])
  expect plain_score(chosen) == scores.min()
}

// Returns the fewest presses, over all lookups, of any menu that keeps the items in order.
fn fewest_presses(weights: [Int]) -> Int {
  // The key is a range and a number of buttons, and the value leaves out the press on those.
  var best = Map<(Int, Int, Int), Int>()
  for size in 1..=weights.size {
    for start in 0..=weights.size - size {
      end = start + size
      for buttons in 2..=4 {
        costs = List.filled_by(
          size - 1,
          i => best[(start, start + i + 1, 1)] + best[(start + i + 1, end, buttons - 1)],
        )
        best[(start, end, buttons)] = costs.min() else 0
      }

      best[(start, end, 1)] = if size == 1 {
        0
      } else {
        weights[start..end].sum() + best[(start, end, 4)]
      }
    }
  }

  best[(0, weights.size, 1)]
}

test "with a few favorites and a long tail, it's within a fifth of a press of the best menu" {
  // The item of rank r is wanted in proportion to 1 / r, and the ranks are scattered over the list.
  stride = each(7, 11, 17, 23)
  lookups = List.filled_by(60, i => Size(10_000 / (1 + (i * stride + 31) % 60)))
  weights = lookups.map(count => count + 1)
  demand = Demand.new(lookups)
  var presses = 0
  for item, weight in weights { presses += weight * presses_to(item, demand) }
  expect 5 * (presses - fewest_presses(weights)) < weights.sum()
}
