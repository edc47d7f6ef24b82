// Divides a stretch of the alphabetical list among the buttons, by demand. An item is only a
// position here.

pub const button_count = 4

// The items from `start` up to, but not including, `end`.
pub data Range { start: Size, end: Size } where start < end

pub fn Range.size(self) -> Size { @end - @start }

pub fn Range.has(self, item: Int) -> Bool { @start <= item < @end }

// How much each item is wanted. `totals[i]` is the weight of all the items before item i.
pub type Demand { pub readonly totals: List<Int> }
  claim @totals.size > 0 and every total in @totals { total >= 0 }
  claim every j in 0..@totals.size {
    every i in 0..j { @totals[i] < @totals[j] }
  }

pub data TooManyLookups {}

// An item weighs one more than its lookups, so that items nobody has asked for yet are still spread
// evenly, and don't pile up behind one button.
pub fn Demand.new(lookups: [Size]) -> Demand {
  claim if succeeds {
    result.item_count() == lookups.size and result.totals[0] == 0
  }

  claim if succeeds {
    every item, count in lookups { result.between(item, item + 1) == count + 1 }
  }

  var totals: List<Int> = [0]
  for item, count in lookups {
    totals.push(totals[item].checked_add(count + 1) else fail TooManyLookups {})
  }

  Demand { totals }
}

pub fn Demand.item_count(self) -> Size { @totals.size - 1 }

fn Demand.weight(self, start: Size, end: Size) -> Int { @totals[end] - @totals[start] }

// Whether the parts follow each other from one end of `whole` to the other.
pub spec fn is_division(parts: [Range], whole: Range) -> Bool {
  parts.size > 0
    and parts[0].start == whole.start
    and parts[parts.size - 1].end == whole.end
    and every i in 1..parts.size { parts[i - 1].end == parts[i].start }
}

// The weight of the items from `start` to `end`.
pub spec fn Demand.between(self, start: Int, end: Int) -> Int { @totals[end] - @totals[start] }

// Whether a press on the items from `start` to `end` reaches an item, or else rules out at least
// half of the demand.
pub spec fn Demand.is_progress(self, whole: Range, start: Int, end: Int) -> Bool {
  end - start == 1 or 2 * @between(start, end) <= @between(whole.start, whole.end)
}

// Whether cutting at a, b and c makes four ranges, each of which is progress.
pub spec fn Demand.is_allowed(self, whole: Range, a: Int, b: Int, c: Int) -> Bool {
  whole.start < a < b < c < whole.end
    and @is_progress(whole, whole.start, a)
    and @is_progress(whole, a, b)
    and @is_progress(whole, b, c)
    and @is_progress(whole, c, whole.end)
}

// A button's chance of being pressed, times the demand that's left to search after it. Both go by
// its weight, except that nothing is left after a button with one item.
pub spec fn Demand.left_by(self, start: Int, end: Int) -> Int {
  if end - start == 1 { 0 } else { @between(start, end) * @between(start, end) }
}

// The demand that a press leaves to search, on average, times the weight of `whole`. It's small
// when the ranges weigh the same, and when favorites have buttons of their own.
pub spec fn Demand.left_over(self, whole: Range, a: Int, b: Int, c: Int) -> Int {
  @left_by(whole.start, a) + @left_by(a, b) + @left_by(b, c) + @left_by(c, whole.end)
}

// Whether none of the allowed divisions whose middle cut is b leaves less than `least`.
pub spec fn Demand.is_unbeaten(self, whole: Range, least: Int, b: Int) -> Bool {
  every a in whole.start..b {
    every c in b..whole.end {
      if @is_allowed(whole, a, b, c) { least <= @left_over(whole, a, b, c) }
    }
  }
}

// Returns a range for each button, in order.
pub fn Demand.divide(self, whole: Range) -> List<Range> {
  require whole.end <= @item_count()

  claim result.size == min(whole.size(), button_count) and is_division(result, whole)
  claim every part in result { whole.start <= part.start and part.end <= whole.end }
  claim every j in 0..result.size {
    every i in 0..j { result[i].end <= result[j].start }
  }

  // **One button.** No item is left out, and none is under two buttons.
  claim every item in whole.start..whole.end { result.count(part => part.has(item)) == 1 }

  // **Progress.** A press either reaches an item or rules out at least half of the demand.
  claim every part in result { @is_progress(whole, part.start, part.end) }

  // **Balance.** No other division that makes progress leaves less demand to search.
  claim if whole.size() > button_count {
    every b in whole.start..whole.end {
      @is_unbeaten(whole, @left_over(whole, result[1].start, result[2].start, result[3].start), b)
    }
  }

  if whole.size() <= button_count {
    return List.filled_by(whole.size(), i => {
      Range { start: whole.start + i, end: whole.start + i + 1 }
    })
  }

  cuts = @best_cuts(whole)
  [
    Range { start: whole.start, end: cuts.left },
    Range { start: cuts.left, end: cuts.middle },
    Range { start: cuts.middle, end: cuts.right },
    Range { start: cuts.right, end: whole.end },
  ]
}

// Where the second, third and fourth buttons begin.
data Cuts { left: Size, middle: Size, right: Size } where left < middle < right

// Returns the cuts that leave the least to search, among those that make progress.
fn Demand.best_cuts(self, whole: Range) -> Cuts {
  require whole.end <= @item_count(), whole.size() > button_count

  claim @is_allowed(whole, result.left, result.middle, result.right)
  claim every b in whole.start..whole.end {
    @is_unbeaten(whole, @left_over(whole, result.left, result.middle, result.right), b)
  }

  var best = @cuts_around_median(whole)
  for middle in whole.start + 2..whole.end - 1 {
    invariant @is_allowed(whole, best.left, best.middle, best.right)
    invariant every b in whole.start..middle {
      @is_unbeaten(whole, @left_over(whole, best.left, best.middle, best.right), b)
    }

    // Once the middle cut is chosen, the two sides don't affect each other.
    left = @cut_in_two(whole, whole.start, middle) else continue
    right = @cut_in_two(whole, middle, whole.end) else continue
    cuts = Cuts { left, middle, right }
    if @cost_of_cuts(whole, cuts) < @cost_of_cuts(whole, best) { best = cuts }
  }

  best
}

// These cuts always make progress, because the item at the halfway point gets its own button.
fn Demand.cuts_around_median(self, whole: Range) -> Cuts {
  left = @median(whole.start, whole.end).clamp(whole.start + 1, whole.end - 3)
  Cuts { left, middle: left + 1, right: left + 2 }
}

// Returns the best cut of the items from `start` to `end`, or none if no cut makes progress.
fn Demand.cut_in_two(self, whole: Range, start: Size, end: Size) -> Size? {
  require whole.start <= start, start + 2 <= end <= whole.end <= @item_count()

  claim if result is some(best) {
    start < best < end and @is_progress(whole, start, best) and @is_progress(whole, best, end)
  }

  claim every cut in start + 1..end {
    if @is_progress(whole, start, cut) and @is_progress(whole, cut, end) {
      result is some(best)
        and @left_by(start, best) + @left_by(best, end) <= @left_by(start, cut) + @left_by(cut, end)
    }
  }

  // Only a cut that gives an item its own button can beat the most even one.
  var best: Size? = none
  for cut in [@halve(start, end), start + 1, end - 1] {
    if not (@makes_progress(whole, start, cut) and @makes_progress(whole, cut, end)) { continue }
    if best is some(earlier)
        and @cost_of_cut(start, earlier, end) <= @cost_of_cut(start, cut, end) {
      continue
    }

    best = cut
  }

  best
}

// The sum of the squares of the weights on the two sides of a cut.
spec fn Demand.squares(self, start: Int, cut: Int, end: Int) -> Int {
  @between(start, cut) * @between(start, cut) + @between(cut, end) * @between(cut, end)
}

// Returns the cut that leaves the two sides closest in weight.
fn Demand.halve(self, start: Size, end: Size) -> Size {
  require start + 2 <= end <= @item_count()

  claim start < result < end
  claim every cut in start + 1..end {
    max(@between(start, result), @between(result, end))
      <= max(@between(start, cut), @between(cut, end))
  }

  claim every cut in start + 1..end { @squares(start, result, end) <= @squares(start, cut, end) }

  median = @median(start, end)
  if @weight(start, median) < @weight(median + 1, end) { median + 1 } else { median }
}

// Returns an item that has at most half of the weight on either side of it.
fn Demand.median(self, start: Size, end: Size) -> Size {
  require start < end <= @item_count()

  claim start <= result < end
  claim 2 * @weight(start, result) <= @weight(start, end)
  claim 2 * @weight(result + 1, end) <= @weight(start, end)

  start + (end - start - 1).partition_point(i => {
    @weight(start, start + i + 1) < @weight(start + i + 1, end)
  })
}

fn Demand.makes_progress(self, whole: Range, start: Size, end: Size) -> Bool {
  end - start == 1 or @weight(start, end) <= @weight(whole.start, whole.end) / 2
}

fn Demand.cost_of_cuts(self, whole: Range, cuts: Cuts) -> i128 {
  @cost_of_cut(whole.start, cuts.left, cuts.middle)
    + @cost_of_cut(cuts.middle, cuts.right, whole.end)
}

fn Demand.cost_of_cut(self, start: Size, cut: Size, end: Size) -> i128 {
  @cost(start, cut) + @cost(cut, end)
}

fn Demand.cost(self, start: Size, end: Size) -> i128 {
  weight = i128(@weight(start, end))
  if end - start == 1 { 0 } else { weight * weight }
}
