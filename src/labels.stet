// Labels a range with just enough of its first and last names, as a dictionary's guide words do.
// The names here are keys (see menu.stet), and are compared by their ranks (see orders.stet).
part proofs/labels

import ./orders { Order }
import ./ranges { Range }

// "BO" to "CA" stands for every name from BO onward, through all of those that begin with CA.
// By size, M1 X 5 begins with M1, and M10 doesn't.
pub data Label {
  order: Order,
  from: Text,
  to: Text,
  // The range stops at exactly `to`, since longer names that begin with it are on the next button.
  is_to_exact: Bool = false,
}

pub spec fn Label.ends_before(self, rank: [u8]) -> Bool {
  to = @order.ranked(@to.bytes)
  to.less(rank) and (@is_to_exact or not to.is_prefix_of(rank))
}

// Whether a picker who wants this name would choose this label.
pub spec fn Label.covers(self, name: Str) -> Bool {
  rank = @order.ranked(name.bytes)
  not rank.less(@order.ranked(@from.bytes)) and not @ends_before(rank)
}

pub spec fn are_in_order(keys: [Text], order: Order) -> Bool {
  every j in 0..keys.size {
    every i in 0..j {
      order.ranked(keys[i].bytes).less(order.ranked(keys[j].bytes))
    }
  }
}

// Whether the ends are how the part's first and last names begin, and go far enough to rule out the
// names beside those.
pub spec fn Label.is_clear_for(self, keys: [Text], whole: Range, part: Range) -> Bool {
  from = @order.ranked(@from.bytes)
  whole.start <= part.start
    and part.end <= whole.end <= keys.size
    and from.is_prefix_of(@order.ranked(keys[part.start].bytes))
    and @order.ranked(@to.bytes).is_prefix_of(@order.ranked(keys[part.end - 1].bytes))
    and (not @is_to_exact or @to == keys[part.end - 1])
    and (part.start == whole.start or boundary_at(keys, @order, part.start).is_prefix_of(from))
    and (part.end == whole.end or @ends_before(boundary_at(keys, @order, part.end)))
}

// Returns the label for `part`, which is one of the ranges that `whole` is divided into.
pub fn Label.of(keys: [Text], order: Order, whole: Range, part: Range) -> Label {
  require whole.start <= part.start, part.end <= whole.end <= keys.size

  claim result.order == order
  claim result.from.bytes.is_prefix_of(keys[part.start].bytes)
  claim result.to.bytes.is_prefix_of(keys[part.end - 1].bytes)
  claim if result.is_to_exact { result.to == keys[part.end - 1] }
  claim if are_in_order(keys, order) { result.is_clear_for(keys, whole, part) }

  // **Whole numbers.** An end never stops inside a number.
  claim order.is_edge(keys[part.start].bytes, result.from.size)
  claim order.is_edge(keys[part.end - 1].bytes, result.to.size)

  first = order.rank(keys[part.start])
  last = order.rank(keys[part.end - 1])
  has_previous = whole.start < part.start
  has_next = part.end < whole.end

  // An end has to go one piece past what it shares with its neighbor. Where it has none, it goes
  // one past what all the names on the screen share.
  common = shared_size(order.rank(keys[whole.start]), order.rank(keys[whole.end - 1]))
  before = if has_previous { shared_size(order.rank(keys[part.start - 1]), first) } else { common }
  after = if has_next { shared_size(last, order.rank(keys[part.end])) } else { common }

  // A short end is lengthened until it differs from the other or equals it, since "BOLT M to B"
  // would seem to run backward.
  inside = shared_size(first, last)
  label = Label {
    order,
    from: through_next_piece(keys[part.start], order, max(before, min(after, inside))),
    to: through_next_piece(keys[part.end - 1], order, max(after, min(before, inside))),
    is_to_exact: has_next and after == last.size,
  }

  if has_next {
    proof ends_before_boundary(label, last, order.ranked(keys[part.end].bytes))
  }

  label
}

// Returns the whole words that all the names in the range begin with, and the space after them.
pub fn shared_words(keys: [Text], order: Order, range: Range) -> Text {
  proved require are_in_order(keys, order)

  claim every item in range.start..range.end { result.bytes.is_prefix_of(keys[item].bytes) }

  first = keys[range.start]
  space = first.bytes[..shared_size(first, keys[range.end - 1])].find_last(' ') else return ""
  prove every item in range.start..range.end {
    first.bytes[..space + 1].is_prefix_of(keys[item].bytes)
  } by {
    words_begin_names_between(
      order,
      space + 1,
      first.bytes,
      keys[item].bytes,
      keys[range.end - 1].bytes,
    )
  }

  first[..space + 1]
}

// Returns how many bytes the two begin with in common.
fn shared_size(a: [u8], b: [u8]) -> Size {
  claim result == common_size(a, b)

  var size = 0
  while size < min(a.size, b.size) and a[size] == b[size] { size += 1 }
  size
}

// Returns the pieces that make the first `shared` bytes of the name's rank, and one more letter or
// number, if there is one. A space can't be seen at the end of a label, so it doesn't count.
fn through_next_piece(name: Str, order: Order, shared: Size) -> Str {
  claim result.bytes.is_prefix_of(name.bytes) and order.is_edge(name.bytes, result.size)
  claim order.ranked(result.bytes).is_prefix_of(order.ranked(name.bytes))
  claim order.ranked(result.bytes).size > shared or result == name

  var size = 0, rank_size = 0
  while size < name.size
      and (rank_size <= shared or name[size - 1] == ' ' or not name.is_boundary(size)) {
    invariant rank_size + order.ranked(name.bytes[size..]).size == order.ranked(name.bytes).size

    end = size + order.piece_size(name.bytes[size..])
    proof orders.next_edge(order, name.bytes, size)
    proof orders.ranks_join(order, name.bytes[size..], end - size)
    rank_size += order.rank(name.bytes[size..end]).size
    size = end
  }

  name[..size]
}

// **No overlap.** No name, whether or not it's in stock, falls under the labels of two buttons.
pub proof fn labels_never_overlap(
  keys: [Text],
  whole: Range,
  a: Range,
  left: Label,
  b: Range,
  right: Label,
  name: Text,
) {
  require are_in_order(keys, left.order), right.order == left.order, a.end <= b.start
  require left.is_clear_for(keys, whole, a), right.is_clear_for(keys, whole, b)

  claim not left.covers(name) or not right.covers(name)

  order = left.order
  after_left = boundary_at(keys, order, a.end)
  before_right = boundary_at(keys, order, b.start)
  prove not order.ranked(right.from.bytes).less(after_left) by {
    boundary_is_between(keys, order, a.end)
    boundary_is_between(keys, order, b.start)
    prefix_is_not_later(before_right, order.ranked(right.from.bytes))
  }

  // So a name that the right label covers is past the end of the left one.
  ends_before_later_names(left, after_left, order.ranked(name.bytes))
}

// **The right button.** Each item on the screen falls under its own button's label, and no other.
pub proof fn labels_lead_to_their_items(
  keys: [Text],
  whole: Range,
  part: Range,
  label: Label,
  item: Size,
) {
  require are_in_order(keys, label.order), label.is_clear_for(keys, whole, part), whole.has(item)

  claim label.covers(keys[item]) == part.has(item)

  order = label.order
  from = order.ranked(label.from.bytes)
  rank = order.ranked(keys[item].bytes)

  // An item outside the part is beyond a boundary, and one inside it is between the label's ends.
  if item < part.start {
    boundary_is_between(keys, order, part.start)
    prefix_is_not_later(boundary_at(keys, order, part.start), from)
  } else if item >= part.end {
    boundary_is_between(keys, order, part.end)
    ends_before_later_names(label, boundary_at(keys, order, part.end), rank)
  } else {
    prefix_is_not_later(from, order.ranked(keys[part.start].bytes))
    ends_before_later_names(label, rank, order.ranked(keys[part.end - 1].bytes))
  }
}

// The boundary between that item and the one before it.
pub spec fn boundary_at(keys: [Text], order: Order, item: Int) -> [u8] {
  require 0 < item < keys.size

  boundary(order.ranked(keys[item - 1].bytes), order.ranked(keys[item].bytes))
}

// The shortest start of `next` that comes after `previous`. One label ends before it, and the
// following label begins with it.
spec fn boundary(previous: [u8], next: [u8]) -> [u8] {
  next[..min(common_size(previous, next) + 1, next.size)]
}

spec fn common_size(a: [u8], b: [u8]) -> Int {
  decreases a.size

  claim 0 <= result <= min(a.size, b.size) and a[..result] == b[..result]
  claim result == min(a.size, b.size) or a[result] != b[result]

  if a.is_empty() or b.is_empty() or a[0] != b[0] { 0 } else { 1 + common_size(a[1..], b[1..]) }
}
