// Labels a range with just enough of its first and last names, as a dictionary's guide words do.
// The names here are keys (see stock.stet), so comparing their bytes gives alphabetical order.
part proofs/labels

import ./ranges { Range }

// "BO" to "CA" stands for every name from BO onward, through all of those that begin with CA.
pub data Label {
  from: Text,
  to: Text,
  // The range stops at exactly `to`, since longer names that begin with it are on the next button.
  is_to_exact: Bool = false,
}

pub spec fn Label.ends_before(self, name: [u8]) -> Bool {
  @to.bytes.less(name) and (@is_to_exact or not @to.bytes.is_prefix_of(name))
}

// Whether a picker who wants this name would choose this label.
pub spec fn Label.covers(self, name: [u8]) -> Bool {
  not name.less(@from.bytes) and not @ends_before(name)
}

pub spec fn is_alphabetical(keys: [Text]) -> Bool {
  every j in 0..keys.size {
    every i in 0..j { keys[i] < keys[j] }
  }
}

// Returns the label for `part`, which is one of the ranges that `whole` is divided into.
pub fn Label.of(keys: [Text], whole: Range, part: Range) -> Label {
  require whole.start <= part.start, part.end <= whole.end <= keys.size

  claim result.from.bytes.is_prefix_of(keys[part.start].bytes)
  claim result.to.bytes.is_prefix_of(keys[part.end - 1].bytes)
  claim if result.is_to_exact { result.to == keys[part.end - 1] }
  claim if whole.start < part.start {
    boundary(keys[part.start - 1], keys[part.start]).is_prefix_of(result.from.bytes)
  }

  claim if part.end < whole.end and keys[part.end - 1] < keys[part.end] {
    result.ends_before(boundary(keys[part.end - 1], keys[part.end]))
  }

  first = keys[part.start]
  last = keys[part.end - 1]
  has_previous = whole.start < part.start
  has_next = part.end < whole.end

  // An end has to go one letter past what it shares with its neighbor. Where it has none, it goes
  // one past what all the names on the screen share.
  common = shared_size(keys[whole.start], keys[whole.end - 1])
  before = if has_previous { shared_size(keys[part.start - 1], first) } else { common }
  after = if has_next { shared_size(last, keys[part.end]) } else { common }

  // A short end is lengthened until it differs from the other or equals it, since "BOLT M to B"
  // would seem to run backward.
  inside = shared_size(first, last)
  label = Label {
    from: through_next_letter(first, max(before, min(after, inside))),
    to: through_next_letter(last, max(after, min(before, inside))),
    is_to_exact: has_next and after == last.size,
  }

  if has_next {
    proof ends_before_boundary(label, last, keys[part.end])
  }

  label
}

// Returns the whole words that all the names in the range begin with, and the space after them.
pub fn shared_words(keys: [Text], range: Range) -> Text {
  proved require is_alphabetical(keys)

  claim every item in range.start..range.end { result.bytes.is_prefix_of(keys[item].bytes) }

  first = keys[range.start]
  space = first.bytes[..shared_size(first, keys[range.end - 1])].find_last(' ') else return ""
  first[..space + 1]
}

// Returns how many bytes the two names begin with in common.
fn shared_size(a: Str, b: Str) -> Size {
  claim result <= min(a.size, b.size) and a.bytes[..result] == b.bytes[..result]
  claim result == min(a.size, b.size) or a[result] != b[result]

  var size = 0
  while size < min(a.size, b.size) and a[size] == b[size] { size += 1 }
  size
}

// Returns the first `shared` bytes and one more letter, if there is one. A space can't be seen at
// the end of a label, so it doesn't count as a letter.
fn through_next_letter(name: Str, shared: Size) -> Str {
  claim result.bytes.is_prefix_of(name.bytes) and result.size >= min(shared + 1, name.size)

  var size = min(shared + 1, name.size)
  while size < name.size and (name[size - 1] == ' ' or not name.is_boundary(size)) { size += 1 }
  name[..size]
}

// **No overlap.** No name, whether or not it's in stock, falls under the labels of two buttons.
pub proof fn labels_never_overlap(keys: [Text], whole: Range, a: Range, b: Range, name: Text) {
  require is_alphabetical(keys)
  require whole.start <= a.start, a.end <= b.start, b.end <= whole.end <= keys.size

  claim not Label.of(keys, whole, a).covers(name.bytes)
    or not Label.of(keys, whole, b).covers(name.bytes)

  left = Label.of(keys, whole, a)
  right = Label.of(keys, whole, b)
  after_left = boundary(keys[a.end - 1], keys[a.end])
  before_right = boundary(keys[b.start - 1], keys[b.start])
  prove not right.from.bytes.less(after_left) by {
    boundary_is_between(keys[a.end - 1], keys[a.end])
    boundary_is_between(keys[b.start - 1], keys[b.start])
    prefix_is_not_later(before_right, right.from.bytes)
  }

  ends_before_later_names(left, after_left, name.bytes)
}

// **The right button.** Each item on the screen falls under its own button's label, and no other.
pub proof fn labels_lead_to_their_items(keys: [Text], whole: Range, part: Range, item: Size) {
  require is_alphabetical(keys), whole.has(item)
  require whole.start <= part.start, part.end <= whole.end <= keys.size

  claim Label.of(keys, whole, part).covers(keys[item].bytes) == part.has(item)

  label = Label.of(keys, whole, part)
  if item < part.start {
    boundary_is_between(keys[part.start - 1], keys[part.start])
    prefix_is_not_later(boundary(keys[part.start - 1], keys[part.start]), label.from.bytes)
  } else if item >= part.end {
    boundary_is_between(keys[part.end - 1], keys[part.end])
    ends_before_later_names(label, boundary(keys[part.end - 1], keys[part.end]), keys[item].bytes)
  } else {
    prefix_is_not_later(label.from.bytes, keys[part.start].bytes)
    ends_before_later_names(label, keys[item].bytes, keys[part.end - 1].bytes)
  }
}

// The shortest start of `next` that comes after `previous`. One label ends before it, and the
// following label begins with it.
pub spec fn boundary(previous: Str, next: Str) -> [u8] {
  next.bytes[..min(shared_size(previous, next) + 1, next.size)]
}
