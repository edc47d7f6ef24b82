// Lemmas about prefixes and alphabetical order, for the claims in labels.stet.
part of labels

proof fn boundary_is_between(previous: Str, next: Str) {
  require previous < next

  claim previous.bytes.less(boundary(previous, next))
    and not next.bytes.less(boundary(previous, next))
}

proof fn ends_before_boundary(label: Label, last: Str, next: Str) {
  require label.to.bytes.is_prefix_of(last.bytes),
    label.to.size >= min(shared_size(last, next) + 1, last.size)
  require label.is_to_exact == (shared_size(last, next) == last.size)

  claim if last < next { label.ends_before(boundary(last, next)) }
}

proof fn prefix_is_not_later(prefix: [u8], name: [u8]) {
  require prefix.is_prefix_of(name)

  claim not name.less(prefix)
}

proof fn ends_before_later_names(label: Label, name: [u8], later: [u8]) {
  claim if label.ends_before(name) and not later.less(name) { label.ends_before(later) }
}
