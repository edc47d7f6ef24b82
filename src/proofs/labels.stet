// Lemmas about prefixes and alphabetical order, for the claims in labels.stet.
part of labels

proof fn boundary_is_between(keys: [Text], order: Order, item: Int) {
  require are_in_order(keys, order), 0 < item < keys.size

  claim order.ranked(keys[item - 1].bytes).less(boundary_at(keys, order, item))
    and not order.ranked(keys[item].bytes).less(boundary_at(keys, order, item))
}

proof fn ends_before_boundary(label: Label, last: [u8], next: [u8]) {
  require label.order.ranked(label.to.bytes).is_prefix_of(last)

  claim if last.less(next)
      and label.order.ranked(label.to.bytes).size >= min(boundary(last, next).size, last.size)
      and label.is_to_exact == last.is_prefix_of(next) {
    label.ends_before(boundary(last, next))
  }
}

proof fn prefix_is_not_later(prefix: [u8], name: [u8]) {
  require prefix.is_prefix_of(name)

  claim not name.less(prefix)
}

proof fn ends_before_later_names(label: Label, name: [u8], later: [u8]) {
  claim if label.ends_before(name) and not later.less(name) { label.ends_before(later) }
}
