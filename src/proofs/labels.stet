// Lemmas about prefixes and alphabetical order, for the claims in labels.stet.
part of labels

proof fn boundary_is_between(keys: [Text], order: Order, item: Int) {
  require are_in_order(keys, order), 0 < item < keys.size

  claim order.ranked(keys[item - 1].bytes).less(boundary_at(keys, order, item))
    and not order.ranked(keys[item].bytes).less(boundary_at(keys, order, item))
}

proof fn ends_before_boundary(label: Label, last: [u8], next: [u8]) {
  require label.order.ranked(label.to.bytes).is_prefix_of(last),
    label.order.ranked(label.to.bytes).size >= min(common_size(last, next) + 1, last.size)
  require label.is_to_exact == (common_size(last, next) == last.size)

  claim if last.less(next) { label.ends_before(boundary(last, next)) }
}

proof fn prefix_is_not_later(prefix: [u8], name: [u8]) {
  require prefix.is_prefix_of(name)

  claim not name.less(prefix)
}

proof fn ends_before_later_names(label: Label, name: [u8], later: [u8]) {
  claim if label.ends_before(name) and not later.less(name) { label.ends_before(later) }
}

proof fn prefix_of_all_between(prefix: [u8], first: [u8], middle: [u8], last: [u8]) {
  require prefix.is_prefix_of(first), prefix.is_prefix_of(last)
  require not middle.less(first), not last.less(middle)

  claim prefix.is_prefix_of(middle)
}

proof fn words_begin_names_between(order: Order, size: Int, first: [u8], name: [u8], last: [u8]) {
  require first.size <= Size.max_items(),
    name.size <= Size.max_items(),
    last.size <= Size.max_items()
  require 0 < size <= common_size(first, last), first[size - 1] == ' '
  require not order.ranked(name).less(order.ranked(first))
  require not order.ranked(last).less(order.ranked(name))

  claim first[..size].is_prefix_of(name)

  orders.edge_after_space(order, first, size)
  orders.ranks_join(order, first, size)
  orders.ranks_join(order, last, size)

  // The words' rank begins the first rank and the last, and so every rank between them.
  words = order.ranked(first[..size])
  prefix_of_all_between(words, order.ranked(first), order.ranked(name), order.ranked(last))
  orders.ranks_tell_names_apart(order, first[..size], name)
}
