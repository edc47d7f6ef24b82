// Lemmas about pieces and their ranks, for the claims in orders.stet.
part of orders

pub proof fn next_edge(order: Order, name: [u8], at: Int) {
  require name.size <= Size.max_items(), order.is_edge(name, at), 0 <= at < name.size
  decreases name.size

  claim order.is_edge(name, at + order.piece_size(name[at..]))

  size = order.piece_size(name)
  if at > 0 { next_edge(order, name[size..], at - size) }
}

pub proof fn edge_after_space(order: Order, name: [u8], at: Int) {
  require name.size <= Size.max_items(), 0 < at <= name.size, name[at - 1] == ' '
  decreases name.size

  claim order.is_edge(name, at)

  size = order.piece_size(name)
  if at > size { edge_after_space(order, name[size..], at - size) }
}

proof fn no_edge_between_digits(name: [u8], at: Int) {
  require name.size <= Size.max_items(), 0 < at < name.size, Order.by_size.is_edge(name, at)
  decreases name.size

  claim not (name[at - 1].is_digit() and name[at].is_digit())

  size = Order.by_size.piece_size(name)
  if at > size { no_edge_between_digits(name[size..], at - size) }
}

spec fn is_piece(piece: [u8]) -> Bool {
  0 < piece.size <= Size.max_items()
    and if piece[0].is_digit() { not piece.has(' ') } else { piece.size == 1 }
}

proof fn same_first_piece(a: [u8], after_a: [u8], b: [u8], after_b: [u8]) {
  require is_piece(a), is_piece(b), (piece_rank(a) + after_a).is_prefix_of(piece_rank(b) + after_b)

  claim a == b and after_a.is_prefix_of(after_b)

  prove piece_rank(a)[0] == piece_rank(b)[0]
}
