import random
import ./size_model

fn are_by_size(names: [Str]) -> Bool {
  every i in 1..names.size {
    Order.by_size.rank(names[i - 1]) < Order.by_size.rank(names[i])
  }
}

test "numbers go by their exact values" {
  expect are_by_size("1/16 0.1 1/4 1/4-20 3/8 0.5 1/2 1 1-1/2 1.75 2 3/7 10 12/24 A".words().list())
  expect are_by_size(["1", "1 1/2", "1,000", "1-1/4", "2"])
}

test "against another character, a number goes where a digit does" {
  expect are_by_size(["M", "M 9", "M-9", "M/", "M0", "M1/2", "M{"9".repeat(100)}", "M:", "MA"])
}

test "spellings of one value go by letter, whatever follows them" {
  expect are_by_size(["08 MM", "8", "8 IN", "8Z", "8.0", "8.0 CM", "8.0Z", "8.00"])
}

test "names are in the model's order" (seed: u64) {
  var rng = random.new(seed)
  names = size_model.similar_names(edit rng, 12)
  readings = names.map(name => (Order.by_size.rank(name), size_model.pieces_of(name)))
  for (rank, pieces) in readings {
    for (other_rank, others) in readings {
      expect (rank < other_rank) == size_model.is_before(pieces, others)
      expect other_rank.starts_with(rank) == (others.first_items(pieces.size) == pieces)
    }
  }
}
