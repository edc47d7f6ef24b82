import random
import ./size_model

fn leading(text: Str) -> Str { text[..leading_size(text)] }

test "a number is the longest of its forms" {
  number = each("40", "008", "4.5", "3/8", "2/4", "63/64", "03/08", "1-1/2", "10-15/16")
  expect leading(number + each("", " mm", "x2", ".", "/", "-", "-20", ",000", " 1/2")) == number
}

test "anything else is an ordinary character" {
  expect leading("12" + each("/24", "/8", ".x", "..5", "-1/3", "-0/2", "-2/2", "-/2", "-1/"))
    == "12"
  expect leading("0/8") == "0" and leading("8/8") == "8" and leading("1/20") == "1"
  expect leading("1.2.3") == "1.2" and leading("1.5/8") == "1.5" and leading("1/2.5") == "1/2"
  expect leading(each("", ".5", "-5", "M8", "½", "٣")) == ""
}

test "a number can have any length" {
  zeros = "0".repeat(40)
  expect leading("{zeros}1/2") == "{zeros}1/2" and leading("1{zeros}/2") == "1{zeros}"
  expect value_key("1.{zeros}1") > value_key("1.{zeros}")
  for size in 1..40 {
    expect value_key("9".repeat(size)) < value_key("1" + "0".repeat(size))
  }
}

test "spellings of one value have one key" {
  expect value_key(each("0.50", "00.5", "1/2", "32/64", "0-1/2")) == value_key("0.5")
  expect value_key("10-1/64") == value_key("10.015625")
}

test "numbers are read and compared as the model does" (seed: u64) {
  var rng = random.new(seed), found = List<(List<u8>, size_model.Value)>()
  for name in size_model.similar_names(edit rng, 8) {
    for start in 0..name.size {
      if not name[start].is_digit() { continue }
      number = leading(name[start..])
      expect number == size_model.pieces_of(name[start..])[0]
      found.push_unique(
        (value_key(number), size_model.value_of(number) else panic("it's a number"))
      )
    }
  }

  for (key, value) in found {
    for (other_key, other) in found { expect (key < other_key) == value.is_below(other) }
  }
}
