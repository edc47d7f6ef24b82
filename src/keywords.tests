test "a name has a keyword for each other name, unless it's the start of that one" {
  others: List<Text> = ["Awl", "Bolt M4", "Bolt M4 zinc", "Bolt M4 zinc 20", "Bolt M40"]
  expect places("Bolt M4 zinc", others) == [0, 2, 1]
}

test "a capital makes a keyword only against a name that differs in nothing else" {
  expect places("Hex Bolt brass", ["Hex bolt steel"]) == [2]
  expect places("Resistor 10 MΩ wound", ["Resistor 10 mΩ wound"]) == [2]
}
