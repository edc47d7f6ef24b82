test "by size, a shortened end has all of a number or none of it" {
  expect shorten("M12 BOLT 100 X 8", :numbers, 4).shown == "M…8"
  expect shorten("M12 BOLT 100 X 8", :numbers, 11).shown == "M12 B…X 8"
  expect shorten("1-1/2 INCH PIPE 1000■", :numbers, 3).shown == "1-1/2…1000■"
  whole = each("1000000", "1000000■", "1000 1000")
  expect shorten(whole, :numbers, 3).shown == whole
}
