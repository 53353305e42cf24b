test "an amount may have a decimal point or a decimal comma" {
  expect read(" 3.5 ") == some(3.5) and read("3,5") == some(3.5) and read("0,125") == some(0.125)
  expect read("-2") == some(-2) and read("−2") == some(-2)
}

test "an amount that is unclear, too fine or too large is refused" {
  expect read(each("", "high", "1,200", "1,200.5", "0.0001", "1000001", "<5")) is none
}

test "every amount reads back as it was written" (amount: Amount) {
  expect read(write(amount)) == some(amount)
}

test "a limit is written with all of its places" {
  expect write_steps(120, 0) == "120" and write_steps(120, 2) == "1.20"
  expect write_steps(-5, 2) == "-0.05" and write_steps(0, 1) == "0.0"
  expect write_grains(to_grains(3.456, 1), 1) == "3.46"
  expect write_grains(to_grains(-3.456, 1), 1) == "-3.46"
  expect write_percent(75) == "7.5%"
}

expect places_of(120) == 0 and places_of(-0.5) == 1 and places_of(0.25) == 2
expect places_of(1.001) == 3

test "the places that were written include zeros, and allow for an exponent" {
  expect ["4", "4.", "40", "1.50E+03"].all(text => written_places(text) == 0)
  expect ["4.0", "4,0", ".5", "−4.0\u{a0}", "1.50e1"].all(text => written_places(text) == 1)
  expect ["4.000", "4.00000", "-0,100", "1.0e-2"].all(text => written_places(text) == 3)
}
