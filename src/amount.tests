import json

test "an amount reads back from its text" (amount: Amount) {
  expect Amount.read("{amount}") == amount
}

test "other text is refused" {
  expect Amount.read(each("", "-1", "2-", "4-2", "1.5", "1-2-3", "4294967296", "two")) is none
}

expect json.decode<List<Amount>>(`[1, "2-4"]`) == [one, Amount { least: 2, most: 4 }]
expect Amount { least: 2, most: 5 }.average().compare(Fraction(7, 2)) == 0
