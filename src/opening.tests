expect Opening.parse("2,3,5").primes == [2, 3, 5]
expect Opening.parse("983,991,997").primes == [983, 991, 997]
expect Opening.parse(" 2, 101 ,997").primes == [2, 101, 997]
expect Opening.parse("3,5,7") == Opening.usual()

test "an opening has exactly three numbers" {
  text = each("", "2", "2,3", "2,3,5,7", "2,3,5,", "2,,5", "2 3 5")
  expect Opening.parse(text) fails :not_three
}

expect Opening.parse("2,three,5") fails :unreadable("three")
expect Opening.parse("2,3,5.0") fails :unreadable("5.0")

expect Opening.parse("5,7,9") fails :not_prime(9)
expect Opening.parse("1,2,3") fails :not_prime(1)
expect Opening.parse("-3,5,7") fails :not_prime(-3)

expect Opening.parse("2,3,1000") fails :too_large(1000)
expect Opening.parse("991,997,1009") fails :too_large(1009)
expect Opening.parse("2,3,9223372036854775783") fails :too_large(9223372036854775783)
expect Opening.parse("2,3,99999999999999999999") fails :unreadable("99999999999999999999")

test "an opening's primes are different" {
  expect Opening.parse(each("3,3,5", "3,5,3", "2,3,3", "3,3,3")) fails :repeated(3)
}

test "an opening's primes rise" {
  expect Opening.parse(each("7,5,3", "5,3,7", "3,7,5")) fails :not_rising
}
