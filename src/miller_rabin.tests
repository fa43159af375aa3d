import ./numbers

test "it agrees with the proved test on small numbers" {
  for number in -3..100_000 { expect seems_prime(number) == numbers.is_prime(number) }
}

test "it agrees with the proved test on large numbers" (start: u32, scale: u8) {
  first = Int(start) * scale
  for number in first..first + 20 { expect seems_prime(number) == numbers.is_prime(number) }
}

test "each impostor passes for its bases, and is still found out" {
  for index, (_, first_impostor) in bases {
    impostor = first_impostor else continue
    expect bases[..index + 1].all(((base, _)) => passes(impostor, base))
    expect not numbers.is_prime(impostor) and not seems_prime(impostor)
  }
}

// These are the largest prime that's an Int, and the square of the largest whose square is.
expect seems_prime(9_223_372_036_854_775_783)
expect not seems_prime(3_037_000_493 * 3_037_000_493)
