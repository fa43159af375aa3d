import ./samples { attempt }

test "a failed lesson is shown until a round trip and ten years after its last news" {
  var ended_by_prime = 0, ended_by_limit = 0
  for seed in 0..40 {
    distance = 1 + seed % 2
    whole = attempt(seed, distance, 85, "repeat+warn", 400).lesson
    if whole.has_succeeded() { expect Excerpt(whole).years == whole.years }

    // A year too few makes it fail, with two primes found.
    limit = (whole.success_year() else 400) - 1
    lesson = attempt(seed, distance, 85, "repeat+warn", limit).lesson
    changed = lesson.changes_of_mind().last()?.0 else 0
    found = lesson.discoveries.last()?.year else 0
    stop = min(max(changed, found) + 2 * distance + 10, limit)
    expect Excerpt(lesson).years == lesson.years[..stop + 1]
    if stop == limit { ended_by_limit += 1 } else if found > changed { ended_by_prime += 1 }
  }

  expect ended_by_prime > 0 and ended_by_limit > 0
}

// In these, the pupil never hears anything.
expect Excerpt(attempt(1, 3, 100, "plod", 50).lesson).years.size == 17
expect Excerpt(attempt(1, 3, 100, "plod", 16).lesson).years.size == 17
expect Excerpt(attempt(1, 3, 100, "plod", 15).lesson).years.size == 16
expect Excerpt(attempt(1, Int.max_value(), 0, "plod", 50).lesson).years.size == 51
