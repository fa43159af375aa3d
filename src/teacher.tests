import ./numbers { is_prime }

// What the teacher sends after its opening, while it hears these answers. 0 stands for silence.
fn broadcast(habits: [Habit], answers: [Int]) -> Text {
  var teacher = Teacher(Set.of(habits)), words = List<Text>()
  for prime in [3, 5, 7] { expect teacher.respond(:silence) == :example(prime) }
  for answer in answers {
    words.push(
      match teacher.respond(if answer == 0 { :silence } else { :clear(:example(answer)) }) {
        none => "-"
        some(:example(number)) => "{number}"
        some(:correction(number)) => "not-{number}"
      }
    )
  }

  words.join(" ")
}

test "each habit by itself" {
  expect broadcast([:repeat], [0; 8]) == "3 5 7 11 5 7 11 13"
  expect broadcast([:plod], [9, 15, 0, 0]) == "11 13 17 19"
  expect broadcast([:leap], [0; 8]) == "- 19 23 29 - 43 47 53"
  expect broadcast([:warn], [0; 4]) == "not-9 not-25 not-49 not-121"
  expect broadcast([:correct], [0, 9, 11, 25, 27]) == "- not-9 - not-25 not-27"
  expect broadcast([:triage], [9, 15, 25, 27, 35]) == "not-9 not-15 not-25 - not-35"
}

test "habits combine" {
  expect broadcast([:plod, :correct], [0, 9, 13, 15, 0]) == "11 not-9 13 not-15 17"
  expect broadcast([:plod, :warn], [0; 6]) == "not-9 11 13 17 not-25 19"
  expect broadcast([:leap, :repeat], [0; 12]) == "3 5 7 11 - 23 29 31 23 29 31 37"
}

expect broadcast([:triage, :correct], [25, 9]) == "not-25 not-9"

test "no mix of habits passes over a prime in an unbroken run" (answers: List<u8?>) {
  for mix in 0..1 << Habit.all.size {
    habits = Habit.all.filter(habit => ((mix >> Int(habit)) & 1) == 1)
    var teacher = Teacher(Set.of(habits)), previous: Int? = none
    for answer in answers + List<u8?>.filled(30, none) {
      match teacher.respond(if answer is some(n) { :clear(:example(n)) } else { :silence }) {
        none => previous = none
        some(:correction(_)) => {}
        some(:example(number)) => {
          for skipped in (previous else number) + 1..number { expect not is_prime(skipped) }
          previous = number
        }
      }
    }
  }
}
