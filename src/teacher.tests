import ./numbers { is_prime }
import ./samples { Draw }

// What the teacher sends while it hears these answers. 0 stands for silence.
fn Teacher.transcript(edit self, answers: [Int]) -> Text {
  var words = List<Text>()
  for answer in answers {
    words.push(match @respond(if answer == 0 { :silence } else { :clear(:example(answer)) }) {
      none => "-"
      some(:example(number)) => "{number}"
      some(:correction(number)) => "not-{number}"
    })
  }

  words.join(" ")
}

// What a teacher sends after the usual opening.
fn broadcast(habits: [Habit], answers: [Int]) -> Text {
  var teacher = Teacher(Set.of(habits), Opening.usual())
  expect teacher.transcript([0; 3]) == "3 5 7"
  teacher.transcript(answers)
}

// What a teacher sends from year 0.
fn opening_with(primes: [Int], habits: [Habit], answers: [Int]) -> Text {
  var teacher = Teacher(Set.of(habits), Opening(primes))
  teacher.transcript(answers)
}

test "each habit by itself" {
  expect broadcast([:repeat], [0; 8]) == "3 5 7 11 5 7 11 13"
  expect broadcast([:plod], [9, 15, 0, 0]) == "11 13 17 19"
  expect broadcast([:leap], [0; 8]) == "- 19 23 29 - 43 47 53"
  expect broadcast([:warn], [0; 4]) == "not-9 not-25 not-49 not-121"
  expect broadcast([:correct], [0, 9, 11, 25, 27]) == "- not-9 - not-25 not-27"
  expect broadcast([:triage], [9, 15, 25, 27, 35]) == "not-9 not-15 not-25 - not-35"
}

test "habits combine" {
  expect broadcast([:plod, :correct], [0, 9, 13, 15, 0]) == "11 not-9 13 not-15 17"
  expect broadcast([:plod, :warn], [0; 6]) == "not-9 11 13 17 not-25 19"
  expect broadcast([:leap, :repeat], [0; 12]) == "3 5 7 11 - 23 29 31 23 29 31 37"
}

expect broadcast([:triage, :correct], [25, 9]) == "not-25 not-9"

test "habits carry on from the opening's third prime, but warn still begins at 9" {
  expect opening_with([2, 3, 5], [:repeat], [0; 11]) == "2 3 5 2 3 5 7 3 5 7 11"
  expect opening_with([2, 3, 5], [:leap], [0; 7]) == "2 3 5 - 17 19 23"
  expect opening_with([983, 991, 997], [:plod], [0; 5]) == "983 991 997 1009 1013"
  expect opening_with([11, 13, 17], [:warn], [0; 5]) == "11 13 17 not-9 not-25"
}

test "a teacher rests where the opening passes over a prime, and again when it repeats it" {
  expect opening_with([2, 5, 7], [:plod], [0; 5]) == "2 - 5 7 11"
  expect opening_with([3, 5, 997], [:plod], [0; 5]) == "3 5 - 997 1009"
  expect opening_with([3, 7, 13], [:repeat], [0; 20])
    == "3 - 7 - 13 3 - 7 - 13 17 7 - 13 17 19 13 17 19 23"
}

test "no correction interrupts the opening" {
  habit = each(Habit.correct, Habit.triage)
  expect opening_with([3, 7, 13], [habit], [0, 0, 0, 0, 25, 15]) == "3 - 7 - 13 not-15"
}

test "no mix of habits passes over a prime in an unbroken run" (answers: List<u8?>, draw: Draw) {
  opening = each(Opening.usual(), draw.opening())
  for mix in 0..1 << Habit.all.size {
    habits = Habit.all.filter(habit => ((mix >> Int(habit)) & 1) == 1)
    var teacher = Teacher(Set.of(habits), opening), previous: Int? = none
    for answer in answers + List<u8?>.filled(30, none) {
      match teacher.respond(if answer is some(n) { :clear(:example(n)) } else { :silence }) {
        none => previous = none
        some(:correction(_)) => {}
        some(:example(number)) => {
          for skipped in (previous else number) + 1..number { expect not is_prime(skipped) }
          previous = number
        }
      }
    }
  }
}
