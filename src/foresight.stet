// For claims: nobody acts on a message before it arrives. Each proof compares two lessons that
// differ on one side only.
import ./lesson { teach }
import ./opening { Opening }
import ./pupil { Character }
import ./radio { Sky }
import ./teacher { Habit }

// Two teachers meet the very same pupil. It can't tell them apart, in what it says or believes,
// until light has had time to bring it a signal in which they differ.
pub proof fn pupil_cannot_foresee(
  habits: Set<Habit>,
  other_habits: Set<Habit>,
  opening: Opening,
  character: Character,
  sky: Sky,
  max_years: Int,
  now: Size,
) {
  spec a = teach(habits, opening, character, sky, max_years).years
  spec b = teach(other_habits, opening, character, sky, max_years).years

  require now < a.size, now < b.size
  require every then in 0..=now - sky.distance { a[then].earth_sent == b[then].earth_sent }

  claim a[now].pupil_sent == b[now].pupil_sent and identical(a[now].theory, b[now].theory)

  // So far, the pupil has heard the same in both lessons.
  prove a[..now + 1].map(each => each.pupil_heard) == b[..now + 1].map(each => each.pupil_heard)
}

// Likewise, a teacher can't tell two pupils apart until an answer in which they differ has had time
// to arrive.
pub proof fn teacher_cannot_foresee(
  habits: Set<Habit>,
  opening: Opening,
  character: Character,
  other_character: Character,
  sky: Sky,
  max_years: Int,
  now: Size,
) {
  spec a = teach(habits, opening, character, sky, max_years).years
  spec b = teach(habits, opening, other_character, sky, max_years).years

  require now < a.size, now < b.size
  require every then in 0..=now - sky.distance { a[then].pupil_sent == b[then].pupil_sent }

  claim a[now].earth_sent == b[now].earth_sent

  // So far, Earth has heard the same in both lessons.
  prove a[..now + 1].map(each => each.earth_heard) == b[..now + 1].map(each => each.earth_heard)
}
