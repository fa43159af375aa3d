// For claims: what a new teacher or pupil would do, if it were shut in a room with a tape of what
// was heard. Nothing here is given the sky, the other side, or any later year.
import ./opening { Opening }
import ./pupil { Character, Pupil }
import ./radio { Reception, Signal }
import ./teacher { Habit, Teacher }

// Each side at the end of a year, and what it sent in that year.
pub data TeacherTurn { teacher: Teacher, sent: Signal? }
pub data PupilTurn { pupil: Pupil, sent: Signal? }

pub spec fn teacher_after(habits: Set<Habit>, opening: Opening, tape: [Reception]) -> TeacherTurn? {
  latest = tape.last() else return new_teacher(habits, opening)
  teacher_turn((try teacher_after(habits, opening, tape[..tape.size - 1])).teacher, latest)
}

pub spec fn pupil_after(character: Character, tape: [Reception]) -> PupilTurn? {
  latest = tape.last() else return new_pupil(character)
  pupil_turn((try pupil_after(character, tape[..tape.size - 1])).pupil, latest)
}

// These results are optional because a proof takes a call that doesn't return to be none.
fn new_teacher(habits: Set<Habit>, opening: Opening) -> TeacherTurn? {
  TeacherTurn { teacher: Teacher(habits, opening), sent: none }
}

fn new_pupil(character: Character) -> PupilTurn? {
  PupilTurn { pupil: Pupil(character), sent: none }
}

fn teacher_turn(before: Teacher, heard: Reception) -> TeacherTurn? {
  var teacher = before
  sent = teacher.respond(heard)
  TeacherTurn { teacher, sent }
}

fn pupil_turn(before: Pupil, heard: Reception) -> PupilTurn? {
  var pupil = before
  sent = pupil.respond(heard)
  PupilTurn { pupil, sent }
}
