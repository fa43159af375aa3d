// An alien pupil, who listens to Earth, and answers with what it thinks comes later.
import random
import ./mind { Mind, Taste }
import ./radio { Reception, Signal }
import ./theory { Rule, Theory }

// A pupil listens for this many years, from the first thing that it hears, before it answers.
const shy_years = 3

// Who a pupil is before any lesson.
pub data Character { name: Text, taste: Taste }

const first_syllables: List<Text> = [
  "Oo", "Zi", "Ka", "Mbe", "Ye", "Tho", "Vu", "Ixi", "Pa", "Nee", "Qua", "Sho", "Dru", "E",
]

const last_syllables: List<Text> = [
  "lu", "bek", "ra", "mon", "ssi", "wa", "dok", "nth", "po", "lix", "zhu",
]

pub fn Character.drawn(edit rng: random.Rng) -> Character {
  first = first_syllables[rng.below(first_syllables.size)]
  last = last_syllables[rng.below(last_syllables.size)]
  var prejudices = Map<Rule, u8>()
  for rule in Rule.all {
    // Everybody starts with counting and the odd numbers, and tastes differ after that.
    if rule is not :counting | :odd { prejudices[rule] = u8(rng.below(6)) }
  }

  taste = Taste { prejudices, exception_cost: u8(rng.between(4, 7)) }
  Character { name: "{first}{last}", taste }
}

pub type Pupil {
  pub readonly mind: Mind,
  pub readonly theory: Theory? = none,  // none until it has heard something
  years_listening: Int = 0,
  pub readonly run_end: Int? = none,  // the latest example, unless static or silence has come since
  highest: Int = 0,                   // the highest example or guess so far
  boldness: Int = 0,                  // how many numbers it will skip before its next guess
}

pub fn Pupil.new(character: Character) -> Pupil {
  claim result.mind.facts.is_empty() and result.theory is none and result.run_end is none
  claim identical(result.mind.taste, character.taste)

  Pupil { mind: Mind(character.taste) }
}

// Whether this reception says that the number is one of Earth's, or none if it doesn't say.
pub spec fn verdict(run_end: Int?, reception: Reception, number: Int) -> Bool? {
  if reception is :clear(:example(said)) and number == said { return true }
  if reception is :clear(:correction(said)) and number == said { return false }
  if reception is :clear(:example(said))
      and run_end is some(previous)
      and previous < number < said {
    return false
  }

  none
}

// The pupil has learned all that the reception says and nothing else, and has forgotten nothing.
spec fn has_taken_in(before: Pupil, reception: Reception, after: Pupil) -> Bool {
  identical(after.mind.taste, before.mind.taste)
    and after.run_end == match reception {
      :silence | :static => none
      :clear(:correction(_)) => before.run_end
      :clear(:example(number)) => some(number)
    }
    and every number: Int {
      after.mind.facts.get(number)
        == (verdict(before.run_end, reception, number) else before.mind.facts.get(number))
    }
}

// Lives through one year: takes in what arrives, and returns what it sends back.
pub fn Pupil.respond(edit self, reception: Reception) -> Signal? {
  claim has_taken_in(old self, reception, self)
  claim if @mind.facts.is_empty() {
    (old @mind.facts).is_empty() and result is none and identical(@theory, old @theory)
  } else {
    @theory is some(theory) and identical(theory, @mind.belief())
  }

  claim if result is some(answer) {
    answer is :example(number) and @theory is some(theory) and theory.includes(number)
  }

  @listen(reception)
  if @mind.facts.is_empty() { return none }

  belief = @mind.belief()
  if @theory?.rule != belief.rule { @boldness = 0 }
  @theory = belief
  @years_listening += 1
  if @years_listening < shy_years { return none }
  :example(@guess(belief))
}

fn Pupil.listen(edit self, reception: Reception) {
  claim has_taken_in(old self, reception, self)

  match reception {
    // Anything could have been missed, so the next example says nothing about those before it.
    :silence | :static => @run_end = none
    :clear(:correction(number)) => @mind.learn(number, false)
    :clear(:example(number)) => {
      // In an unbroken run, the numbers that Earth passes over aren't among its numbers.
      if @run_end is some(previous) {
        for skipped in previous + 1..number {
          invariant every other: Int {
            @mind.facts.get(other)
              == if previous < other < skipped { some(false) } else { (old @mind.facts).get(other) }
          }

          @mind.learn(skipped, false)
        }
      }

      @mind.learn(number, true)
      @run_end = number
      @highest = max(@highest, number)
    }
  }
}

// The longer a rule survives, the further ahead the pupil dares to guess. That's how it comes to
// overtake the teacher, and to find primes that Earth has never sent.
fn Pupil.guess(edit self, belief: Theory) -> Int {
  var number = @highest + @boldness + 1
  while not belief.includes(number) { number += 1 }
  @highest = number
  @boldness += 1
  number
}
