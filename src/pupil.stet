// An alien pupil, who listens to Earth, and answers with what it thinks comes later.
import random
import ./mind { Mind, Taste }
import ./radio { Reception, Signal }
import ./theory { Rule, Theory }

// A pupil listens for this many years, from the first thing that it hears, before it answers.
const shy_years = 3

// Who a pupil is before any lesson.
pub data Character { name: Text, taste: Taste }

const first_syllables: List<Text> = [
  "Oo", "Zi", "Ka", "Mbe", "Ye", "Tho", "Vu", "Ixi", "Pa", "Nee", "Qua", "Sho", "Dru", "E",
]

const last_syllables: List<Text> = [
  "lu", "bek", "ra", "mon", "ssi", "wa", "dok", "nth", "po", "lix", "zhu",
]

pub fn Character.drawn(edit rng: random.Rng) -> Character {
  first = first_syllables[rng.below(first_syllables.size)]
  last = last_syllables[rng.below(last_syllables.size)]
  var prejudices = Map<Rule, u8>()
  for rule in Rule.all {
    // Everybody starts with counting and the odd numbers, and tastes differ after that.
    if rule is not :counting | :odd { prejudices[rule] = u8(rng.below(6)) }
  }

  taste = Taste { prejudices, exception_cost: u8(rng.between(4, 7)) }
  Character { name: "{first}{last}", taste }
}

pub type Pupil {
  mind: Mind,
  pub readonly theory: Theory? = none,  // none until it has heard something
  years_listening: Int = 0,
  run_end: Int? = none,  // the latest example, unless static or silence has come since
  highest: Int = 0,      // the highest example or guess so far
  boldness: Int = 0,     // how many numbers it will skip before its next guess
}

pub fn Pupil.new(character: Character) -> Pupil { Pupil { mind: Mind(character.taste) } }

// Lives through one year: takes in what arrives, and returns what it sends back.
pub fn Pupil.respond(edit self, reception: Reception) -> Signal? {
  @listen(reception)
  if @mind.facts.is_empty() { return none }

  belief = @mind.belief()
  if @theory?.rule != belief.rule { @boldness = 0 }
  @theory = belief
  @years_listening += 1
  if @years_listening < shy_years { return none }
  :example(@guess(belief))
}

fn Pupil.listen(edit self, reception: Reception) {
  match reception {
    // Anything could have been missed, so the next example says nothing about those before it.
    :silence | :static => @run_end = none
    :clear(:correction(number)) => @mind.learn(number, false)
    :clear(:example(number)) => {
      // In an unbroken run, the numbers that Earth passes over aren't among its numbers.
      if @run_end is some(previous) {
        for skipped in previous + 1..number { @mind.learn(skipped, false) }
      }

      @mind.learn(number, true)
      @run_end = number
      @highest = max(@highest, number)
    }
  }
}

// The longer a rule survives, the further ahead the pupil dares to guess. That's how it comes to
// overtake the teacher, and to find primes that Earth has never sent.
fn Pupil.guess(edit self, belief: Theory) -> Int {
  var number = @highest + @boldness + 1
  while not belief.includes(number) { number += 1 }
  @highest = number
  @boldness += 1
  number
}
