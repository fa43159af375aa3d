// The space between Earth and one planet: how long a signal takes, and which years have static.
import random

pub type Distance = Int where it >= 1, "must be at least 1 light-year"
pub type Percent = Int where 0 <= it <= 100, "must be from 0 to 100"

// Each side can send one signal a year. An example says "this is one of the numbers", and a
// correction lays a number out as a rectangle, to say "this one isn't".
pub type Signal = example(Int) | correction(Int)

pub fn Signal.number(self) -> Int {
  match self {
    :example(number) | :correction(number) => number
  }
}

// What a receiver picks up in one year.
pub type Reception = silence | static | clear(Signal)

pub type Direction = outbound | homeward

pub data Sky { distance: Distance, static: Percent, seed: u64 }

// Says whether static drowns whatever is sent in this year. It's a function of the sky and the year
// alone, so nothing that a teacher does can change anyone's luck.
pub fn Sky.drowns(self, direction: Direction, year_sent: Size) -> Bool {
  var rng = random.stream(@seed, year_sent * 2 + Int(direction))
  rng.below(100) < @static
}

// What reaches the far side when `sent` has finished its journey.
pub fn Sky.carry(self, direction: Direction, year_sent: Size, sent: Signal?) -> Reception {
  claim (result is :static) == @drowns(direction, year_sent)
  claim if result is :clear(signal) { sent == signal }
  claim if result is :silence { sent is none }

  if @drowns(direction, year_sent) { return :static }
  if sent is some(signal) { :clear(signal) } else { :silence }
}
