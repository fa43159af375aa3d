// How fast a cloth is printed.
import ./layout { year_height }

const usual_ms_per_year = 1500
const max_ms = 120_000

// The roller travels `length` pixels from the top of year 0, in `printing_ms`.
pub type Pace { pub readonly length: Int, pub readonly printing_ms: Int }

pub fn Pace.new(length: Int) -> Pace {
  require length > 0
  claim result.length == length and 0 < result.printing_ms <= 2 * 60 * 1000

  // A cloth that can be printed in two minutes at a second and a half a year isn't hurried.
  claim if length <= 80 * year_height { result.printing_ms == length * 1500 / year_height }

  Pace { length, printing_ms: min(usual_ms(length), max_ms) }
}

fn usual_ms(length: Int) -> Int { length * usual_ms_per_year / year_height }

// When the roller reaches this height.
pub fn Pace.ms_at(self, y: Int) -> Int { y * @printing_ms / @length }

// How long things take, as a share of what they do on a cloth that isn't hurried.
pub fn Pace.share(self) -> F64 { F64(@printing_ms) / F64(usual_ms(@length)) }
