// How fast a cloth is printed.
import ./layout { year_height }

const usual_ms_per_year = 1500
const max_ms = 120_000

// After the printing, the view rests on the hem, and then goes back to the head.
const finale_ms = 6000

// The roller travels `length` pixels from the top of year 0, in `printing_ms`.
pub type Pace { pub readonly length: Int, pub readonly printing_ms: Int }
  claim 0 < @printing_ms <= 2 * 60 * 1000

pub fn Pace.new(length: Int) -> Pace {
  require length > 0
  claim result.length == length

  // A cloth that can be printed in two minutes at a second and a half a year isn't hurried.
  claim if length <= 80 * year_height { result.printing_ms == length * 1500 / year_height }

  usual = usual_ms(length)
  Pace { length, printing_ms: if usual <= max_ms { usual } else { max_ms - finale_ms } }
}

// When it's all over. A cloth that only just keeps its pace gets a shorter finale.
pub fn Pace.end_ms(self) -> Int {
  claim @printing_ms <= result <= 2 * 60 * 1000

  min(@printing_ms + finale_ms, max_ms)
}

fn usual_ms(length: Int) -> Int { length * usual_ms_per_year / year_height }

// When the roller reaches this height.
pub fn Pace.ms_at(self, y: Int) -> Int { y * @printing_ms / @length }

// How long things take, as a share of what they do on a cloth that isn't hurried.
pub fn Pace.share(self) -> F64 { F64(@printing_ms) / F64(usual_ms(@length)) }
