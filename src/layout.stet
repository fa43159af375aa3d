// The cloth's measurements, in pixels. x is 0 on its center line, with Earth to the left, and y is
// 0 at the top of year 0.
//
//   | selvedge | our pattern | indigo sky | the pupil's pattern | selvedge |  captions

pub const year_height = 72
pub const sky_edge = 240
pub const pattern_edge = sky_edge + 216
pub const cloth_edge = pattern_edge + 26

pub fn middle_of(year: Int) -> Int { year * year_height + year_height / 2 }
