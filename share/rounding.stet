// Rounds a fraction in whole numbers, so that the server, the page and the spreadsheets agree.

// `over / under`, with a half rounded up.
pub fn nearest_whole(over: Int, under: Int) -> Int {
  claim if over >= 0 and under > 0 { rounds_to(over, under, result) }

  (2 * over + under) / (2 * under)
}

// ## For the claims

pub spec fn rounds_to(over: Int, under: Int, whole: Int) -> Bool {
  -under < 2 * (whole * under - over) <= under
}
