// How a claim reads in a patent's words.

pub fn preamble(builds_on: Int?) -> Text {
  base = builds_on else return "An invention comprising:"
  "The invention of claim {base}, further comprising:"
}
