// Says how easily luck could explain a link between a test and an outcome.

// Of `hits + misses` samples, a test was present in `hits_with` of the hits, and in `misses_with`
// of the misses.
pub data Table { hits: Int, misses: Int, hits_with: Int, misses_with: Int }
  where 0 <= hits_with <= hits and 0 <= misses_with <= misses

// Whether the test was present in a larger share of the hits than of the misses.
pub fn Table.leans_to_hits(self) -> Bool {
  claim if result { @hits_with > 0 and @misses_with < @misses }

  @hits_with * @misses > @misses_with * @hits
}

fn ln_choose(n: Int, k: Int) -> F64 {
  F64(n + 1).ln_gamma() - F64(k + 1).ln_gamma() - F64(n - k + 1).ln_gamma()
}

// Fisher's exact test, one-sided: the chance that an unrelated test which was present this often
// would be in at least this many hits. It's a logarithm, as clear cases are too small for a float.
pub fn Table.ln_chance(self) -> F64 {
  require @leans_to_hits()

  present = @hits_with + @misses_with
  ln_of_this_table = ln_choose(@hits, @hits_with)
    + ln_choose(@misses, @misses_with)
    - ln_choose(@hits + @misses, present)

  // Adds the more extreme tables, each relative to this one. Their terms only shrink.
  var term = 1.0, sum = 1.0
  for k in @hits_with..min(@hits, present) {
    term *= F64(@hits - k) * F64(present - k) / (F64(k + 1) * F64(@misses - present + k + 1))
    sum += term
    if term < sum * F64.epsilon() { break }
  }

  ln_of_this_table + sum.ln()
}
