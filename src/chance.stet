// Says how easily luck could explain a link between a test and an outcome.
import big { Nat }

// Of `hits + misses` samples, a test was present in `hits_with` of the hits, and in `misses_with`
// of the misses.
pub data Table { hits: Int, misses: Int, hits_with: Int, misses_with: Int }
  where 0 <= hits_with <= hits and 0 <= misses_with <= misses

// Whether the test was present in a larger share of the hits than of the misses.
pub fn Table.leans_to_hits(self) -> Bool {
  claim if result { @hits_with > 0 and @misses_with < @misses }

  @hits_with * @misses > @misses_with * @hits
}

fn ln_choose(n: Int, k: Int) -> F64 {
  F64(n + 1).ln_gamma() - F64(k + 1).ln_gamma() - F64(n - k + 1).ln_gamma()
}

// Fisher's exact test, one-sided: the chance that an unrelated test which was present this often
// would be in at least this many hits. It's a logarithm, as clear cases are too small for a float.
fn Table.ln_chance(self) -> F64 {
  require @leans_to_hits()

  present = @hits_with + @misses_with
  ln_of_this_table = ln_choose(@hits, @hits_with)
    + ln_choose(@misses, @misses_with)
    - ln_choose(@hits + @misses, present)

  // Adds the more extreme tables, each relative to this one. Their terms only shrink.
  var term = 1.0, sum = 1.0
  for k in @hits_with..min(@hits, present) {
    term *= F64(@hits - k) * F64(present - k) / (F64(k + 1) * F64(@misses - present + k + 1))
    sum += term
    if term < sum * F64.epsilon() { break }
  }

  ln_of_this_table + sum.ln()
}

data Fraction { numerator: Nat, denominator: Nat }

fn nat(n: Int) -> Nat { Nat.from_u64(u64(n)) }

fn scaled(n: Nat, times: Int, over: Int) -> Nat {
  (n.mul(nat(times)).div_rem(nat(over)) else panic("the divisor is positive")).quotient
}

fn choose(n: Int, k: Int) -> Nat {
  var ways = nat(1)
  for taken in 0..min(k, n - k) { ways = scaled(ways, n - taken, taken + 1) }
  ways
}

// The same chance with no rounding, which is far slower. It counts the ways to pick the hits, or
// the samples that the test is in if there are fewer of those ways.
fn Table.exact_chance(self) -> Fraction {
  require @leans_to_hits()

  present = @hits_with + @misses_with
  absent = @hits + @misses - present
  if min(present, absent) < min(@hits, @misses) {
    return Table {
      hits: present,
      misses: absent,
      hits_with: @hits_with,
      misses_with: @hits - @hits_with,
    }.exact_chance()
  }

  var term = choose(present, @hits_with).mul(choose(absent, @hits - @hits_with)), sum = term
  for k in @hits_with..min(@hits, present) {
    term = scaled(term, (@hits - k) * (present - k), (k + 1) * (@misses - present + k + 1))
    sum = sum.add(term)
  }

  Fraction { numerator: sum, denominator: choose(@hits + @misses, @hits) }
}

// A table's chance. Chances are often exactly equal, or exactly on a limit, and rounding mustn't
// settle those. So the logarithm only decides a comparison that isn't close.
pub type Chance { pub readonly counts: Table, ln: F64 }

pub fn Chance.new(counts: Table) -> Chance {
  require counts.leans_to_hits()

  Chance { counts, ln: counts.ln_chance() }
}

// This is well above the logarithm's rounding error, which grows with the number of samples.
fn Chance.margin(self) -> F64 { 1e-12 * F64(@counts.hits + @counts.misses) }

// Whether this chance is more than `times` as large as the other.
pub fn Chance.exceeds(self, other: Chance, times: Int = 1) -> Bool {
  require times >= 1

  if @counts == other.counts { return false }
  excess = @ln - other.ln - F64(times).ln()
  if excess.abs() > @margin() + other.margin() { return excess > 0.0 }

  (own, others) = (@counts.exact_chance(), other.counts.exact_chance())
  limit = others.numerator.mul(nat(times))
  own.numerator.mul(others.denominator).compare(limit.mul(own.denominator)) > 0
}

pub fn Chance.is_below_one_in(self, n: Int) -> Bool {
  require n >= 1

  excess = @ln + F64(n).ln()
  if excess.abs() > @margin() { return excess < 0.0 }

  exact = @counts.exact_chance()
  exact.numerator.mul(nat(n)).compare(exact.denominator) < 0
}

// Returns the table that luck would explain more easily.
pub fn weaker(one: Table, other: Table) -> Table {
  require one.leans_to_hits()
  claim result.leans_to_hits() == other.leans_to_hits()

  if not other.leans_to_hits() or Chance(other).exceeds(Chance(one)) { other } else { one }
}
