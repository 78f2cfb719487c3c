// Says how easily luck could explain a link between a test and an outcome.
import big { Nat }

// Of `hits + misses` samples, a test was present in `hits_with` of the hits, and in `misses_with`
// of the misses.
pub data Table { hits: Int, misses: Int, hits_with: Int, misses_with: Int }
  where 0 <= hits_with <= hits and 0 <= misses_with <= misses

// Whether the test was present in a larger share of the hits than of the misses.
pub fn Table.leans_to_hits(self) -> Bool {
  claim if result { @hits_with > 0 and @misses_with < @misses }

  @hits_with * @misses > @misses_with * @hits
}

fn ln_choose(n: Int, k: Int) -> F64 {
  F64(n + 1).ln_gamma() - F64(k + 1).ln_gamma() - F64(n - k + 1).ln_gamma()
}

// Fisher's exact test, one-sided: the chance that an unrelated test which was present this often
// would be in at least this many hits. It's a logarithm, as clear cases are too small for a float.
fn Table.ln_chance(self) -> F64 {
  require @leans_to_hits()

  present = @hits_with + @misses_with
  ln_of_this_table = ln_choose(@hits, @hits_with)
    + ln_choose(@misses, @misses_with)
    - ln_choose(@hits + @misses, present)

  // Adds the more extreme tables, each relative to this one. Their terms only shrink.
  var term = 1.0, sum = 1.0
  for k in @hits_with..min(@hits, present) {
    term *= F64(@hits - k) * F64(present - k) / (F64(k + 1) * F64(@misses - present + k + 1))
    sum += term
    if term < sum * F64.epsilon() { break }
  }

  ln_of_this_table + sum.ln()
}

data Fraction { numerator: Nat, denominator: Nat }

fn Fraction.times(self, n: Int) -> Fraction {
  Fraction { ..self, numerator: @numerator.mul(nat(n)) }
}

// Returns the two numerators over a common denominator.
fn Fraction.beside(self, other: Fraction) -> (Nat, Nat) {
  (@numerator.mul(other.denominator), other.numerator.mul(@denominator))
}

fn Fraction.exceeds(self, other: Fraction) -> Bool {
  (own, others) = @beside(other)
  own.compare(others) > 0
}

// Whether they differ by at most one part in 2^bits.
fn Fraction.is_near(self, other: Fraction, bits: Size) -> Bool {
  (own, others) = @beside(other)
  own.to_integer().sub(others.to_integer()).magnitude.shl(bits).compare(own) <= 0
}

fn nat(n: Int) -> Nat { Nat.from_u64(u64(n)) }

fn scaled(n: Nat, times: Int, over: Int) -> Nat {
  (n.mul(nat(times)).div_rem(nat(over)) else panic("the divisor is positive")).quotient
}

fn choose(n: Int, k: Int) -> Nat {
  var ways = nat(1)
  for taken in 0..min(k, n - k) { ways = scaled(ways, n - taken, taken + 1) }
  ways
}

// A fine chance starts from a term of 2^fine_bits. Each of its n steps rounds off less than 1,
// which the later terms inherit, so it's out by a few times n^2 parts in that many. For any n below
// 2^56, that leaves more than `sure_bits` right.
const fine_bits = 256
const sure_bits = 128

// The same chance to far more places than a float has. It adds up the tables' terms relative to
// this one's, and stops where they round to nothing, which for a million samples is often after
// thousands.
fn Table.fine_chance(self) -> Fraction {
  require @leans_to_hits()

  present = @hits_with + @misses_with
  own_term = nat(1).shl(fine_bits)
  var term = own_term, as_extreme = own_term
  for k in @hits_with..min(@hits, present) {
    term = scaled(term, (@hits - k) * (present - k), (k + 1) * (@misses - present + k + 1))
    if term.is_zero() { break }
    as_extreme = as_extreme.add(term)
  }

  // The less extreme tables' terms grow before they shrink, so their low bits are dropped.
  var all = as_extreme, dropped: Size = 0
  term = own_term
  for k in reverse max(present - @misses, 0)..@hits_with {
    term = scaled(term, (k + 1) * (@misses - present + k + 1), (@hits - k) * (present - k))
    if term.is_zero() { break }
    all = all.add(term)
    if term.bit_length() > 2 * fine_bits {
      term = term.shr(fine_bits)
      all = all.shr(fine_bits)
      dropped += fine_bits
    }
  }

  Fraction { numerator: as_extreme, denominator: all.shl(dropped) }
}

// The same chance with no rounding, which is far slower. It counts the ways to pick the hits, or
// the samples that the test is in if there are fewer of those ways.
fn Table.exact_chance(self) -> Fraction {
  require @leans_to_hits()

  present = @hits_with + @misses_with
  absent = @hits + @misses - present
  if min(present, absent) < min(@hits, @misses) {
    return Table {
      hits: present,
      misses: absent,
      hits_with: @hits_with,
      misses_with: @hits - @hits_with,
    }.exact_chance()
  }

  var term = choose(present, @hits_with).mul(choose(absent, @hits - @hits_with)), sum = term
  for k in @hits_with..min(@hits, present) {
    term = scaled(term, (@hits - k) * (present - k), (k + 1) * (@misses - present + k + 1))
    sum = sum.add(term)
  }

  Fraction { numerator: sum, denominator: choose(@hits + @misses, @hits) }
}

// Returns the two counts of samples that speak for the link, and the two that speak against it,
// each with the smaller first. The chance doesn't depend on their order.
fn Table.diagonals(self) -> ((Int, Int), (Int, Int)) {
  (hits_without, misses_without) = (@hits - @hits_with, @misses - @misses_with)
  (in_order(@hits_with, misses_without), in_order(hits_without, @misses_with))
}

fn in_order(a: Int, b: Int) -> (Int, Int) { (min(a, b), max(a, b)) }

// Whether the less extreme tables are the mirror images of the rest, so that the chance is 1 in 2.
fn Table.is_even_chance(self) -> Bool {
  (in_favor, against) = @diagonals()
  in_favor == (against.0 + 1, against.1 + 1)
}

fn Table.ties_by_symmetry(self, other: Table) -> Bool {
  @diagonals() == other.diagonals() or (@is_even_chance() and other.is_even_chance())
}

// A table's chance. Chances are often exactly equal, or exactly on a limit, and rounding mustn't
// settle those. So the logarithm only decides a comparison that isn't close. The exact chance can
// take a minute for a million samples, so it's kept for what symmetry and the fine chance leave
// open.
pub type Chance { pub readonly counts: Table, ln: F64 }

pub fn Chance.new(counts: Table) -> Chance {
  require counts.leans_to_hits()

  Chance { counts, ln: counts.ln_chance() }
}

// This is well above the logarithm's rounding error, which grows with the number of samples.
fn Chance.margin(self) -> F64 { 1e-12 * F64(@counts.hits + @counts.misses) }

// Whether this chance is more than `times` as large as the other.
pub fn Chance.exceeds(self, other: Chance, times: Int = 1) -> Bool {
  require times >= 1

  if @counts == other.counts { return false }
  excess = @ln - other.ln - F64(times).ln()
  if excess.abs() > @margin() + other.margin() { return excess > 0.0 }

  if @counts.ties_by_symmetry(other.counts) { return false }
  (fine, limit) = (@counts.fine_chance(), other.counts.fine_chance().times(times))
  if not fine.is_near(limit, sure_bits) { return fine.exceeds(limit) }

  @counts.exact_chance().exceeds(other.counts.exact_chance().times(times))
}

pub fn Chance.is_below_one_in(self, n: Int) -> Bool {
  require n >= 2

  excess = @ln + F64(n).ln()
  if excess.abs() > @margin() { return excess < 0.0 }

  // That's the chance of a test that's in just the one hit among n samples.
  Chance(Table { hits: 1, misses: n - 1, hits_with: 1, misses_with: 0 }).exceeds(self)
}

// Returns the table that luck would explain more easily.
pub fn weaker(one: Table, other: Table) -> Table {
  require one.leans_to_hits()
  claim result.leans_to_hits() == other.leans_to_hits()

  if not other.leans_to_hits() or Chance(other).exceeds(Chance(one)) { other } else { one }
}
