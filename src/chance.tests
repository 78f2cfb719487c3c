test "the lady tasting tea has 1 chance in 70, or 17 if she may slip once" {
  perfect = Table { hits: 4, misses: 4, hits_with: 4, misses_with: 0 }
  one_slip = Table { hits: 4, misses: 4, hits_with: 3, misses_with: 1 }
  expect (perfect.ln_chance().exp() * 70.0).to_fixed(9) == "1.000000000"
  expect (one_slip.ln_chance().exp() * 70.0).to_fixed(9) == "17.000000000"
}

// Tries every set of samples that the test could have been present in. The hits are the low bits.
fn chance_by_counting(counts: Table) -> F64 {
  var possible = 0, as_extreme = 0
  for set in 0..1 << (counts.hits + counts.misses) {
    if u64(set).count_ones() != counts.hits_with + counts.misses_with { continue }
    possible += 1
    as_extreme += Int(u64(set % (1 << counts.hits)).count_ones() >= counts.hits_with)
  }

  F64(as_extreme) / F64(possible)
}

test "every small table agrees with counting the possibilities" {
  hits = each(0..=5)
  misses = each(0..=6)
  for hits_with in 0..=hits {
    for misses_with in 0..=misses {
      counts = Table { hits, misses, hits_with, misses_with }
      if counts.leans_to_hits() {
        counted = chance_by_counting(counts)
        expect (counts.ln_chance().exp() - counted).abs() < 1e-12
        Fraction { numerator, denominator } = counts.exact_chance()
        expect numerator.to_integer().divide_to_float(denominator.to_integer()) == counted
      }
    }
  }
}

test "a test that's always present, or as often in both, leans nowhere" {
  expect not Table { hits: 3, misses: 9, hits_with: 3, misses_with: 9 }.leans_to_hits()
  expect not Table { hits: 3, misses: 9, hits_with: 1, misses_with: 3 }.leans_to_hits()
}

test "chances too small for a float can still be compared" {
  clear = Table { hits: 5000, misses: 5000, hits_with: 5000, misses_with: 0 }
  less_clear = Table { ..clear, misses_with: 1 }
  expect -7000.0 < clear.ln_chance() < less_clear.ln_chance() < -6900.0
}

test "the logarithm is well within its margin of the exact chance" {
  samples = each(10, 100, 1000, 10_000)
  (hits, hits_with, misses_with) =
    each((1, 1, 1), (5, 3, 2), (samples / 2, samples / 3, samples / 5))
  chance = Chance(Table { hits, misses: samples - hits, hits_with, misses_with })
  Fraction { numerator, denominator } = chance.counts.exact_chance()
  exact = try numerator.to_integer().divide_to_float(denominator.to_integer())
  expect (chance.ln - exact.ln()).abs() < chance.margin() / 10.0
}

test "large tables that mirror each other have the same chance" {
  one = Chance(Table { hits: 2000, misses: 2000, hits_with: 1500, misses_with: 300 })
  other = Chance(Table { hits: 2000, misses: 2000, hits_with: 1700, misses_with: 500 })
  expect not one.exceeds(other) and not other.exceeds(one)
}

// Returns 1 if the first has the larger chance, 0 if they tie, and -1 otherwise.
fn order(one: Table, other: Table) -> Int {
  Int(Chance(one).exceeds(Chance(other))) - Int(Chance(other).exceeds(Chance(one)))
}

test "every two small tables are ordered as their exact chances are" {
  var tables = List<Table>()
  for cells in 0..5.pow(4) {
    (hits_with, misses_with) = (cells % 5, cells / 5 % 5)
    (hits, misses) = (hits_with + cells / 25 % 5, misses_with + cells / 125)
    tables.push(Table { hits, misses, hits_with, misses_with })
  }

  known = tables.filter(each => each.leans_to_hits()).map(each => (each, each.exact_chance()))
  for (one, own) in known {
    for (other, others) in known {
      expect order(one, other)
        == own.numerator.mul(others.denominator).compare(others.numerator.mul(own.denominator))
    }
  }
}

type Cell = Int where 0 <= it <= 1500

fn expect_fine(counts: Table) {
  expect counts.fine_chance().is_near(counts.exact_chance(), fine_bits - 28)
}

test "the fine chance is as near the exact one as its rounding allows" (cells: [Cell; 4]) {
  [a, b, c, d] = cells
  counts = Table { hits: a + b, misses: c + d, hits_with: a, misses_with: c }
  for each in [counts, Table { ..counts, hits_with: b, misses_with: d }] {
    if each.leans_to_hits() { expect_fine(each) }
  }
}

test "the fine chance holds where its terms run out, and where its bits are dropped" {
  hits_with = each(701, 750, 1000, 1499, 1500)
  expect_fine(Table { hits: 1500, misses: 1500, hits_with, misses_with: each(0, 1, 700) })
}

// The tests below would time out if they worked out the chance of one of these exactly.
fn of_a_million(hits_with: Int, misses_with: Int, hits: Int = 500_000) -> Table {
  Table { hits, misses: 1_000_000 - hits, hits_with, misses_with }
}

type Many = Int where 100_000 <= it <= 249_000
type Few = Int where 2 <= it <= 1000

test "huge tables whose chances nearly tie are put in order" (count: Many, ahead: Few) {
  // Luck explains the same lead more easily when the test is in nearer half of the samples.
  expect order(of_a_million(count + 1 + ahead, count + 1), of_a_million(count + ahead, count)) == 1
}

test "huge tables tie with their mirror images" (count: Many, ahead: Few, uneven: Few) {
  hits = 500_000 - uneven
  counts = of_a_million(count + ahead, count, hits)
  hits_without = hits - counts.hits_with
  expect order(counts, of_a_million(counts.misses - count, hits_without, counts.misses)) == 0
  expect order(counts, of_a_million(counts.hits_with, hits_without, 2 * count + ahead)) == 0
}

test "huge tables with an even chance tie with each other" (one: Many, other: Many) {
  coin = Table { hits: 1, misses: 1, hits_with: 1, misses_with: 0 }
  expect order(of_a_million(one + 1, one), coin) == 0
  expect order(of_a_million(one + 1, one), of_a_million(other + 1, other)) == 0
  expect order(of_a_million(one + 1, 499_999 - one, hits: 2 * one + 1), coin) == 0
}
