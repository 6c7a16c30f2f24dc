// What the results say about each pair's teamwork, with or without the player's theory subtracted.
import ./equipment { Pair, pairs }
import ./evidence { Reading, Square, colors, mean, square }
import ./fit { causes_to_subtract, evened_out, is_masked }
import ./game { Trial }
import ./theory { Theory }

// `expected` is what both would give if their effects just added up. A pair is untested if one of
// its four kinds of tank is missing, and masked if the subtracted effects could stand in for it.
pub type Bonus = known(size: F64, expected: F64) | untested | masked | masked_and_untested

// The tanks of one kind. There's no average if there are none, or if the pair is masked.
pub data Kind { tanks: Int, average: F64? }

// The kinds of tank have neither treatment, just the first, just the second, and both.
pub data PairFinding { key pair: Pair, kinds: List<Kind>, bonus: Bonus }

pub fn PairFinding.size(self) -> F64? {
  if @bonus is :known(size, _) { size } else { none }
}

pub fn pair_findings(trials: [Trial], subtracted: Theory?) -> List<PairFinding> {
  named = subtracted.map(theory => causes_to_subtract(theory, trials)) else []
  pairs.map(pair => {
    if is_masked(pair, named, trials) { return masked_finding(pair, trials) }
    finding_from(pair, evened_out(pair, named, trials))
  })
}

fn finding_from(pair: Pair, readings: [Reading]) -> PairFinding {
  split = square(readings, pair)
  PairFinding {
    pair,
    kinds: kinds_in(split, tanks => mean(tanks)),
    bonus: if split.bonus() is some(size) and split.expected() is some(expected) {
      :known(size, expected)
    } else {
      :untested
    },
  }
}

// Nobody can say how much to take off a masked pair's tanks, so they're only counted.
fn masked_finding(pair: Pair, trials: [Trial]) -> PairFinding {
  kinds = kinds_in(square(colors(trials), pair), _ => none)
  is_tested = kinds.all(kind => kind.tanks > 0)
  PairFinding { pair, kinds, bonus: if is_tested { :masked } else { :masked_and_untested } }
}

fn kinds_in(split: Square, average_of: fn([Reading]) -> F64?) -> List<Kind> {
  [split.neither[..], split.first[..], split.second[..], split.both[..]].map(readings => Kind {
    tanks: readings.size,
    average: average_of(readings),
  })
}

// The pair that has the largest bonus, of those whose bonus is known.
pub fn leading_pair(findings: [PairFinding]) -> Pair? {
  known = findings.filter_map(finding => (finding.pair, try finding.size()))
  (leader, _) = try known.max_by(((_, size)) => size)
  leader
}
