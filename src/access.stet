// Works out the least-access limit from the chances of the phone's comings and goings, without
// inventing any pupil. So no seed can move it.
import ./percentages { Percent }
import ./pupil { streakiness }

// The range of access is cut into this many slices, and each is judged by its middle. More access
// never makes few evenings likelier, so a share of the pupils is out by at most half a point.
const slices = 100

// The fewest phone evenings that take in a quarter of all the pupils who could be invented.
pub fn quarter_limit(days: Int, least_access: Percent, most_access: Percent) -> Int {
  days.partition_point(limit => share_within(limit, days, least_access, most_access) < 0.25)
}

fn share_within(limit: Int, days: Int, least_access: Percent, most_access: Percent) -> F64 {
  width = F64(most_access - least_access) / F64(slices)
  var total = 0.0
  for slice in 0..slices {
    percent = F64(least_access) + width * (F64(slice) + 0.5)
    total += chance_within(limit, days, percent / 100.0)
  }

  total / F64(slices)
}

// The chance that a pupil with this share of access has the phone on at most `limit` evenings.
//
// That's the chance of reaching `days - limit` evenings without the phone before `limit + 1` with
// it. A spell without it begins at each departure in the first `limit` evenings with it, and maybe
// on the first day. The pupil gets there unless all of those spells end too soon, which takes as
// many returns in the first `days - limit - 1` evenings without it.
fn chance_within(limit: Int, days: Int, access: F64) -> F64 {
  require 0 <= limit < days

  departures = Binomial(limit, (1.0 - streakiness) * (1.0 - access))
  returns = Binomial(days - limit - 1, (1.0 - streakiness) * access)
  var chance = 0.0
  for count in departures.lowest..departures.lowest + departures.totals.size {
    starting_with_phone = access * returns.fewer_than(count)
    starting_without = (1.0 - access) * returns.fewer_than(count + 1)
    chance += departures.exactly(count) * (starting_with_phone + starting_without)
  }

  chance
}

// The number of successes in some independent tries. `totals` has the chance of at most each count,
// from `lowest` up. Counts too far from the mean to matter are left out, to keep a long term quick.
type Binomial { lowest: Int, totals: List<F64> }

fn Binomial.new(tries: Int, chance: F64) -> Binomial {
  require 0.0 <= chance < 1.0

  mean = F64(tries) * chance
  reach = 5.0 + 5.0 * (mean * (1.0 - chance)).sqrt()
  lowest = (mean - reach).to_int_clamped(0, tries)
  highest = (mean + reach).to_int_clamped(0, tries)
  odds = chance / (1.0 - chance)
  var totals = List<F64>(), total = 0.0, weight = 1.0
  for count in lowest..=highest {
    total += weight
    totals.push(total)
    weight *= odds * F64(tries - count) / F64(count + 1)
  }

  Binomial { lowest, totals: totals.map(so_far => so_far / total) }
}

fn Binomial.fewer_than(self, count: Int) -> F64 {
  if count <= @lowest { 0.0 } else { @totals[min(count - @lowest, @totals.size) - 1] }
}

fn Binomial.exactly(self, count: Int) -> F64 { @fewer_than(count + 1) - @fewer_than(count) }
