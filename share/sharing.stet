// How a day's cleaning is shared. Nothing here knows of runs, or of the order that they came in.
import ./money { Cost, Money }

// What a day's cleaning really cost, and the sum of its brands' stand-alone costs.
pub data Pool { cleaning: Money, combined: Money } where cleaning >= 0 and combined >= 0

// What the cleaning cost beyond all of the stand-alone costs together. The factory pays that.
pub fn Pool.excess(self) -> Money {
  if @cleaning > @combined { @cleaning - @combined } else { 0 }
}

// What a brand pays. It's rounded down, so that no tie has to be broken over an odd cent.
pub fn Pool.charge(self, stand_alone: Cost) -> Money {
  // No brand pays more than its stand-alone cost, or is paid to run.
  claim 0 <= result <= stand_alone

  // If sharing saved anything, a brand pays its proportion of the cleaning, less under a cent.
  spec exact = stand_alone.units * @cleaning.units
  claim if @cleaning < @combined {
    result.units * @combined.units <= exact < (result.units + 1) * @combined.units
  } else {
    result == stand_alone
  }

  if @cleaning >= @combined { return stand_alone }
  Money.units(Int(i128(stand_alone.units) * @cleaning.units / @combined.units))
}

// Who pays for a day's cleaning. The factory's own part is `excess` and `rounding`.
pub data Split { pool: Pool, charged: Money, excess: Money, rounding: Money }

pub fn Split.factorys_own(self) -> Money { @excess + @rounding }

pub fn split(cleaning: Money, stand_alone_costs: [Cost]) -> Split {
  require cleaning >= 0

  claim result.pool.cleaning == cleaning
  claim result.pool.combined.units == stand_alone_costs.sum(cost => cost.units)
  claim result.charged.units == stand_alone_costs.sum(cost => result.pool.charge(cost).units)

  // Every cent is accounted for, and the factory never makes a profit on cleaning.
  claim result.charged + result.excess + result.rounding == cleaning
  claim result.charged <= cleaning

  // The factory pays just the excess, and at most a cent for each brand.
  claim result.excess.units == max(0, cleaning.units - result.pool.combined.units)
  claim 0 <= result.rounding.units <= stand_alone_costs.size

  pool = Pool { cleaning, combined: Money.units(stand_alone_costs.sum(cost => cost.units)) }
  charged = pool.total_charge(stand_alone_costs)
  Split { pool, charged, excess: pool.excess(), rounding: cleaning - pool.excess() - charged }
}

fn Pool.total_charge(self, costs: [Cost]) -> Money {
  claim result.units == costs.sum(cost => @charge(cost).units)
  claim @is_fair_total(result.units, costs.sum(cost => cost.units), costs.size)

  var total: Money = 0
  for next in costs { total += @charge(next) }

  total
}

// What `charge` claims, added up over `count` brands. The amounts are in cents.
spec fn Pool.is_fair_total(self, charged: Int, stand_alone: Int, count: Int) -> Bool {
  if @cleaning >= @combined { return charged == stand_alone }
  charged * @combined.units <= stand_alone * @cleaning.units <= (charged + count) * @combined.units
}
