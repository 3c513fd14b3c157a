// Adds up what's paid on claims, and where the rest of their covered amount goes.
import ./amounts { Money }
import ./settlement { Settlement }
import ./totals { TooLarge }

// The amounts that a report gives.
pub type Figure = covered | deductible | over_limit | paid | at_stake

pub type Payout {
  pub readonly claimed: Money = 0,  // whatever its verdict
  pub readonly covered: Money = 0,
  pub readonly deductible: Money = 0,
  pub readonly over_limit: Money = 0,
  pub readonly paid: Money = 0,
  pub readonly at_stake: Money = 0,  // how much more might be paid, once all doubts are settled
}
  claim @paid.units + @deductible.units + @over_limit.units == @covered.units
  claim @covered <= @claimed and @paid.units + @at_stake.units <= @claimed.units

pub fn Payout.new() -> Payout { Payout {} }

pub fn Payout.of(claimed: Money, settlement: Settlement, paid_at_best: Money) -> Payout {
  proved require settlement.paid.units + settlement.deductible.units + settlement.over_limit.units
    == settlement.covered.units
  proved require settlement.covered <= claimed and paid_at_best <= claimed

  Settlement { covered, deductible, over_limit, paid, .. } = settlement
  Payout { claimed, covered, deductible, over_limit, paid, at_stake: max(paid_at_best - paid, 0) }
}

pub fn Payout.amount(self, figure: Figure) -> Money {
  match figure {
    :covered => @covered
    :deductible => @deductible
    :over_limit => @over_limit
    :paid => @paid
    :at_stake => @at_stake
  }
}

pub fn Payout.plus(self, other: Payout) -> Payout {
  claim fails == (@claimed.units + other.claimed.units > Int.max_value())
  claim if succeeds {
    result.claimed == @claimed + other.claimed and every figure: Figure {
      result.amount(figure).units == @amount(figure).units + other.amount(figure).units
    }
  }

  claimed = @claimed.checked_add(other.claimed) else fail TooLarge {}
  Payout {
    claimed,
    covered: @covered + other.covered,
    deductible: @deductible + other.deductible,
    over_limit: @over_limit + other.over_limit,
    paid: @paid + other.paid,
    at_stake: @at_stake + other.at_stake,
  }
}
