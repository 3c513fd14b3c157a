// Adds up losses by their verdicts.
import json { Json }
import ./amounts { Amount, Money }
import ./causation { Verdict }

pub type Totals {
  pub readonly claimed: Money,
  pub readonly covered: Money,
  pub readonly excluded: Money,
  pub readonly disputed: Money,
}
  claim @covered + @excluded + @disputed == @claimed

pub Totals is Json

pub data TooLarge {}

pub TooLarge is Shown {
  fn text(self) -> Text {
    "the amounts add up to more than {Amount.units(Int.max_value())}"
  }
}

pub fn Totals.new() -> Totals { Totals { claimed: 0, covered: 0, excluded: 0, disputed: 0 } }

pub fn Totals.amount(self, verdict: Verdict) -> Money {
  match verdict {
    :covered => @covered
    :excluded => @excluded
    :disputed => @disputed
  }
}

pub fn Totals.add(edit self, verdict: Verdict, amount: Money) {
  claim fails == (old @claimed.units + amount.units > Int.max_value())
  claim if succeeds { @claimed == old @claimed + amount }
  claim if succeeds { @amount(verdict) == (old self).amount(verdict) + amount }
  claim every other: Verdict {
    if fails or other != verdict { @amount(other) == (old self).amount(other) }
  }

  @claimed = @claimed.checked_add(amount) else fail TooLarge {}
  match verdict {
    :covered => @covered += amount
    :excluded => @excluded += amount
    :disputed => @disputed += amount
  }
}
