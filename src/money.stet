// Amounts of money, and the three ways in which a claimed cent can end up.
import json { Json }

const max_cents = 100_000_000_000  // A billion, in whole units of the currency.

// An amount on one bill. A total over several bills is an Int.
pub type Cents = Int where 0 <= it <= max_cents
pub type PositiveCents = Int where 1 <= it <= max_cents

// Hundredths of a percent, so 1_000 is 10%.
pub type BasisPoints = Int where 0 <= it <= 10_000

// This rounds down, so that a fraction of a cent is never repaid.
pub fn share_of(amount: Cents, rate: BasisPoints) -> Cents {
  claim result * 10_000 <= amount * rate < (result + 1) * 10_000

  amount * rate / 10_000
}

pub data Split { qualifying: Int = 0, excluded: Int = 0, undocumented: Int = 0 }
  where qualifying >= 0 and excluded >= 0 and undocumented >= 0

pub Split is Json {
  qualifying as "qualifying_cents"
  excluded as "excluded_cents"
  undocumented as "undocumented_cents"
}

pub type Class = qualifying | excluded | undocumented

pub spec fn Split.cents_in(self, class: Class) -> Int {
  match class {
    :qualifying => @qualifying
    :excluded => @excluded
    :undocumented => @undocumented
  }
}

pub fn Split.total(self) -> Int { @qualifying + @excluded + @undocumented }

pub fn Split.plus(self, other: Split) -> Split {
  Split {
    qualifying: @qualifying + other.qualifying,
    excluded: @excluded + other.excluded,
    undocumented: @undocumented + other.undocumented,
  }
}
