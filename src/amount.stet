// Machines and licenses, which are always booked and counted together.
import json { Json }

// How many of one resource a request may name.
pub type Quantity = Int where 0 <= it <= 1_000_000

pub data Amount { machines: Int = 0, licenses: Int = 0 }
pub Amount is Json

pub fn Amount.plus(self, other: Amount) -> Amount {
  Amount { machines: @machines + other.machines, licenses: @licenses + other.licenses }
}

pub fn Amount.minus(self, other: Amount) -> Amount {
  Amount { machines: @machines - other.machines, licenses: @licenses - other.licenses }
}

pub fn Amount.fits_in(self, limit: Amount) -> Bool {
  @machines <= limit.machines and @licenses <= limit.licenses
}
