// The running excess: how many more rejections some rows have had than their limits allow.
//
// A rejection raises it, and accepted rows use it up. A *stretch* is the rows from a rejection
// until the excess is used up. Bursts, schools' troubles and the start of a failure are all
// stretches.
import ./limits

// Ten rejections more than the limit allows are too many to be chance.
pub const clear = 10 * limits.one

// With this cap, an excess is soon used up after a recovery, however long the trouble was.
const cap = 2 * clear

// In millionths of a row. It stops at zero, so that good rows don't excuse later trouble.
pub type Amount = Int where 0 <= it <= cap

pub type Excess { pub readonly amount: Amount = 0 }

pub fn Excess.new() -> Excess { Excess {} }

// `change` is how far some more rows are over their limit, so it's negative for accepted ones.
pub fn Excess.add(edit self, change: Int) { @amount = (@amount + change).clamp(0, cap) }

pub fn Excess.is_used_up(self) -> Bool { @amount == 0 }

pub fn Excess.is_clear(self) -> Bool { @amount >= clear }
