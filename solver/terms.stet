// What a fit is asked for, with the items numbered from 0.

pub const max_cost = 1_000_000_000

pub type Cost = Int where 1 <= it <= max_cost

// What leaving an item out would cost, and whether that's forbidden.
pub data Stake { cost: Cost = 1, is_essential: Bool = false }
