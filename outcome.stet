// How a choice turned out, with what was chosen.

// In a shortfall, the allowed columns or rows ran out, and some error is still over the tolerance.
// If it's capped, an error is over the tolerance too, but the cap had no room for those left.
pub type Outcome<T: Owned> = met(T) | shortfall(T) | capped(T)
