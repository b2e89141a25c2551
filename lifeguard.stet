// Moves lifeguards along a chain of towers for relief and breaks, and rearranges cover when one of
// them enters the water. The caller keeps the clock and the radio.

import ./src/state

pub type Tower = state.Tower
pub type Policy = state.Policy
