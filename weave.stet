// Expands short patterns of neighbor swaps into long runs of distinct orderings, as in change
// ringing.

pub module
