// Expands short patterns of neighbor swaps into long runs of distinct orderings, as in change
// ringing.

pub module

import ./notation
import ./pattern
import ./run

pub type Pattern<Item: Key + Copy + Owned> = pattern.Pattern<Item>
pub type PatternError = pattern.PatternError
pub type NotationError = notation.NotationError
pub type NotationReason = notation.Reason

pub type Until = pattern.Until
pub type ExpandError = pattern.ExpandError

pub type Run<Item: Key + Copy + Owned> = run.Run<Item>
pub type Repeat = run.Repeat
pub type Verdict = run.Verdict
