// Expands short patterns of neighbor swaps into long runs of distinct orderings, as in change
// ringing.

pub module

import ./calls
import ./conditions
import ./notation
import ./pattern
import ./run
import ./until

pub type Pattern<Item: Key + Copy + Owned> = pattern.Pattern<Item>
pub type Variation = pattern.Variation
pub type PatternError = pattern.PatternError
pub type NotationError = notation.NotationError
pub type NotationReason = notation.Reason

pub type Until = until.Until
pub type Call = calls.Call
pub type ExpandError = pattern.ExpandError
pub type CallError = calls.CallError

pub type Run<Item: Key + Copy + Owned> = run.Run<Item>
pub type Repeat = run.Repeat
pub type Verdict = run.Verdict

pub type SearchResult<Item: Key + Copy + Owned> = pattern.SearchResult<Item>
pub type Solution<Item: Key + Copy + Owned> = pattern.Solution<Item>

pub type Conditions<Item: Key + Copy + Owned> = conditions.Conditions<Item>
pub type ConditionError = conditions.ConditionError
pub type ComposeResult<Item: Key + Copy + Owned> = pattern.ComposeResult<Item>
pub type Composition<Item: Key + Copy + Owned> = pattern.Composition<Item>
