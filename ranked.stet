// Picks the effective value of a setting that several sources command at different priorities.

pub module

must only panic explicitly

import ./core/board
import ./core/commands
import ./core/decision
import ./core/hold
import ./core/refusal
import ./core/target

pub type Board<V: Ordered + Copy + Owned> = board.Board<V>
pub type Report<V: Ordered + Copy + Owned> = board.Report<V>
pub type Source = commands.Source
pub type Demand<V: Ordered + Copy + Owned> = commands.Demand<V>
pub type Command<V: Ordered + Copy + Owned> = commands.Command<V>
pub type Hold<V: Ordered + Copy + Owned> = hold.Hold<V>
pub type Target<V: Ordered + Copy + Owned> = target.Target<V>
pub type Decision<V: Ordered + Copy + Owned> = decision.Decision<V>
pub type Standing<V: Ordered + Copy + Owned> = decision.Standing<V>
pub type Status = decision.Status
pub type Refusal = refusal.Refusal
