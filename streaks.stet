// Counts how many periods in a row a goal was met.

pub module

import ./rules as settings

pub type Rules = settings.Rules
pub type PeriodKind = settings.PeriodKind
pub type Positive = settings.Positive
pub type NonNegative = settings.NonNegative
