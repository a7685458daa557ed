// Measures the exact union of boxes in several dimensions.

pub module

import ./region

pub type Span = region.Span
pub type Region = region.Region
pub type InvalidBounds = region.InvalidBounds
pub type Overflow = region.Overflow
