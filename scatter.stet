// Places spans at random along integer tracks, so that they avoid forbidden ground and each other.

pub module

import ./src/ground
import ./src/span

pub type Span = span.Span
pub type Position = span.Position
pub type Length = span.Length
pub type InvalidSpan = span.InvalidSpan
pub type Ground = ground.Ground
