// The times that alignment works with.

import ./cue { latest_time }

// A cue's start and end. A master's have been scaled to the track's speed.
pub data Span { start: Edge, end: Edge }
pub type Edge = Int where 0 <= it <= 2 * latest_time
