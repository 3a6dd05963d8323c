// When a cue is on screen.

// The latest time that has two digits for its hours, 99:59:59.999.
pub const latest_time = 359_999_999

// Milliseconds from the start of the film. All of a film's cues are in memory at once, so it's
// narrow.
pub type Time = i32 where 0 <= it <= latest_time

// Real files have cues that end before they start, so that's allowed.
pub data Cue { start: Time, end: Time }
