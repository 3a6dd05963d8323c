// When a cue is on screen.

// The latest time that has two digits for its hours, 99:59:59.999.
pub const latest_time = 359_999_999

// Milliseconds from the start of the film. All of a film's cues are in memory at once, so it's
// narrow.
pub type Time = i32 where 0 <= it <= latest_time

// A track's timings can be coded if it has no more cues than this, which would take a 25 GB file.
pub const max_cues = (1 << 30) - 1

// Real files have cues that end before they start, so that's allowed.
pub data Cue { start: Time, end: Time }
