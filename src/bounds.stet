// How large a track may be, and so each of its parts. A few bytes can ask for any amount of memory,
// so a decoder tests every count against these before it acts on it. Lowering one would shut out
// archives that have already been written.

pub const max_track_size = 100_000_000

// A byte that looks like the start of a cue's mark takes two among the words.
pub const max_words_size = 2 * max_track_size

// No cue is spelled more briefly than "00:00.000 --> 00:00.000".
pub const least_cue_size = 23
pub const max_cues = max_track_size / least_cue_size

// Alignment finds at most one scene in each window of 24 cues.
pub const max_scenes = max_cues / 16

// A plan needs at most 9 * max_cues steps. Earlier releases could pass over the master's cues any
// number of times, so this is higher: their decoder needed over 1 GB for more.
pub const max_steps = 1 << 27
