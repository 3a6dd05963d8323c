// How large a film and a track may be, and so each of their parts. A few bytes can ask for any
// amount of memory, so a decoder tests every count against these before it acts on it. Lowering one
// would shut out archives that have already been written.

pub const max_tracks = 10_000
pub const max_track_size = 100_000_000

// A byte that looks like the start of a cue's mark takes two among the words.
pub const max_words_size = 2 * max_track_size

// No cue is spelled more briefly than "00:00.000 --> 00:00.000".
pub const least_cue_size = 23
pub const max_cues = max_track_size / least_cue_size

// Alignment finds at most one scene in each window of 24 cues.
pub const max_scenes = max_cues / 16

// A plan needs at most 9 * max_cues steps. Earlier releases could pass over the master's cues any
// number of times, so this is higher: their decoder needed over 1 GB for more.
pub const max_steps = 1 << 27

// Coding adds at most a byte to the words. The timings take less than that even if each of a cue's
// five numbers takes 45 bits, and each step 10.
pub const max_section_size = max_words_size + 1

// File systems allow 255 characters in a name, and UTF-8 takes at most four bytes for each.
pub const max_name_size = 1024
