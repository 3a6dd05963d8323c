// Guesses which track would be the best master. Aligning every pair of tracks would take too long.
// So each is ranked by how many of its rhythms the others have, which favors the template that they
// were made from.

import sorted/numbers as sorting
import ./cue { Cue }
import ./timeline { Timeline }

// Only the middle of a long track is looked at: an eighth of it, and at least this many cues.
const least_excerpt = 256

// No real film comes near this.
const max_score = 1 << 60

// Returns up to `count` tracks, the likeliest first. It leaves out those that are far behind, and
// those with just the rhythms of an earlier one.
pub fn likely_masters(tracks: [read Timeline], count: Size) -> List<Size> {
  claim never panics
  claim result.size <= count and every i in result { i < tracks.size }
  claim tracks.is_empty() or count == 0 or result.size > 0

  rhythms = tracks.map(track => rhythms_of(excerpt(track.cues)))
  var scores = count_shared(rhythms)
  for i, track in tracks {
    invariant scores.size == tracks.size and every score in scores { 0 <= score <= max_score }

    scaled = scores[i].saturating_mul(track.cues.size) / max(excerpt(track.cues).size, 1)
    scores[i] = min(scaled, max_score)
  }

  ranked =
    List.filled_by(tracks.size, i => Size(i)).sorted_by(i => (-scores[i], -tracks[i].cues.size))
  var likely = List<Size>()
  for k, i in ranked.first_items(count) {
    invariant likely.size <= k
      and (k == 0 or likely.size > 0)
      and every other in likely { other < tracks.size }

    is_far_behind = 4 * scores[i] < 3 * scores[ranked[0]]
    is_repeat = likely.any(other => {
      tracks[other].cues.size == tracks[i].cues.size and rhythms[other] == rhythms[i]
    })

    if not is_far_behind and not is_repeat { likely.push(i) }
  }

  likely
}

fn excerpt(cues: [Cue]) -> [Cue] {
  size = min(max(cues.size / 8, least_excerpt), cues.size)
  cues[(cues.size - size) / 2..][..size]
}

// Returns for each track how many times another has one of its rhythms.
fn count_shared(rhythms: [List<u32>]) -> List<Int> {
  claim never panics
  claim result.size == rhythms.size and every score in result { 0 <= score <= max_score }

  var owned = List<u64>()
  for track, own in rhythms {
    invariant every owner in owned { u32.wrap(owner) < rhythms.size }

    owned.append(own.map(rhythm => (u64(rhythm) << 32) | u64(track)))
  }

  sorting.sort_u64s(edit owned)
  owned.dedup()

  var scores = List.filled(rhythms.size, 0), from = 0
  prove every owner in owned { u32.wrap(owner) < rhythms.size }
  for to in 1..owned.size + 1 {
    invariant 0 <= from < to
      and scores.size == rhythms.size
      and every score in scores { 0 <= score <= max_score }

    if to < owned.size and owned[to] >> 32 == owned[from] >> 32 { continue }
    for owner in owned[from..to] {
      invariant scores.size == rhythms.size and every score in scores { 0 <= score <= max_score }

      edit score = scores[u32.wrap(owner)]
      score = min(score + (to - from - 1), max_score)
    }

    from = to
  }

  scores
}

// A fine rhythm is shared by tracks that copy each other exactly, which saves the most. A coarse
// one is also shared by those that are merely close.
simd fn rhythms_of(cues: [Cue]) -> List<u32> {
  claim never panics

  var rhythms = List<u32>()
  rhythms.reserve(2 * cues.size)
  for first in 0..cues.size - 1 {
    if rhythm(cues[first..first + 2], 2048) is some(found) { rhythms.push(found) }
  }

  for first in 0..cues.size - 2 {
    if rhythm(cues[first..first + 3], 64) is some(found) { rhythms.push(found) }
  }

  rhythms
}

// Hashes how a run of cues divides the time that it spans. No offset or change of speed alters
// that.
inline fn rhythm(run: [Cue], parts: u16) -> u32? {
  require not run.is_empty()

  origin = run[0].start
  length = run[run.size - 1].end - origin
  if length <= 0 { return none }
  per_milli = (u64(parts) << 32) / u64(length)
  var hash = u64(parts)
  for cue in run {
    for edge in [cue.start, cue.end] {
      hash = hash *% 4099 +% ((u64.wrap(edge - origin) *% per_milli +% (1 << 31)) >> 32)
    }
  }

  u32((hash *% 0x9e37_79b9_7f4a_7c15) >> 32)
}
