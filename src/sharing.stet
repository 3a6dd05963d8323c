// Selects a film's master track, and decides which of the others lean on it.

import parallel
import ./alignment
import ./archive { Storage }
import ./bounds { max_cues }
import ./cue { Cue }
import ./edges { Edges }
import ./grid
import ./independent
import ./leaning
import ./master { Master }
import ./rhythms
import ./timeline { Timeline }

pub data Coded { storage: Storage, bytes: List<u8> }

// How many of the likeliest masters are compared, and on how many tracks.
const finalist_count = 3
const trial_size = 8

pub fn encode(tracks: [read Timeline]) -> List<Coded> {
  require every track in tracks { track.cues.size <= max_cues }
  claim never panics
  claim result.size == tracks.size

  // Each track's bytes decode to its timeline, given the master's cues if it leans on them.
  claim every m in 0..tracks.size, i in 0..tracks.size {
    if result[m].storage is :master { result[i].decodes_to(tracks[i], tracks[m].cues) }
  }

  // Sharing never makes a track larger, and one that doesn't lean needs nothing from the master.
  claim every i in 0..tracks.size {
    if encode_alone(tracks[i]) returns alone { is_no_worse(result[i], alone) }
  }

  // There's one master, and each other track leans on it just when that's smaller.
  claim tracks.is_empty() or result.count(coded => coded.storage is :master) == 1
  claim every m in 0..tracks.size, i in 0..tracks.size {
    if result[m].storage is :master and i != m and Master.of(tracks[m].cues) returns master {
      if encode_leaning(tracks[i], master) returns leaned
          and encode_alone(tracks[i]) returns alone {
        result[i].bytes == if leaned.size < alone.size { leaned } else { alone }
      }
    }
  }

  master = select_master(tracks) else return []
  coded = encode_around(master, tracks)
  proof has_one_master(coded, master)
  coded
}

proof fn has_one_master(all: [Coded], master: Size) {
  require master < all.size, every i, coded in all { (coded.storage is :master) == (i == master) }
  claim all.count(coded => coded.storage is :master) == 1
}

// Each decoder claims to return the timeline that its bytes spell.
pub spec fn Coded.decodes_to(self, track: Timeline, master: [Cue]) -> Bool {
  if @storage is :leaning {
    leaning.spells(@bytes, master, track)
  } else {
    independent.spells(@bytes, track)
  }
}

spec fn is_no_worse(coded: Coded, alone: [u8]) -> Bool {
  if coded.storage is :leaning { coded.bytes.size < alone.size } else { coded.bytes == alone }
}

fn select_master(tracks: [read Timeline]) -> Size? {
  proved require every track in tracks { track.cues.size <= max_cues }
  claim never panics
  claim if result is some(master) { master < tracks.size } else { tracks.is_empty() }

  finalists = rhythms.likely_masters(tracks, finalist_count)
  if finalists.size <= 1 { return finalists.first() }

  // The finalists are all on trial, since one of them has to be stored alone. Each of the other
  // tracks on trial stands for several.
  others = List.filled_by(tracks.size, i => Size(i)).filter(i => not finalists.has(i))
  sample_size = min(others.size, trial_size - finalists.size)
  prove every i in 0..sample_size { i * others.size / sample_size < others.size } by {
    cases sample_size
  }

  on_trial = finalists + List.filled_by(sample_size, i => others[i * others.size / sample_size])
  prove every i in on_trial { i < tracks.size }
  finalists.min_by(master => {
    ready = Master.of(tracks[master].cues)
    sizes = parallel.map(on_trial, i => encode_track(tracks[i], i == master, ready).bytes.size)
    (own, sampled) = (sizes[..finalists.size].sum(), sizes[finalists.size..].sum())
    own.saturating_add(sampled.saturating_mul(others.size) / max(sample_size, 1))
  })
}

fn encode_around(master: Size, tracks: [read Timeline]) -> List<Coded> {
  proved require master < tracks.size and every track in tracks { track.cues.size <= max_cues }
  claim never panics

  ready = Master.of(tracks[master].cues)
  parallel.filled_by(tracks.size, i => encode_track(tracks[i], i == master, ready))
}

fn encode_track(track: Timeline, is_master: Bool, master: Master) -> Coded {
  require track.cues.size <= max_cues, master.cues.size <= max_cues
  claim terminates
  claim never panics
  claim if encode_alone(track) returns alone { is_no_worse(result, alone) }
  claim (result.storage is :master) == is_master
  claim result.decodes_to(track, master.cues)
  claim if not is_master
      and encode_leaning(track, master) returns leaned
      and encode_alone(track) returns alone {
    result.bytes == if leaned.size < alone.size { leaned } else { alone }
  }

  if is_master {
    return Coded { storage: :master, bytes: encode_alone(track) }
  }

  leaned = Coded { storage: :leaning, bytes: encode_leaning(track, master) }
  if independent.surely_exceeds(track.cues, leaned.bytes.size) { return leaned }
  alone = encode_alone(track)
  if leaned.bytes.size < alone.size {
    leaned
  } else {
    Coded { storage: :independent, bytes: alone }
  }
}

fn encode_alone(track: Timeline) -> List<u8> {
  require track.cues.size <= max_cues
  claim never panics
  claim 8 * result.size >= independent.least_bits(track.cues)
  claim independent.spells(result, track)

  on_best_grid(track, on => independent.encode(track, on))
}

fn encode_leaning(track: Timeline, master: Master) -> List<u8> {
  require track.cues.size <= max_cues, master.cues.size <= max_cues
  claim never panics
  claim leaning.spells(result, master.cues, track)

  plan = alignment.align(track.cues, master)
  on_best_grid(track, on => leaning.encode(track, on, plan, master.cues))
}

// A grid can lose, as when the times that are off it were copied from the master.
inline fn on_best_grid(track: Timeline, encode_on: fn(Edges) -> List<u8>) -> List<u8> {
  measured = Edges.of(track.cues, grid.detect(track.cues))
  framed = encode_on(measured)
  if measured.are_on_grid() { return framed }
  plain = encode_on(Edges.of(track.cues, grid.finest))
  if framed.size < plain.size { framed } else { plain }
}
