// Selects a film's master track, and decides which of the others lean on it.

import parallel
import ./alignment
import ./archive { Storage }
import ./cue { Cue }
import ./edges { Edges }
import ./grid
import ./independent
import ./leaning
import ./master { Master }
import ./timeline { Timeline }

pub data Coded { storage: Storage, bytes: List<u8> }

// How many of the likeliest masters are tried on the whole film.
const finalist_count = 3

pub fn encode(tracks: [Timeline]) -> List<Coded> {
  claim result.size == tracks.size

  // Sharing never makes a track larger, and one that doesn't lean needs nothing from the master.
  claim every i in 0..tracks.size { is_no_worse(result[i], encode_alone(tracks[i])) }

  alone = parallel.map(tracks, track => encode_alone(track))
  var best = alone.map(bytes => Coded { storage: :independent, bytes })
  for rank, master in likely_masters(tracks).first_items(finalist_count) {
    trial = encode_around(master, tracks, alone)
    if rank == 0 or total_size(trial) < total_size(best) { best = trial }
  }

  best
}

spec fn is_no_worse(coded: Coded, alone: [u8]) -> Bool {
  if coded.storage is :leaning { coded.bytes.size < alone.size } else { coded.bytes == alone }
}

fn total_size(film: [Coded]) -> Int { film.sum(coded => coded.bytes.size) }

fn encode_around(master: Size, tracks: [Timeline], alone: [List<u8>]) -> List<Coded> {
  ready = Master.of(tracks[master].cues)
  parallel.filled_by(tracks.size, i => {
    if i == master { return Coded { storage: :master, bytes: alone[i] } }
    smaller_of(alone[i], encode_leaning(tracks[i], ready))
  })
}

fn smaller_of(alone: [u8], take leaned: List<u8>) -> Coded {
  if leaned.size < alone.size {
    Coded { storage: :leaning, bytes: leaned }
  } else {
    Coded { storage: :independent, bytes: alone }
  }
}

fn encode_alone(track: Timeline) -> List<u8> {
  on_best_grid(track, on => independent.encode(track, on))
}

fn encode_leaning(track: Timeline, master: Master) -> List<u8> {
  plan = alignment.align(track.cues, master)
  on_best_grid(track, on => leaning.encode(track, on, plan, master.cues))
}

// A grid can lose, as when the times that are off it were copied from the master.
inline fn on_best_grid(track: Timeline, encode_on: fn(Edges) -> List<u8>) -> List<u8> {
  measured = Edges.of(track.cues, grid.detect(track.cues))
  framed = encode_on(measured)
  if measured.are_on_grid() { return framed }
  plain = encode_on(Edges.of(track.cues, grid.finest))
  if framed.size < plain.size { framed } else { plain }
}

// Aligning every pair of tracks would take too long. So each is ranked by how many of its rhythms
// the others have, which favors the template that they were made from.
fn likely_masters(tracks: [Timeline]) -> List<Size> {
  rhythms = parallel.map(tracks, track => rhythms_of(track.cues))
  var owners = Map<u64, Int>()
  for own in rhythms {
    for key in own { owners.increment(key) }
  }

  scores = rhythms.map(own => own.sum(key => owners[key] - 1))
  List.filled_by(tracks.size, i => Size(i)).sorted_by(i => (-scores[i], -tracks[i].cues.size))
}

// A fine rhythm is shared by tracks that copy each other exactly, which saves the most. A coarse
// one is also shared by those that are merely close.
fn rhythms_of(cues: [Cue]) -> List<u64> {
  var rhythms = List<u64>()
  for (run, parts) in [(2, u16(2048)), (3, u16(64))] {
    for first in 0..=cues.size - run {
      if rhythm(cues[first..first + run], parts) is some(found) { rhythms.push(found) }
    }
  }

  rhythms.sort()
  rhythms.dedup()
  rhythms
}

// Hashes how a run of cues divides the time that it spans. No offset or change of speed alters
// that.
fn rhythm(run: [Cue], parts: u16) -> u64? {
  origin = (try run.first()).start
  length = (try run.last()).end - origin
  if length <= 0 { return none }
  var hash = u64(parts)
  for cue in run {
    for edge in [cue.start, cue.end] {
      hash = hash *% 4099 +% u64.wrap((edge - origin) * parts / length)
    }
  }

  hash
}
