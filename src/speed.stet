// Finds the frame rate ratios that could lie between a track and the master.

import ./anchors { window_size }
import ./cue { Cue }
import ./grid { Rate }
import ./matching { Span }
import ./plan { Ratio, same_speed }

const frame_rates: List<Rate> = [:fps_23_976, :fps_24, :fps_25, :fps_29_97, :fps_30]

// Every ratio between two frame rates. The slightest changes are the commonest, and come first.
pub const ratios: List<Ratio> = list_ratios()

// How many windows of a track each ratio is tried on.
const probe_count = 5

pub fn scale(cues: [Cue], ratio: Ratio) -> List<Span> {
  cues.map(cue => Span { start: ratio.scale(cue.start), end: ratio.scale(cue.end) })
}

// Returns the ratio that fits a few windows best. A window is too short to tell 23.976 frames a
// second from 24, so it also returns the ratios that are as close as that.
pub fn likely_ratios(cues: [Span], master: [Cue]) -> List<Ratio> {
  size = min(window_size, cues.size)
  probes = min(probe_count, cues.size.ceil_div(window_size))
  var best = same_speed, most = 0
  for ratio in ratios {
    scaled = scale(master, ratio)
    var matches = 0
    for probe in 0..probes {
      from = (cues.size - size) * (2 * probe + 1) / (2 * probes)
      matches += anchors.locate(cues, from, from + size, scaled, none).matches
    }

    if matches > most { (best, most) = (ratio, matches) }
    if 2 * matches > probes * size { break }
  }

  ratios.filter(ratio => (in_millionths(ratio) - in_millionths(best)).abs() < 3000)
}

fn in_millionths(ratio: Ratio) -> Int { 1_000_000 * ratio.numerator / ratio.denominator }

fn list_ratios() -> List<Ratio> {
  var found = List<Ratio>()
  for master in frame_rates {
    for track in frame_rates {
      (numerator, denominator) = (track.millis * master.ticks, track.ticks * master.millis)
      common = numerator.gcd(denominator)
      found.push_unique(Ratio { numerator: numerator / common, denominator: denominator / common })
    }
  }

  found.sorted_by(ratio => (in_millionths(ratio) - 1_000_000).abs())
}
