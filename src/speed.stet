// Finds the frame rate ratio between a track and the master.

import ./anchors { Fit, window_size }
import ./bounds { max_cues }
import ./grid { Rate }
import ./leeway { Leeway, Rigor, tolerance }
import ./master { Master }
import ./plan { Offset, Ratio, same_speed }
import ./span { Span }

const frame_rates: List<Rate> = [:fps_23_976, :fps_24, :fps_25, :fps_29_97, :fps_30]

// Every ratio between two frame rates. The slightest changes are the commonest, and come first.
pub const ratios: List<Ratio> = list_ratios()

// How many windows of a track each ratio is tried on.
const probe_count = 5

// A window is too short to tell 23.976 frames a second from 24. Ratios within this many millionths
// are compared on the cues around it, this many to each side.
const near = 3000
const excerpt_reach = 72

// With less leeway than this, a window is so brief that it can fit exactly at a near ratio too.
const least_sure_leeway = 24

// A window, beginning at cue `from`, and how it fits at a ratio.
data Probe { ratio: Ratio, from: Size, fit: Fit }

// It also returns the rigor that the track is to be aligned with. `misfit(cues, master, offset)`
// estimates what some cues cost.
pub inline fn find_ratio(
  cues: [Span],
  master: Master,
  misfit: fn([Span], [Span], Offset) -> Int,
) -> (Ratio, Rigor) {
  (rigor, probe) = choose_rigor(cues, master)
  if probe.settles_ratio(cues, rigor) { return (probe.ratio, rigor) }
  (best_near_ratio(cues, master, probe, rigor, misfit), rigor)
}

// A track is aligned strictly, unless no window fits that way and more leeway could help. It also
// returns the best probe with that rigor.
fn choose_rigor(cues: [Span], master: Master) -> (Rigor, Probe) {
  proved require cues.size <= max_cues and 0 < master.cues.size <= max_cues
  claim never panics
  claim result.1.from + min(window_size, cues.size) <= cues.size

  strict = best_probe(cues, master, :strict)
  if strict.fit.holds_for(min(window_size, cues.size)) or not has_quick_probe(cues) {
    return (:strict, strict)
  }

  (:loose, best_probe(cues, master, :loose))
}

// Its window fits exactly, and lasts too long to do that at a near ratio too.
inline fn Probe.settles_ratio(self, cues: [Span], rigor: Rigor) -> Bool {
  @fit.holds_for(window_size)
    and @fit.spread == 0
    and rigor.leeway(cues[@from..].first_items(window_size)) >= least_sure_leeway
}

// Returns the probe's ratio or a near one, whichever best fits the cues around its window.
inline fn best_near_ratio(
  cues: [Span],
  master: Master,
  probe: Probe,
  rigor: Rigor,
  misfit: fn([Span], [Span], Offset) -> Int,
) -> Ratio {
  size = min(window_size, cues.size)
  excerpt =
    cues[max(probe.from - excerpt_reach, 0)..min(probe.from + size + excerpt_reach, cues.size)]
  close = ratios.filter(ratio => (in_millionths(ratio) - in_millionths(probe.ratio)).abs() < near)
  best = close.min_by(ratio => master.at_speed(ratio, scaled => {
    // This is the offset that keeps the window where it was found.
    time = cues.get(probe.from + size / 2)?.start else 0
    drift = (time - probe.fit.offset) * (in_millionths(ratio) - in_millionths(probe.ratio))
    guess = Offset.of(probe.fit.offset - drift / in_millionths(probe.ratio)) else probe.fit.offset
    found = anchors.locate(cues, probe.from, probe.from + size, scaled, guess, rigor)
    misfit(excerpt, scaled.spans, anchors.refine_offset(excerpt, scaled.spans, found.offset))
  }))

  best else probe.ratio
}

// Returns where the windows begin that each ratio is tried on.
fn probe_starts(cue_count: Size) -> List<Size> {
  proved require cue_count <= max_cues
  claim never panics
  claim result.size <= probe_count
    and every from in result { from + min(window_size, cue_count) <= cue_count }

  size = min(window_size, cue_count)
  count = min(probe_count, cue_count.ceil_div(window_size))
  froms = List.filled_by(count, probe => Size((cue_count - size) * (2 * probe + 1) / (2 * count)))
  prove every from in froms { from + size <= cue_count } by { cases count }
  froms
}

// If there's none, the rigor makes no difference to `best_probe`.
fn has_quick_probe(cues: [Span]) -> Bool {
  proved require cues.size <= max_cues
  claim never panics

  probe_starts(cues.size)
    .any(from => Rigor.strict.leeway(cues[from..].first_items(window_size)) < tolerance)
}

// Returns the first window that fits at some ratio, or else the best of the ratio that fits most.
fn best_probe(cues: [Span], master: Master, rigor: Rigor) -> Probe {
  proved require cues.size <= max_cues and 0 < master.cues.size <= max_cues
  claim never panics
  claim result.from + min(window_size, cues.size) <= cues.size

  size = min(window_size, cues.size)
  froms = probe_starts(cues.size)

  // Most tracks are within a few minutes of the master, where looking takes little time.
  for from in froms.first_items(2) {
    window = cues[from..from + size]
    leeway = rigor.leeway(window)
    for ratio in distinct_over(window, leeway) {
      fit = master.at_speed(ratio, scaled => anchors.locate_near(window, scaled, 0, leeway))
      if fit.holds_for(size) { return Probe { ratio, from, fit } }
    }
  }

  var best = Probe { ratio: same_speed, from: 0, fit: Fit { offset: 0, matches: 0, spread: 0 } }
  var most = 0
  for ratio in ratios {
    invariant best.from + size <= cues.size

    probes = master.at_speed(ratio, scaled => froms.map(from => Probe {
      ratio,
      from,
      fit: anchors.locate(cues, from, from + size, scaled, none, rigor),
    }))

    prove probes.size <= probe_count and every probe in probes { probe.fit.matches <= window_size }
    matches = probes.sum(probe => probe.fit.matches)
    prove matches <= probe_count * window_size
    if matches > most {
      (best, most) = (probes.max_by(probe => probe.fit.matches) else best, matches)
    }

    if 2 * matches > froms.size * size { break }
  }

  best
}

// Leaves out each ratio that an earlier one would drift from too little to lose the window.
fn distinct_over(window: [Span], leeway: Leeway) -> List<Ratio> {
  claim never panics

  time_taken = (window.last()?.start else 0) - (window.first()?.start else 0)
  var distinct = List<Ratio>(), kept = List<Int>()
  for ratio in ratios {
    own = in_millionths(ratio)
    gaps = kept.map(other => (own - other).abs())
    if gaps.any(gap => gap < near and gap * time_taken < leeway * 1_000_000) { continue }
    distinct.push(ratio)
    kept.push(own)
  }

  distinct
}

fn in_millionths(ratio: Ratio) -> Int {
  claim 500 <= result <= 2_000_000
  claim never panics

  1_000_000 * ratio.numerator / ratio.denominator
}

fn list_ratios() -> List<Ratio> {
  var found = List<Ratio>()
  for master in frame_rates {
    for track in frame_rates {
      (numerator, denominator) = (track.millis * master.ticks, track.ticks * master.millis)
      common = numerator.gcd(denominator)
      found.push_unique(Ratio { numerator: numerator / common, denominator: denominator / common })
    }
  }

  found.sorted_by(ratio => (in_millionths(ratio) - 1_000_000).abs())
}
