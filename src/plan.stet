// How a track's cues follow from the master's. A plan only supplies guesses, and the corrections
// are stored beside it, so a poor plan costs space and never changes a time.

import ./bounds { max_cues, max_scenes, max_steps }
import ./cue { Time, latest_time }
import ./divisor { Divisor }

// What the master's times are multiplied by, as when a film is played at another frame rate. It's
// at most 2, so that every correction fits in a Number.
pub data Ratio { numerator: Term, denominator: Term } where numerator <= 2 * denominator
pub type Term = Int where 1 <= it <= 2000

pub const same_speed = Ratio { numerator: 1, denominator: 1 }

pub fn Ratio.scale(self, time: Time) -> ScaledTime {
  (time * @numerator + @denominator / 2) / @denominator
}

// Scales many times by one ratio, as `Ratio.scale` does.
pub type Scaler { numerator: Term, half: Half, denominator: Divisor }
  claim @numerator <= 2 * @denominator.value and @half == @denominator.value / 2

type Half = Int where 0 <= it <= 1000

pub fn Scaler.new(ratio: Ratio) -> Scaler {
  Scaler {
    numerator: ratio.numerator,
    half: ratio.denominator / 2,
    denominator: Divisor(ratio.denominator),
  }
}

pub inline fn Scaler.scale(self, time: Time) -> ScaledTime {
  claim never panics

  prove (time * @numerator + @half) / @denominator.value <= 2 * latest_time
  @denominator.divide(time * @numerator + @half)
}

pub type ScaledTime = Int where 0 <= it <= 2 * latest_time

// Each step uses up some of the master's cues, and accounts for some of the track's own.
pub table Step      | master_cues: Size | own_cues: Size {
  kept              | 1                 | 1
  dropped           | 1                 | 0
  new               | 0                 | 1
  split_in_two      | 1                 | 2
  merged_from_two   | 2                 | 1
  split_in_three    | 1                 | 3
  merged_from_three | 3                 | 1
}

// A stretch of the track that's a fixed number of milliseconds after the master, once that has been
// scaled. Its steps begin at the master's cue `first`, so scenes can be cut, repeated or reordered.
pub data Scene { offset: Offset, first: Size, steps: List<Step> }
pub type Offset = Int where -(1 << 30) < it < 1 << 30

pub data Plan { ratio: Ratio, scenes: List<Scene> }

pub spec fn Plan.cue_count(self) -> Int {
  @scenes.sum(scene => scene.steps.sum(step => step.own_cues))
}

pub spec fn Plan.is_in_bounds(self) -> Bool {
  @scenes.size <= max_scenes
    and @scenes.sum(scene => scene.steps.size) <= max_steps
    and @cue_count() <= max_cues
}

// No scene runs past the end of a master of this many cues.
pub spec fn Plan.fits(self, master_size: Int) -> Bool {
  every scene in @scenes {
    scene.first + scene.steps.sum(step => step.master_cues) <= master_size
  }
}

// Returns how many of the track's cues are accounted for by steps of some kinds.
pub fn Plan.own_cues(self, is_counted: fn(Step) -> Bool) -> Int {
  @scenes.sum(scene => scene.steps.sum(step => if is_counted(step) { step.own_cues } else { 0 }))
}

pub fn Plan.has_too_many_cues(self) -> Bool {
  claim never panics
  claim result == (@cue_count() > max_cues)

  var count = 0
  for s, scene in @scenes {
    invariant count <= max_cues
      and count == @scenes[..s].sum(done => done.steps.sum(step => step.own_cues))

    spec earlier = count
    for k, step in scene.steps {
      invariant count <= max_cues and count == earlier + scene.steps[..k].sum(done => done.own_cues)

      count += step.own_cues
      if count > max_cues { return true }
    }
  }

  false
}
