// Made-up tracks for the other tests.
import random
import ./cue { Cue }

// Cues of one to five seconds, in runs of speech with pauses between them.
pub fn dialogue(seed: Int, count: Size) -> List<Cue> {
  var rng = random.new(seed), cues = List<Cue>(), time = 30_000
  for _ in 0..count {
    start = time + if rng.chance(0.5) { 80 } else { 200 + rng.below(1 + rng.below(10_000)) }
    time = start + 1000 + rng.below(4000)
    cues.push(Cue { start: i32(start), end: i32(time) })
  }

  cues
}

// Cues of `shortest` to three times that many milliseconds, back to back. With pauses, they come in
// sentences of about eight.
pub fn words(seed: Int, count: Size, shortest: Int, has_pauses: Bool = false) -> List<Cue> {
  var rng = random.new(seed), cues = List<Cue>(), time = 0
  for _ in 0..count {
    start = time + if has_pauses and rng.below(8) == 0 { rng.between(300, 3000) } else { 0 }
    time = start + rng.between(shortest, 3 * shortest)
    cues.push(Cue { start: i32(start), end: i32(time) })
  }

  cues
}

pub fn retimed(cues: [Cue], change: fn(Int) -> Int) -> List<Cue> {
  cues.map(cue => Cue { start: i32(change(cue.start)), end: i32(change(cue.end)) })
}

// What a translator makes of a template. About one cue in five is split, merged or left out, and
// each time moves by up to `jitter` milliseconds.
pub fn reworked(template: [Cue], seed: Int, jitter: Int = 0) -> List<Cue> {
  var rng = random.stream(seed, 1), cues = List<Cue>()
  for cue in template {
    start = cue.start + i32(rng.between(-jitter, jitter))
    end = cue.end + i32(rng.between(-jitter, jitter))
    match rng.below(15) {
      0 => {}
      1 => cues.extend([Cue { start, end: start + 400 }, Cue { start: start + 480, end }])
      2 if not cues.is_empty() => cues[cues.size - 1].end = end
      else => cues.push(Cue { start, end })
    }
  }

  cues
}

pub fn subrip(cues: [Cue], word: Str) -> List<u8> {
  var file = ""
  for i, cue in cues {
    file.add("{i + 1}\n{timestamp(cue.start)} --> {timestamp(cue.end)}\n{word} {i % 7}\n\n")
  }

  file.into_bytes()
}

pub fn timestamp(time: Int) -> Text {
  clock = [time / 3_600_000, time / 60_000 % 60, time / 1000 % 60]
  "{clock.map(part => part.zero_pad(2)).join(":")},{(time % 1000).zero_pad(3)}"
}
