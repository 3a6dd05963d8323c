// Describes how an archive's tracks are stored, as a table.

import unicode
import ./archive { Entry }
import ./bits { Corrupt }
import ./plan { Plan }
import ./timings

const headings = "track stored file words timings cues kept split merged new scenes ratio offset"

// Returns a track's cells, or none if its timings are damaged.
pub fn row<E>(entry: Entry, fetch: fn(Size, Size) -> List<u8>? fails E) -> List<Text>? {
  coded = try entry.timings.read(fetch)
  cells(entry, coded) catch _ { none }
}

fn cells(entry: Entry, coded: [u8]) -> List<Text> fails Corrupt {
  sizes =
    [entry.original, entry.words.fingerprint, entry.timings.fingerprint].map(part => "{part.size}")
  details: List<Text> = if entry.storage is :leaning {
    plan_cells(timings.plan_of(entry.version, coded))
  } else {
    ["{timings.decode_alone(entry.version, coded).cues.size}"]
  }

  labels: List<Text> = [entry.name, entry.storage.name]
  labels + sizes + details
}

pub fn format(rows: List<List<Text>>) -> Text {
  first_row: List<Text> = headings.words().map(word => "{word}")
  alignments = List.filled_by(first_row.size, i => if i < 2 { unicode.Align.left } else { :right })
  unicode.format_table([first_row] + rows, alignments)
}

fn plan_cells(plan: Plan) -> List<Text> {
  counts = [
    plan.own_cues(_ => true),
    plan.own_cues(step => step is :kept),
    plan.own_cues(step => step is :split_in_two | :split_in_three),
    plan.own_cues(step => step is :merged_from_two | :merged_from_three),
    plan.own_cues(step => step is :new),
    plan.scenes.size,
  ]
  var texts = counts.map(count => "{count}")
  texts.push("{plan.ratio.numerator}/{plan.ratio.denominator}")
  if plan.scenes.first() is some(scene) { texts.push("{scene.offset}") }
  texts
}
