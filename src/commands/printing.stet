// The commands `get` and `list`, which print what's in an archive.

import io
import /src/archive { Damage }
import /src/film
import /src/listing
import /src/problem { Problem, damaged_track }
import /src/source { Source }

// Prints one track, reading only as much of the archive as that needs.
pub fn get(source: Path, name: Str) {
  // No archive can crash it, even one that was forged to have the right checksums.
  claim never panics

  file = io.open(source)
  input = Source.of(file)
  entries = input.read_directory(source)
  entry = entries.first_where(entry => entry.name == name)
    else fail Problem.at(source, "it has no track named {name}")
  contents = film.extract(
    entry,
    entries,
    (offset, size) => input.read_section(offset, size),
  ) catch Damage(damage) {
    fail Problem { message: damaged_track(source, name, damage) }
  }

  io.with_stdout(print => print(contents))
}

// Prints a line for each track whose timings are whole, and returns a message for each of the
// others.
pub fn list(source: Path) -> List<Text> {
  // Nor can one crash this. To overflow a sum of cues, a plan would have to be larger than memory.
  claim never panics except [prelude.Slice.sum]

  file = io.open(source)
  input = Source.of(file)
  var rows = List<List<Text>>(), problems = List<Text>(), failures = List<Text>()
  for entry in input.read_directory(source) {
    if entry.is_too_large() {
      problems.push(damaged_track(source, entry.name, :too_large))
      continue
    }

    match listing.row(entry, (offset, size) => input.salvage_part(offset, size, edit failures)) {
      some(row) => rows.push(row)
      none => problems.push(damaged_track(source, entry.name, :timings))
    }
  }

  io.with_stdout(print => print(listing.format(rows)))
  problems + failures
}
