// What each command reads and writes.

import io
import ./archive { Damage, Entry }
import ./film { File }
import ./listing

// Something that stopped a command, in the user's words.
pub data Problem { message: Text }

// Runs a command that returns the problems it carried on after, or else fails with one.
pub inline fn problems_of(command: fn() -> List<Text> fails Problem | io.Error) -> List<Text> {
  command() catch e {
    match e {
      Problem(problem) => [problem.message]
      io.Error(error) => [error.unquoted()]
    }
  }
}

pub fn pack(folder: Path, target: Path) {
  // It writes nothing but the archive, and only once it has looked at what's there.
  claim before io.save(path, _, _) { check_replaceable(path) returned _ }
  claim never uses files except [files.read, io.save]

  check_apart(folder, target)
  check_replaceable(target)
  io.save(target, film.pack(read_film(folder)))
}

// Restores every track that it can, and returns a message for each of the others.
pub fn unpack(source: Path, folder: Path) -> List<Text> {
  // It only adds files, and can't replace or remove one.
  claim never uses files except [
    files.read,
    io.Folder.open_or_create,
    io.Folder.save_new,
    io.Folder.sync,
  ]

  outcomes = film.unpack(io.read(source)) catch Damage(damage) { fail unreadable(source, damage) }
  output = io.Folder.open_or_create(folder)
  var problems = List<Text>()
  for outcome in outcomes {
    match outcome {
      :restored(file) => save_unless_taken(output, file) catch e { problems.push(e.unquoted()) }
      :damaged(name, damage) => problems.push(damaged_track(source, name, damage))
    }
  }

  problems
}

// Prints one track, reading only as much of the archive as that needs.
pub fn get(source: Path, name: Str) {
  file = io.open(source)
  entries = read_directory(file, source)
  entry = entries.first_where(entry => entry.name == name)
    else fail Problem { message: "{source.display()}: it has no track named {name}" }
  contents = film.extract(
    entry,
    entries,
    (offset, size) => read_part(file, offset, size),
  ) catch Damage(damage) {
    fail Problem { message: damaged_track(source, name, damage) }
  }

  io.with_stdout(print => print(contents))
}

// Prints a line for each track whose timings are whole, and returns a message for each of the
// others.
pub fn list(source: Path) -> List<Text> {
  file = io.open(source)
  var rows = List<List<Text>>(), problems = List<Text>()
  for entry in read_directory(file, source) {
    match listing.row(entry, (offset, size) => read_part(file, offset, size)) {
      some(row) => rows.push(row)
      none => problems.push(damaged_track(source, entry.name, :timings))
    }
  }

  io.with_stdout(print => print(listing.format(rows)))
  problems
}

fn read_directory(file: io.File, source: Path) -> List<Entry> {
  archive.read_directory((offset, size) => read_part(file, offset, size)) catch Damage(damage) {
    fail unreadable(source, damage)
  }
}

// The size comes from the archive, so it's tested before any memory is set aside for it.
fn read_part(file: io.File, offset: Size, size: Size) -> List<u8>? {
  if offset + size > file.size() { none } else { file.read_exact(offset, size) }
}

// Anything that can't be packed is refused and not skipped, since the user may delete the folder
// next.
fn read_film(folder: Path) -> List<File> {
  var files = List<File>()
  for name in io.list_names(folder) {
    path: Path = "{folder}/{name}"
    if io.stat(path)?.kind is not some(:file) {
      fail Problem { message: "{path.display()}: a film's folder may only hold files" }
    }

    files.push(File { name, contents: io.read(path) })
  }

  files
}

pub fn check_apart(input: Path, output: Path) {
  if io.is_within(output, input) {
    fail Problem { message: "{output.display()}: the output can't be inside the input" }
  }
}

// A slip on the command line mustn't replace a subtitle file with an archive.
fn check_replaceable(target: Path) {
  stat = io.stat(target) else return
  if stat.kind is :file and stat.size == 0 { return }
  if stat.kind is not :file or not has_signature(io.open(target)) {
    fail Problem {
      message: "{target.display()}: it exists and isn't an archive, so it wasn't replaced",
    }
  }
}

fn has_signature(file: io.File) -> Bool {
  start = file.read_exact(0, archive.signature_size) else return false
  _ = archive.read_signature(start) catch _ { return false }
  true
}

// A file that's already just right is no obstacle, so an unpack that was cut short can be run
// again.
fn save_unless_taken(folder: io.Folder, file: File) {
  folder.save_new(file.name, file.contents) catch e {
    if e.reason is not :exists or folder.read(file.name) != file.contents { fail e }
    folder.sync()
  }
}

fn unreadable(source: Path, damage: Damage) -> Problem {
  Problem { message: "{source.display()}: {damage.message}" }
}

fn damaged_track(source: Path, name: Str, damage: Damage) -> Text {
  "{source.display()}: {name}: {damage.message}"
}
