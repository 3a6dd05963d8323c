// What each command reads and writes.

import io
import ./archive { Damage, Name }
import ./film { File }

// Something that stopped a command, in the user's words.
pub data Problem { message: Text }

pub fn pack(folder: Path, target: Path) {
  check_target(target, folder)
  io.save(target, film.pack(read_film(folder)))
}

// Restores every track that it can, and returns a message for each of the others.
pub fn unpack(source: Path, folder: Path) -> List<Text> {
  outcomes = film.unpack(io.read(source)) catch Damage(damage) { fail unreadable(source, damage) }
  output = io.Folder.open_or_create(folder)
  var problems = List<Text>()
  for outcome in outcomes {
    match outcome {
      :restored(file) => save_unless_taken(output, file) catch e { problems.push(e.unquoted()) }
      :damaged(name, damage) => problems.push("{source.display()}: {name}: {damage.message}")
    }
  }

  problems
}

// Anything that can't be packed is refused and not skipped, since the user may delete the folder
// next.
fn read_film(folder: Path) -> List<File> {
  var files = List<File>()
  for name in io.list_names(folder) {
    path: Path = "{folder}/{name}"
    if io.stat(path)?.kind is not some(:file) {
      fail Problem { message: "{path.display()}: a film's folder may only hold files" }
    }

    files.push(File { name, contents: io.read(path) })
  }

  files
}

// A slip on the command line mustn't replace a subtitle file with an archive.
fn check_target(target: Path, folder: Path) {
  if io.is_within(target, folder) {
    fail Problem { message: "{target.display()}: the output can't be inside the input" }
  }

  stat = io.stat(target) else return
  if stat.kind is :file and stat.size == 0 { return }
  if stat.kind is not :file
      or io.open(target).read_exact(0, archive.magic.size) != some(copy archive.magic.bytes) {
    fail Problem {
      message: "{target.display()}: it exists and isn't an archive, so it wasn't replaced",
    }
  }
}

// A file that's already just right is no obstacle, so an unpack that was cut short can be run
// again.
fn save_unless_taken(folder: io.Folder, file: File) {
  folder.save_new(file.name, file.contents) catch e {
    if e.reason is not :exists or folder.read(file.name) != file.contents { fail e }
    folder.sync()
  }
}

fn unreadable(source: Path, damage: Damage) -> Problem {
  Problem { message: "{source.display()}: {damage.message}" }
}
