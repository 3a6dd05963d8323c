// The commands `add`, `replace`, `rename` and `remove`, which change an archive's tracks.

import io
import parallel
import system
import /src/archive { Damage, Name }
import /src/backups
import /src/changes { Change, Renaming }
import /src/film { File, Prepared }
import /src/problem { Problem, damaged_track, message_about, problems_of }
import /src/replacing { Found, StartAgain, save_archive }
import /src/source { Source }
import /src/workers { Workers }
import ./packing { read_contents }

pub type Request = add(List<Path>) | replace(List<Path>) | rename(Text, Text) | remove(List<Text>)

// Replaces an archive with the one that `pack` would make of its tracks after the change.
pub fn change(target: Path, request: Request, at_once: Workers, backup: Path? = none) {
  claim if succeeds { change_in_turn returned _ }
  claim before change_in_turn(path, _, _, copy_path) { path == target and copy_path == backup }
  claim never uses files except [change_in_turn]

  replacing.until_done(() => change_in_turn(target, request, at_once, backup))
}

fn change_in_turn(target: Path, request: Request, at_once: Workers, backup: Path?) {
  // It writes nothing but the archive and any backup, and at most once. It only succeeds if it has.
  claim before io.open_to_write(path, create, _) {
    (path == target or backup == path) and not create
  }

  claim never uses files except [
    files.read,
    io.open_to_write,
    io.File.lock,
    save_archive,
    backups.replace_archive,
  ]

  claim save_archive.calls.size + backups.replace_archive.calls.size <= 1
  claim if succeeds {
    save_archive returned _ or backups.replace_archive returned _
  }

  // It reads the directory in its turn, and saves the tracks that the change makes of that one's.
  claim before Source.read_directory(_, _) { Found.take_turn returned true }
  claim before save_archive(path, _, saved) {
    path == target and is_changed_archive(request, saved)
  }

  claim before backups.replace_archive(path, _, saved, _) {
    path == target and is_changed_archive(request, saved)
  }

  // What it replaces is the file that it opened.
  claim before save_archive(_, expected, _) {
    any Found.at(path) returned opened { path == target and expected == opened.stat }
  }

  claim before backups.replace_archive(_, replaced, _, _) {
    any Found.at(path) returned opened { path == target and replaced.stat == opened.stat }
  }

  // One file or name that's refused stops all of it, and a backup that's asked for isn't left out.
  claim before save_archive(_, _, _) { was_nothing_refused() and backup is none }
  claim before backups.replace_archive(_, _, _, path) { was_nothing_refused() and backup == path }

  if io.stat(target) is some(stat) and stat.kind is not :file {
    fail Problem.at(target, Damage.not_an_archive.message)
  }

  // A wait with no end would say so after a while, and a change prints nothing.
  held = Found.at(target)
  if not held.take_turn(target, 1h) { fail StartAgain.overtaken }
  input = held.source()
  entries = input.read_directory(target)
  var problems = List<Text>()
  wanted = read_change(request, target, at_once, edit problems)
  problems += wanted.refusals(entries).map(refusal => message_about(target, refusal))
  if not problems.is_empty() { fail unchanged(target, problems) }

  var failures = List<Text>()
  tracks = changes.apply(
    wanted,
    entries,
    (offset, size) => input.salvage_part(offset, size, edit failures),
  ) catch damaged {
    lines = damaged.tracks.map(((name, damage)) => damaged_track(target, name, damage))
    fail unchanged(target, lines + failures)
  }

  packed = film.pack(tracks)
  match backup {
    none => save_archive(target, held.stat, packed)
    some(path) => backups.replace_archive(
      target, held, packed, path,
    ) catch backups.NotSaved { cause } {
      fail unchanged(target, [cause, message_about(path, "the backup couldn't be saved")])
    }
  }
}

spec fn was_nothing_refused() -> Bool {
  read_given_file never failed
    and any Change.refusals(_, _) returned messages { messages.is_empty() }
}

spec fn is_changed_archive(request: Request, saved: [u8]) -> Bool {
  any Source.read_directory(_, _) returned entries {
    any read_change(asked, _, _, _) returned wanted {
      any film.pack(tracks) returned packed {
        identical(asked, request)
          and packed == saved
          and changes.are_tracks_after(tracks, wanted, entries)
      }
    }
  }
}

// Here and below, a file that can't be a track is left out, and the reason is added to `problems`.
fn read_change(
  request: Request,
  target: Path,
  at_once: Workers,
  edit problems: List<Text>,
) -> Change {
  match request {
    :add(paths) => Change { given: read_given(paths, target, at_once, edit problems) }
    :replace(paths) => {
      given = read_given(paths, target, at_once, edit problems)
      Change { dropped: given.map(track => track.name), given }
    }
    :rename(from, to) => Change { renamed: Renaming { from, to } }
    :remove(names) => Change { dropped: names }
  }
}

fn read_given(
  paths: [Path],
  target: Path,
  at_once: Workers,
  edit problems: List<Text>,
) -> List<Prepared> {
  var tracks = List<Prepared>()
  for group in paths.chunks(at_once) {
    invariant read_given_file never failed or not problems.is_empty()

    var files = List<File>()
    for path in group {
      problems += problems_of(() => {
        files.push(read_given_file(path, target))
        []
      })
    }

    tracks.append(parallel.map(files, file => film.prepare(file)))
  }

  tracks
}

// Outside of its turn, a change could miss that the file is the archive, as another replaced it.
fn read_given_file(path: Path, target: Path) -> File {
  not_a_file = Problem.at(path, "it isn't a regular file")
  if io.stat(path) is some(stat) and stat.kind is not :file { fail not_a_file }
  if io.is_same_file(path, target) { fail Problem.at(path, "it's the archive itself") }

  File { name: last_name(path) else fail not_a_file, contents: read_contents(path) }
}

// It's spelled as a folder's listing would spell it, even if it isn't UTF-8.
fn last_name(path: Path) -> Name? { Name.of(system.decode_file_name((try path.name()).bytes)) }

fn unchanged(target: Path, take causes: List<Text>) -> Problem {
  Problem.at(target, "it wasn't changed", causes)
}
