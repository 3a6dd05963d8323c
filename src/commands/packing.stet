// The command `pack`, which saves a film's folder as an archive.

import io
import parallel
import /src/archive { Damage, Entry }
import /src/bounds { max_track_size, max_tracks }
import /src/film { File, Prepared }
import /src/problem { Problem, message_about }
import /src/replacing { Found, StartAgain, save_archive }
import /src/source { Source }
import /src/workers { Workers }

// `at_once` tracks are in memory, and each can have a core.
pub fn pack(folder: Path, target: Path, at_once: Workers) {
  // It writes nothing but the archive.
  claim before io.open_to_write(path, create, _) { path == target and not create }
  claim never uses files except [
    files.read,
    io.save_new,
    save_archive,
    io.open_to_write,
    io.File.lock,
  ]

  // It only replaces a file that it found to be replaceable, and only succeeds once it has saved.
  claim before pack_over(found, from, path, _) {
    from == folder and path == target and replacing.was_replaceable(path, found?.stat)
  }

  claim never uses save_archive except [pack_over]
  claim if succeeds { pack_over returned _ }

  check_apart(folder, target)

  // At first it reads the folder out of turn, since a `remove` may have to come before it can do
  // without a file that was just deleted. Then it keeps the others waiting, so that it can finish.
  replacing.until_done(() => {
    found = replacing.find_replaceable(target)
    pack_over(found, folder, target, at_once) catch StartAgain.overtaken {
      pack_over(replacing.find_in_turn(target), folder, target, at_once)
    }
  })
}

pub fn check_apart(input: Path, output: Path) {
  if io.is_within(output, input) {
    fail Problem.at(output, "the output can't be inside the input")
  }
}

// It's overtaken if another command has replaced what was `found` at the target. That one may have
// read the folder later than this did. It takes the file, so that its lock ends with the call.
fn pack_over(take found: Found?, folder: Path, target: Path, at_once: Workers) {
  // What it saves is what `film.pack` made of all that it has read since that file was found. It
  // only succeeds once that's at the target.
  claim before io.save_new(path, saved, _) {
    path == target and is_archive_of(folder, saved) and found is none
  }

  claim before save_archive(path, expected, saved) {
    path == target and is_archive_of(folder, saved) and expected == found?.stat
  }

  claim if succeeds { io.save_new returned _ or save_archive returned _ }

  // It doesn't replace an archive that lists a track which the new one lacks, and it looks for
  // those in its turn.
  claim before save_archive(path, expected, _) {
    expected is none
      or (Found.take_turn returned true
        and after Found.take_turn(_, _, _) returned true { loses_no_track(path) })
  }

  tracks = read_film(folder, at_once)
  packed = film.pack(tracks)
  match found {
    some(held) => {
      if not held.take_turn(target, forever) { fail StartAgain.overtaken }
      check_nothing_lost(held.source(), target, tracks)
      save_archive(target, held.stat, packed)
    }
    none => io.save_new(target, packed) catch io.Error { reason: :exists, .. } {
      if io.stat(target) is not none { fail StartAgain.overtaken }

      // The name is taken by a link that leads nowhere yet.
      save_archive(target, none, packed)
    }
  }
}

spec fn is_archive_of(folder: Path, saved: [u8]) -> Bool {
  any film.pack(tracks) returned packed {
    packed == saved
      and any read_film(from, _) returned found { from == folder and identical(found, tracks) }
  }
}

// The archive at the target may be the only copy of a track.
fn check_nothing_lost(held: Source, target: Path, tracks: [Prepared]) {
  // A damaged directory has no tracks to lose, while one that the disk can't read just now may
  // have.
  entries = held.entries() catch Damage(damage) {
    if damage is :directory | :not_an_archive { return }
    fail Problem.at(target, damage.message)
  }

  names = Set.of(tracks.map(track => track.name))
  missing = entries.filter(entry => not names.has(entry.name))
  if missing.is_empty() { return }
  fail Problem.at(
    target,
    "it wasn't replaced. If that's meant, use `remove` or `rename` first",
    missing.map(entry => message_about(target, "{entry.name}: it's missing from the folder")),
  )
}

// The directory there was found to be damaged or cut short, or to list only tracks that were
// packed.
spec fn loses_no_track(path: Path) -> Bool {
  check_nothing_lost(_, path, _) returned _
    and (Source.entries failed Damage.directory
      or Source.entries failed Damage.not_an_archive
      or any Source.entries(_) returned entries { were_packed(entries) })
}

spec fn were_packed(entries: [Entry]) -> Bool {
  every film.pack(tracks) returned _ {
    every entry in entries {
      any track in tracks { track.name == entry.name }
    }
  }
}

fn read_film(folder: Path, at_once: Workers) -> List<Prepared> {
  // There's a track for each name in the folder, which has what was read from that file.
  claim if succeeds {
    any io.list_names(listed) returned names { listed == folder and are_named(result, names) }
  }

  claim if succeeds {
    every track in result { was_read(folder, track.file) }
  }

  names = io.list_names(folder)
  if names.size > max_tracks { fail Problem.at(folder, Damage.too_many.message) }
  var tracks = List<Prepared>()
  while tracks.size < names.size {
    invariant tracks.size <= names.size and are_named(tracks, names[..tracks.size])
    invariant every track in tracks { was_read(folder, track.file) }

    var files = List<File>()
    for i, name in names[tracks.size..].first_items(at_once) {
      invariant files.size == i and every k, file in files { file.name == names[tracks.size + k] }
      invariant every file in files { was_read(folder, file) }

      files.push(read_track(folder, name) catch e {
        // It may have been deleted or renamed since the folder was listed.
        if not io.list_names(folder).has(name) { fail StartAgain.file_gone }
        fail e
      })
    }

    prepared = parallel.map(files, file => film.prepare(file))
    prove prepared.size == files.size and every k, track in prepared { track.file == files[k] }
    tracks.append(prepared)
  }

  tracks
}

spec fn was_read(folder: Path, file: File) -> Bool {
  any read_track(from, _) returned found { from == folder and found == file }
}

spec fn are_named(tracks: [Prepared], names: [Text]) -> Bool {
  tracks.size == names.size and every i, track in tracks { track.file.name == names[i] }
}

// Anything that can't be packed is refused and not skipped, since the user may delete the folder
// next.
fn read_track(folder: Path, name: Str) -> File {
  claim if succeeds {
    result.name == name and any io.read(from, _) returned contents {
      from == track_path(folder, name) and contents == result.contents
    }
  }

  path = track_path(folder, name)
  if io.stat(path)?.kind is not some(:file) {
    fail Problem.at(path, "a film's folder may only hold files")
  }

  File { name, contents: read_contents(path) }
}

pub fn read_contents(path: Path) -> List<u8> {
  io.read(path, max_track_size) catch io.Error { reason: :too_large, .. } {
    fail Problem.at(path, Damage.too_large.message)
  }
}

fn track_path(folder: Path, name: Str) -> Path { "{folder}/{name}" }
