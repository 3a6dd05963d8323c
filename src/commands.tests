// These tests call the commands on a fake disk, for faults that a scene can't aim at one byte.
import crc
import file_details
import io
import leb128
import system { FakeDisk, FakeStdout, OpenFile }
import unix { FakeProcess, Process }
import ./archive
import ./bounds { max_words_size }
import ./commands/changing { Request, change }
import ./commands/packing { pack }
import ./commands/printing { get, list }
import ./commands/unpacking { unpack }
import ./problem { Problem, problems_of }
import ./samples { dialogue, retimed, subrip }

with Fs, Disk, FileInfo, FileControl = FakeDisk.new()
with Process = FakeProcess {}
with Stdout = FakeStdout.new()

// A read fails if it includes this byte of a file.
type BadSector { at: Int }

BadSector is Disk {
  forward open, open_like, open_to_change, open_above, save_target, draft, draft_in_turn, draft_like
  forward create_to_replace, publish, copy_range, write_at, sync, sync_yielding
  forward resize, reserve, truncate_and_reopen, size, stat_file, lock, is_locked, sync_parent
  forward unlink, keep_open, free_space, close, real_path

  fn read_at(self, file: OpenFile, at: Int, edit into: [u8]) -> Disk.read_at {
    if at <= @at < at + into.size { :failed(:other) } else { Disk.read_at(file, at, edit into) }
  }

  fn read_at_yielding(self, file: OpenFile, at: Int, edit into: [u8]) -> Disk.read_at_yielding {
    if at <= @at < at + into.size { return :failed(:other) }
    Disk.read_at_yielding(file, at, edit into)
  }
}

// Packs a master, a track that leans on it and one that doesn't, and returns the archive.
fn pack_film() -> List<u8> {
  template = dialogue(1, 8)
  io.make_folders("film")
  io.save("film/de.srt", subrip(template, "Hallo"))
  io.save("film/en.srt", subrip(retimed(template, time => time + 500), "Hello"))
  io.save("film/notes", "None")
  pack("film", "film.subs", 1)
  io.read("film.subs")
}

test "a track that the disk can't read is reported, and the others are restored" {
  packed = pack_film()
  with Disk = BadSector { at: packed.size - 1 } {
    expect problems_of(() => unpack("film.subs", "out", 1))
      == ["film.subs: notes: its words are damaged", "film.subs: the system reported an error"]
  }

  expect io.list_names("out") == ["de.srt", "en.srt"]
}

test "wherever a byte can't be read, that costs just what changing it would" {
  packed = pack_film()
  at = each(archive.directory_in(packed)[0].timings.offset..packed.size)
  var changed = copy packed
  changed[at] ^= 1
  io.save("film.subs", changed)
  (by_unpack, by_list) = (unpack("film.subs", "expected", 2), list("film.subs"))

  io.save("film.subs", packed)
  with Disk = BadSector { at } {
    cause: List<Text> = ["film.subs: the system reported an error"]
    expect problems_of(() => unpack("film.subs", "out", 2)) == by_unpack + cause
    expect problems_of(() => list("film.subs"))
      == if by_list.is_empty() { [] } else { by_list + cause }
  }

  expect io.list_names("out") == io.list_names("expected")
}

fn files_in(folder: Path) -> List<(Text, List<u8>)> {
  io.list_names(folder).map(name => (name, io.read("{folder}/{name}")))
}

// This is the name that 00-template.srt has while it's being saved.
const leftover = ".00-template.srt.5265e862d051d4db.saving~"

test "a file that a killed unpack left behind comes back, if it was packed" {
  Process.limits[:files] = (24, 24)
  io.make_folders("film")
  io.save("film/00-template.srt", "Whole")
  io.save("film/{leftover}", "Wh")
  pack("film", "film.subs", 1)
  expect unpack("film.subs", "out", 1) == []
  expect files_in("out") == files_in("film")
}

test "whatever killed unpacks have left in a film's folder, every file comes back" {
  open_files = each(24, 1024)
  Process.limits[:files] = (open_files, open_files)
  io.make_folders("film")
  for name in ["en.srt", ".hidden", "n".repeat(255)] { io.save("film/{name}", name) }

  // The second round leaves the temporary files of temporary files.
  kills = [each(0..16), each(3, 9, 15, 21, 27)]
  for round, changes in kills {
    pack("film", "film.subs", 1)
    Disk.snapshot_at = changes
    _ = unpack("film.subs", "killed{round}", 1)
    if not Disk.has_snapshot() { continue }
    for path, contents in Disk.at_snapshot().files {
      if path.strip_prefix("killed{round}/") is some(name) and not io.exists("film/{name}") {
        io.save("film/{name}", contents)
      }
    }
  }

  pack("film", "film.subs", 1)
  for _ in 0..2 {
    expect unpack("film.subs", "out", 1) == []
    expect files_in("out") == files_in("film")
  }
}

test "an archive whose directory is damaged or cut short is replaced" {
  var packed = pack_film()
  at = each(archive.signature_size..archive.directory_in(packed)[0].timings.offset)
  if each(false, true) { packed.truncate(at) } else { packed[at] ^= 1 }
  io.save("film.subs", packed)
  io.remove("film/notes")
  pack("film", "film.subs", 1)
  expect archive.directory_in(io.read("film.subs")).size == 2
}

test "a byte that can't be read only keeps an archive if it's in the directory" {
  packed = pack_film()
  io.save("film/more", "")
  at = each(0..packed.size)
  var problems = List<Text>()
  with Disk = BadSector { at } {
    problems = problems_of(() => {
      pack("film", "film.subs", 1)
      []
    })
  }

  if at < archive.directory_in(packed)[0].timings.offset {
    expect problems == ["film.subs: the system reported an error"]
      and io.read("film.subs") == packed
  } else {
    expect problems == [] and archive.directory_in(io.read("film.subs")).size == 4
  }
}

test "an archive is replaced on a disk that has no locks" {
  _ = pack_film()
  Disk.has_flock = false
  io.save("film/more", "")
  pack("film", "film.subs", 1)
  expect archive.directory_in(io.read("film.subs")).size == 4
}

test "a section that's larger than any track's isn't even read" {
  size = max_words_size + 2
  var directory = concat([[3], "bad", [u8(0); 11]])
  leb128.put(edit directory, u64(size))
  directory.put_le32(0)
  head = concat([
    "SUBS",
    [2],
    u32(directory.size).le_bytes(),
    crc.crc32(0, directory).le_bytes(),
    directory,
  ])
  io.save("film.subs", head)
  io.open_to_write("film.subs").resize(head.size + size)
  with Disk = BadSector { at: head.size } {
    expect unpack("film.subs", "out", 1) == ["film.subs: bad: its words are damaged"]
    expect get("film.subs", "bad") fails Problem { .. }
  }
}

test "a byte that can't be read is mended by replacing its track, and is never passed over" {
  packed = pack_film()
  entries = archive.directory_in(packed)
  at = each(entries[0].timings.offset..packed.size)
  hit = entries.last_where(entry => entry.timings.offset <= at) else panic("no track")
  io.save("more", "")
  with Disk = BadSector { at } {
    problems = problems_of(() => {
      change("film.subs", :add(["more"]), 2)
      []
    })

    expect problems.any(problem => problem.starts_with("film.subs: {hit.name}: its "))
    expect problems.last_items(2)
      == ["film.subs: the system reported an error", "film.subs: it wasn't changed"]
  }

  with Disk = BadSector { at } { change("film.subs", :replace(["film/{hit.name}"]), 2) }
  expect io.read("film.subs") == packed
}

// With so few names and times, steps often meet the same track, and tracks lean on one another.
type Language = de | en | fr | sv
type Times = template | late | unrelated | empty
type Few<T> = List<T> where 1 <= it.size <= 3

type Step =
  | add(Few<(Language, Times)>)
  | replace(Few<(Language, Times)>)
  | rename(Language, Language)
  | remove(Few<Language>)

fn contents_of(language: Language, times: Times) -> List<u8> {
  cues = match times {
    :template => dialogue(1, 16)
    :late => retimed(dialogue(1, 16), time => time + 500)
    :unrelated => dialogue(2, 12)
    :empty => []
  }

  subrip(cues, language.name)
}

// The rules for changes, on a plain map. Returns none if the step is refused.
fn model_after(film: Map<Language, List<u8>>, step: Step) -> Map<Language, List<u8>>? {
  var after = copy film, seen = Set<Language>()
  match step {
    :add(files) | :replace(files) => for (language, times) in files {
      if not seen.add(language) or film.has(language) != (step is :replace(_)) { return none }
      after[language] = contents_of(language, times)
    }
    :rename(from, to) => {
      if film.has(to) { return none }
      after[to] = try after.swap_remove(from)
    }
    :remove(languages) => for language in languages { _ = try after.swap_remove(language) }
  }

  after
}

fn save_files(files: [(Language, Times)]) -> List<Path> {
  files.map(((language, times)) => {
    io.make_folders("given/{times.name}")
    path: Path = "given/{times.name}/{language.name}"
    io.save(path, contents_of(language, times))
    path
  })
}

fn request_for(step: Step) -> Request {
  match step {
    :add(files) => :add(save_files(files))
    :replace(files) => :replace(save_files(files))
    :rename(from, to) => :rename(from.name, to.name)
    :remove(languages) => :remove(languages.map(language => "{language.name}"))
  }
}

test "after any changes, the archive is what pack makes of a plain model's tracks" (
  steps: List<Step>,
  has_backup: Bool,
) {
  io.make_folders("model")
  pack("model", "film.subs", 1)
  pack("model", "model.subs", 1)
  backup: Path? = if has_backup { "undo.subs" } else { none }
  var model = Map<Language, List<u8>>(), replaced: List<u8>? = none
  for step in [Step.add([(:de, :late), (:en, :template)])] + steps {
    match model_after(model, step) {
      some(after) => {
        change("film.subs", request_for(step), 2, backup)
        model = after
        if has_backup { replaced = io.read("model.subs") }
      }
      none => expect change("film.subs", request_for(step), 2, backup) fails Problem { .. }
    }

    io.remove_tree("model")
    io.remove("model.subs")
    io.make_folders("model")
    for language, contents in model { io.save("model/{language.name}", contents) }
    pack("model", "model.subs", 1)
    expect io.read("film.subs") == io.read("model.subs")
    expect Fs.files.get("undo.subs") == replaced
  }
}

test "a new backup is as private as the archive, and an old one keeps its permissions" {
  _ = pack_film()
  file_details.chmod("film.subs", 0o600)
  change("film.subs", :remove(["notes"]), 1, "undo.subs")
  expect file_details.metadata_of(io.open("undo.subs")).mode == 0o600
  file_details.chmod("undo.subs", 0o640)
  change("film.subs", :remove(["de.srt"]), 1, "undo.subs")
  expect file_details.metadata_of(io.open("undo.subs")).mode == 0o640
}

fn remove_notes(backup: Path) -> List<Text> {
  problems_of(() => {
    change("film.subs", :remove(["notes"]), 1, backup)
    []
  })
}

test "a byte that can't be read can't be backed up, even if its track is going" {
  packed = pack_film()
  with Disk = BadSector { at: packed.size - 1 } {
    expect remove_notes("undo.subs") == [
      "film.subs: the system reported an error",
      "undo.subs: the backup couldn't be saved",
      "film.subs: it wasn't changed",
    ]
  }

  expect io.read("film.subs") == packed and io.list_names(".") == ["film", "film.subs"]
}

test "a killed save's file and the one that it was for can't be each other's backup" {
  packed = pack_film()
  temporary: Path = ".film.subs.db70219d4c357c50.saving~"
  io.save(temporary, packed)
  is_changed = each(true, false)
  target: Path = if is_changed { temporary } else { "film.subs" }
  backup: Path = if is_changed { "film.subs" } else { temporary }
  expect change(target, :remove(["notes"]), 1, backup) fails Problem { .. }
  expect io.read(target) == packed and io.read(backup) == packed
}

type Fault = kill | power_cut | disk_error

test "whatever fails, a backup is whole, and it's there if the archive has changed" {
  packed = pack_film()
  io.make_folders("backups")
  earlier: List<u8>? = each(none, copy "SUBS\u{2}, an earlier backup".bytes)
  if earlier is some(bytes) { io.save("backups/undo.subs", bytes) }

  (start, most_steps) = (Disk.changes_tried, 24)
  (fault, step) = (each(Fault.all), each(0..most_steps))
  match fault {
    :kill => Disk.snapshot_at = step
    :power_cut => Disk.power_loss_after = step
    :disk_error => Disk.failing_changes = [step]
  }

  problems = remove_notes("backups/undo.subs")
  expect Disk.changes_tried - start < most_steps
  if fault is :power_cut { Disk.restart(each(0..10)) }
  files = if Disk.has_snapshot() { Disk.at_snapshot().files } else { Disk.files }
  (backup, is_changed) = (files.get("backups/undo.subs"), files.get("film.subs") != packed)
  expect backup == packed or (backup == earlier and not is_changed)
  expect is_changed or Disk.has_snapshot() or not problems.is_empty()
}
