// Replaces an archive, once a copy of it is safely on disk.

import file_changes { Writer }
import file_details
import io
import system { OpenFile, Overwrite }
import ./commands { Problem }
import ./replacing { check_replaceable }

// The backup wasn't saved, and so the archive wasn't replaced.
pub data NotSaved { cause: Text }

// Another command is using the archive or the backup's path, or got there first. Nothing was saved.
pub data TurnTaken {}

// The caller has either locked the archive, or else gives what it must still hold as `expected`.
pub fn replace_archive(target: Path, expected: [u8]?, packed: [u8], backup: Path) {
  // It writes nothing but those two files, each whole and synced.
  claim before file_changes.save_by_writer(path, durable, _) {
    durable and (path == target or path == backup)
  }

  claim before io.open_to_write(path, create, _) { path == backup and not create }
  claim never uses files except [
    files.read,
    save_in_turn,
    Writer.add,
    Writer.sync,
    io.open_to_write,
    io.File.lock,
  ]

  claim if succeeds { file_changes.save_by_writer(target) returned _ }

  save_in_turn(target, none, (edit writer) => {
    // The archive is only replaced if this succeeds, and so only once the backup has been saved.
    claim if succeeds { save_copy(target, backup) returned _ }
    claim before save_copy(_, _) {
      Writer.add.calls.size == 1 and Writer.add(_, packed) returned _
    }

    claim after save_copy(_, _) returned _ { Writer.add never called }

    if expected is some(bytes) and io.read(target) != bytes { fail TurnTaken {} }

    // This comes first, so that a change with no room on the disk doesn't cost the last backup.
    writer.add(packed)
    writer.sync()
    save_copy(target, backup) catch io.Error(e) { fail NotSaved { cause: e.unquoted() } }
  })
}

fn save_copy(target: Path, backup: Path) {
  claim if succeeds { file_changes.save_by_writer(backup) returned _ }
  claim before save_in_turn(_, _, _) { io.is_same_file(backup, target) returned false }

  if io.is_same_file(backup, target) { fail refusal(backup, "it's the archive itself") }
  if io.stat(backup) is some(stat) and stat.kind is not :file {
    fail refusal(backup, "it isn't a regular file, so it isn't an archive")
  }

  // A new backup is as private as the archive.
  new_mode = (file_details.metadata_of(io.open(target)).mode & 0o777) | 0o600

  // The file there may be an archive that's being changed. Its lock has to outlast the save.
  var locked: io.File? = none
  save_in_turn(backup, new_mode, (edit writer) => {
    claim if succeeds { check_replaceable(backup) returned _ }

    check_replaceable(backup) catch Problem(problem) { fail NotSaved { cause: problem.message } }
    if io.stat(backup) is not none { locked = lock_now(backup) }
    io.open(target).read_with(chunk => writer.add(chunk))
  })

  _ = take locked
}

fn lock_now(path: Path) -> io.File {
  file = io.open_to_write(path, create: false)
  file.lock(0s) catch e {
    if e.reason is :busy { fail TurnTaken {} }
    if e.reason is not :unsupported { fail e }
  }

  file
}

// Saves what `fill` writes, or nothing if it fails. Like `lock_now` it doesn't wait for its turn,
// since two changes may each hold what the other needs.
fn save_in_turn(
  path: Path,
  new_mode: Int?,
  fill: fn(edit Writer) fails NotSaved | TurnTaken | io.Error,
) {
  var has_turn = false

  // Check warns that `fill` and the other file ports go around this provider. They're meant to.
  with Disk = SavesInTurn { new_mode } {
    file_changes.save_by_writer(path, (edit writer) => {
      has_turn = true
      fill(edit writer)
    }) catch io.Error(e) {
      // Later on, `busy` means something that won't pass, as that the file is a mount point.
      if e.reason is :busy and not has_turn { fail TurnTaken {} }
      fail e
    }
  }
}

// Has each save take the turn at its name that `replace_if_unchanged` does, which works even on a
// disk with no locks. No call in std lets a second file be saved during that turn.
type SavesInTurn { new_mode: Int? }

SavesInTurn is Disk {
  forward open, open_like, open_to_change, open_above, save_target, draft_in_turn, draft_like
  forward create_to_replace, publish, copy_range, read_at, read_at_yielding, write_at, sync
  forward sync_yielding, resize, reserve, truncate_and_reopen, size, stat_file, lock, is_locked
  forward sync_parent, unlink, keep_open, free_space, close, real_path

  fn draft(self, folder: OpenFile, name: [u8], overwrite: Overwrite, _mode: Int?) -> Disk.draft {
    match Disk.draft_in_turn(folder, name, overwrite, @new_mode) {
      :ok(file) => :ok(file)
      :failed(reason) => :failed(reason)
    }
  }
}

fn refusal(backup: Path, reason: Str) -> NotSaved {
  NotSaved { cause: "{backup.display()}: {reason}" }
}
