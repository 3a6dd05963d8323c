// Replaces an archive, once a copy of it is safely on disk.

import file_changes { Writer }
import file_details
import file_trees { is_unfinished }
import io
import ./problem { Problem }
import ./replacing { Found, StartAgain }

// The backup wasn't saved, and so the archive wasn't replaced.
pub data NotSaved { cause: Text }

// It has to be the caller's turn at the archive that's `held`.
pub fn replace_archive(target: Path, held: Found, packed: [u8], backup: Path) {
  // It writes nothing but those two files, each whole and synced.
  claim before file_changes.save_by_writer(path, durable, _) {
    durable and (path == target or path == backup)
  }

  claim before io.open_to_write(path, create, _) { path == backup and not create }
  claim never uses files except [
    files.read,
    replacing.save,
    Writer.add,
    Writer.sync,
    io.open_to_write,
    io.File.lock,
  ]

  claim if succeeds {
    file_changes.save_by_writer(target) returned _ and save_copy returned _
  }

  claim before replacing.save(path, expected, _, _) { path == backup or expected == held.stat }

  // Apart from the backup, it writes just `packed`, once. No later save takes that one's place.
  claim before save_copy(_, _, _) {
    Writer.add.calls.size == 1 and Writer.add(_, packed) returned _
  }

  claim after save_copy(_, _, _) returned _ { Writer.add never called }
  claim before file_changes.save_by_writer(_, _, _) { file_changes.save_by_writer never called }

  // Saving either file would clear the other away, if that were its temporary file.
  if has_temporary_name(target) or has_temporary_name(backup) {
    fail NotSaved { cause: "rename the temporary file of a save before using it with --backup" }
  }

  // allow(unused-provider): the backup's save takes its own turn, and expects its own file.
  replacing.save(target, held.stat, none, (edit writer) => {
    // The archive is only replaced if this succeeds, and so only once the backup has been saved.
    claim if succeeds { save_copy(target, _, backup) returned _ }

    // None of the backup's bytes go into the archive.
    claim if succeeds { writer.position() == (old writer).position() + packed.size }

    // This comes first, so that a change with no room on the disk doesn't cost the last backup.
    writer.add(packed)
    writer.sync()
    save_copy(target, held, backup) catch e {
      match e {
        io.Error(error) => fail NotSaved { cause: error.unquoted() }
        Problem(problem) => fail NotSaved { cause: problem.message }
        StartAgain(reason) => fail reason
      }
    }
  })
}

fn save_copy(target: Path, held: Found, backup: Path) {
  claim if succeeds { file_changes.save_by_writer(backup) returned _ }

  // It only replaces a file that it found to be replaceable, and never the archive.
  claim before replacing.save(path, expected, _, _) {
    replacing.was_replaceable(path, expected)
      and if expected is some(stat) { not stat.is_same_file(held.stat) }
  }

  if io.stat(backup) is some(stat) and stat.kind is not :file {
    fail Problem.at(backup, "it isn't a regular file, so it isn't an archive")
  }

  // The file there may be an archive that's being changed, so this takes a turn at it too.
  earlier = replacing.find_replaceable(backup)
  if earlier is some(found) {
    if found.stat.is_same_file(held.stat) { fail Problem.at(backup, "it's the archive itself") }
    if not found.take_turn(backup, 0s) { fail StartAgain.collided }
  }

  // A new backup is as private as the archive.
  new_mode = (file_details.metadata_of(held.file).mode & 0o777) | 0o600

  // allow(unused-provider): writing the draft needs nothing of `SavesInTurn`.
  replacing.save(backup, earlier?.stat, new_mode, (edit writer) => {
    held.file.read_with(chunk => writer.add(chunk))
    writer.sync()

    // This is the last chance to leave the earlier backup, if the archive can't be saved after all.
    if not held.is_at(target) { fail StartAgain.collided }
  })
}

// If the path leads nowhere, saving there says why.
fn has_temporary_name(path: Path) -> Bool {
  real_path = io.real_path(path) catch _ { return false }
  is_unfinished(real_path.cut_last('/').1 else real_path)
}
