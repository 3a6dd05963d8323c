// Replaces an archive, once a copy of it is safely on disk.

import file_changes
import io
import ./archive
import ./bounds { max_track_size }
import ./formats

// The backup wasn't saved, and so the archive wasn't replaced.
pub data NotSaved { cause: Text }

// `names` are those of the film's tracks. The caller has to have its turn at the archive.
pub fn replace_archive(target: Path, packed: [u8], backup: Path, names: [Text]) {
  file_changes.save_by_writer(target, (edit writer) => {
    // This comes first, so that a change which the disk has no room for doesn't cost the last
    // backup.
    writer.add(packed)
    writer.sync()
    save_copy(target, backup, names) catch io.Error(e) { fail NotSaved { cause: e.unquoted() } }
  })
}

fn save_copy(target: Path, backup: Path, names: [Text]) {
  if io.is_same_file(backup, target) { fail refusal(backup, "it's the archive itself") }
  if io.stat(backup) is some(stat) {
    if stat.kind is not :file { fail refusal(backup, "it isn't a regular file") }
    if is_subtitle_file(backup, names) { fail refusal(backup, "it's a subtitle file") }
  }

  io.copy_file(target, backup)
}

fn refusal(backup: Path, reason: Str) -> NotSaved {
  NotSaved { cause: "{backup.display()}: {reason}" }
}

fn is_subtitle_file(path: Path, names: [Text]) -> Bool {
  file = io.open(path)
  if file.read_exact(0, archive.signature_size) is some(start) and is_signature(start) {
    return false
  }

  // It's the file behind any link that would be replaced.
  real_path = io.real_path(path)
  name = real_path.cut_last('/').1 else real_path
  if names.has(name) or formats.is_subtitle_name(name) { return true }
  formats.has_subtitles(file.reader(max_bytes: max_track_size).read_all())
}

fn is_signature(start: [u8]) -> Bool {
  _ = archive.read_signature(start) catch _ { return false }
  true
}
