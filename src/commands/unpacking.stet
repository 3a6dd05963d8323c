// The command `unpack`, which restores an archive's tracks into a folder.

import file_changes { SaveBatch, SaveOptions }
import file_trees { is_unfinished }
import io
import /src/archive { Entry }
import /src/film { File }
import /src/problem { damaged_track }
import /src/source { Source, with_file_or_pipe }
import /src/workers { Workers, batch_size }

// Restores every track that it can, and returns a message for each of the others. `at_once` tracks
// are in memory, and each can have a core. `runs` is how many of these calls may be under way at
// the same time.
pub fn unpack(source: Path, folder: Path, at_once: Workers, runs: Workers = 1) -> List<Text> {
  // It only adds files, and can't replace or remove one.
  claim before SaveBatch.stage(_, _, _, options, _) { options.overwrite is :nothing }
  claim never uses files except [
    files.read,
    io.Folder.open_or_create,
    io.Folder.save_new,
    io.Folder.sync,
    file_changes.save_many,
    SaveBatch.stage,
    SaveBatch.commit,
  ]

  with_file_or_pipe(source, input => {
    entries = input.read_directory(source).sorted_by(entry => turn_of(entry.name))
    output = io.Folder.open_or_create(folder)

    // The tracks of a batch share their syncs. If a name is taken meanwhile, the batch only says
    // that one was, so they're all gone through again.
    size = batch_size(runs)
    restore_all(
      source, input, entries, output, at_once, size,
    ) catch io.Error { reason: :exists, .. } {
      restore_all(source, input, entries, output, at_once, size)
    }
  })
}

// A film's folder may have had the temporary file of a save that was killed. Saving a track removes
// the file with its temporary name, so that one has to come later. It begins with one more dot.
fn turn_of(name: Str) -> Size {
  if is_unfinished(name) { name.skip(0, ".") } else { 0 }
}

fn restore_all(
  source: Path,
  input: Source,
  entries: [Entry],
  output: io.Folder,
  at_once: Workers,
  size: Workers,
) -> List<Text> {
  file_changes.save_many((edit batch) => {
    var problems = List<Text>(), failures = List<Text>()
    film.unpack(
      entries,
      at_once,
      (offset, length) => input.salvage_part(offset, length, edit failures),
      (position, outcome) => {
        match outcome {
          :restored(file) => {
            // A track that's waiting in the batch may be using this name.
            if is_unfinished(file.name) { batch.commit() }
            add_track(edit batch, output, file) catch e { problems.push(e.unquoted()) }
          }
          :damaged(name, damage) => problems.push(damaged_track(source, name, damage))
        }

        if (position + 1) % size == 0 { batch.commit() }
      },
    )

    problems + failures
  })
}

fn add_track(edit batch: SaveBatch, folder: io.Folder, file: File) {
  if folder.exists(file.name) { return save_unless_taken(folder, file) }
  options = SaveOptions { mode: 0o666, overwrite: :nothing }
  batch.stage(folder, file.name, options, add => add(file.contents))
}

// A file that's already just right is no obstacle, so an unpack that was cut short can be run
// again.
fn save_unless_taken(folder: io.Folder, file: File) {
  folder.save_new(file.name, file.contents) catch e {
    if e.reason is not :exists or folder.read(file.name) != file.contents { fail e }
    folder.sync()
  }
}
