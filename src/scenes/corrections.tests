// A film's folder and its archive are both corrected while a pack is running.
import io
import sim
import server/scenarios { read_file_bytes, run_command, write_file }
import /src/main {
  english, french, most_operations, on_host, saying, success, with_archive, with_or_without_locks,
}

// Pauses a pack before its nth file operation, while the folder is corrected and another command
// is run. Both have to succeed. Returns false if the pack ended first.
fn correct_during(pack: Str, n: Int, correct: concurrent fn() fails io.Error, other: Str) -> Bool {
  (first, second) = sim.pause_at_file_operation(
    n,
    5s,
    () => run_command(pack),
    _ => {
      on_host(correct)
      run_command(other)
    },
  )

  expect first == success and (second is none or (second == success and n < most_operations))
  second is not none
}

// What's done in the film's folder, and the command that then does the same to the archive.
table Correction | command: Str {
  replace        | "replace packed/film.subs films/film/en.srt"
  add            | "add packed/film.subs films/film/de.srt"
  remove_first   | "remove packed/film.subs en.srt"
  remove_last    | "remove packed/film.subs fr.vtt"
  rename         | "rename packed/film.subs fr.vtt ca.vtt"
  pack           | "pack films/film packed/film.subs"
  first_pack     | "pack-catalog films packed"         // There's no archive yet.
  revert         | "pack films/film packed/film.subs"  // The archive's bytes stay the same.
}

fn correct(how: Correction) {
  match how {
    :replace | :pack | :first_pack => io.save("films/film/en.srt", saying("Fixed"))
    :add => io.save("films/film/de.srt", saying("Hallo"))
    :remove_first => io.remove("films/film/en.srt")
    :remove_last => io.remove("films/film/fr.vtt")
    :rename => io.rename("films/film/fr.vtt", "films/film/ca.vtt")
    :revert => io.save("films/film/en.srt", english)
  }
}

fn reset_catalog(how: Correction) {
  on_host(() => {
    io.remove_tree("films")
    io.remove_tree("packed")
    io.make_folders("packed")
    if how is not :first_pack { io.copy_file("film.subs", "packed/film.subs") }
  })

  write_file("films/film/en.srt", if how is :revert { saying("Wrong") } else { english })
  write_file("films/film/fr.vtt", french)
}

test "a running pack doesn't undo a correction" with scenarios {
  with_archive(() => {
    is_corrected = correct_during(
      "pack film film.subs",
      each(1..=most_operations),
      () => io.save("film/en.srt", saying("Fixed")),
      "replace film.subs film/en.srt",
    )

    if is_corrected {
      expect run_command("get film.subs en.srt").stdout == saying("Fixed")
    }
  })
}

test "whenever a correction comes during a pack, the archive ends up like the folder"
    with scenarios {
  (pack, how) =
    (each("pack films/film packed/film.subs", "pack-catalog films packed"), each(Correction.all))
  with_archive(() => {
    with_or_without_locks()
    reset_catalog(how)
    on_host(() => correct(how))
    expect run_command("pack films/film expected.subs") == success
    for n in 1..=most_operations {
      reset_catalog(how)
      if not correct_during(pack, n, () => correct(how), how.command) { break }
      expect read_file_bytes("packed/film.subs") == read_file_bytes("expected.subs")
    }
  })
}
