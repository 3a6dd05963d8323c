// Packing and unpacking many films at once.
import server/scenarios { read_file, run_command, write_file }
import /src/main { empty_archive, english, failure, success, with_film }

test "a catalog comes back, and one bad entry doesn't stop the rest" with scenarios {
  with_film(() => {
    for name in ["a", "b", "d"] { write_file("films/{name}/en.srt", "{english}{name}") }
    write_file("films/c", "")
    expect run_command("pack-catalog films packed") == failure("films/c: it isn't a folder")
    write_file("packed/notes", "")
    expect run_command("unpack-catalog packed out")
      == failure("packed/notes: its name doesn't end with .subs")
    for name in ["a", "b", "d"] { expect read_file("out/{name}/en.srt") == "{english}{name}" }
    expect run_command("pack-catalog films films/packed")
      == failure("films/packed: the output can't be inside the input")
  })
}

test "an archive whose name gives its film no folder is named" with scenarios {
  name = each(".subs", "..subs", "...subs")
  with_film(() => {
    write_file("packed/{name}", empty_archive)
    expect run_command("unpack-catalog packed out")
      == failure("packed/{name}: its name without .subs can't be a folder's")
  })
}

test "whatever an entry is called, a catalog goes on, and any problem names it" with scenarios {
  name = "{each("", ".", "..", "...", " ", "a")}{each(".subs", ".subs.subs", ".SUBS", "subs")}"
  with_film(() => {
    write_file("packed/{name}", each(empty_archive, "", english))
    expect run_command("pack film packed/z.subs") == success
    outcome = run_command("unpack-catalog packed out")
    expect outcome.stderr.lines().all(line => line.starts_with("subshare: packed/{name}: "))
    expect outcome.exit_code == Int(not outcome.stderr.is_empty())
    expect read_file("out/z/en.srt") == english
  })
}
