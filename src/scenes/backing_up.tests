// What `--backup` saves, and which files it may replace.
import server/scenarios {
  CommandResult, check_all_or_nothing, read_file, read_file_bytes, run_command, write_file,
}
import /src/main {
  damage, each_change, empty_archive, english, expect_refused, failure, french, make_link,
  read_archive, saying, success, version_1, with_archive, with_film, with_late_tracks, with_tracks,
}
import /src/samples { dialogue, subrip }

fn expect_no_backup(change: Str, path: Str, reason: Str) {
  before = read_file_bytes(path)
  expect_refused("{change} --backup {path}", [
    "{path}: {reason}",
    "{path}: the backup couldn't be saved",
  ])
  expect read_file_bytes(path) == before
}

// It also checks that the option makes no difference to the archive.
fn expect_backup(change: Str) {
  before = read_archive("film.subs")
  expect run_command(change) == success
  after = read_file_bytes("film.subs")
  write_file("film.subs", before)
  expect run_command("{change} --backup undo.subs") == success
  expect read_file_bytes("undo.subs") == before and read_file_bytes("film.subs") == after
}

const not_replaced = "it exists and isn't an archive, so it wasn't replaced"

table Start     | bytes: Str {
  anything      | ""
  no_version    | "SUBS"
  first_version | "SUBS\u{1}"
  latest        | "SUBS\u{2}"
  unknown       | "SUBS\u{3}"
  subtitles     | english
}

table Spelling | file: Str {
  archive      | "undo.subs"
  track        | "en.srt"
  plain        | "cs.txt"
}

test "a backup undoes the last change that was made" with scenarios {
  with_film(() => {
    write_file("two/en.srt", saying("Hello"))
    write_file("two/fr.srt", saying("Bonjour"))
    write_file("fix/fr.srt", saying("Salut"))
    write_file("late/de.srt", saying("Hallo"))
    expect run_command("pack two film.subs") == success
    expect run_command("replace --backup undo.subs film.subs fix/fr.srt") == success
    expect_refused("rename film.subs fr.srt en.srt --backup undo.subs", [
      "film.subs: it already has a track named en.srt",
    ])
    expect run_command("get undo.subs fr.srt") == CommandResult { stdout: saying("Bonjour") }
    expect run_command("remove film.subs fr.srt --backup undo.subs") == success
    expect run_command("get undo.subs fr.srt") == CommandResult { stdout: saying("Salut") }
    expect_no_backup("add film.subs late/de.srt", "nowhere/undo.subs", "no such file or folder")
    expect run_command("get film.subs de.srt") == failure("film.subs: it has no track named de.srt")
  })
}

test "each change saves a backup, in place of an archive or an empty file" with scenarios {
  with_late_tracks(() => {
    if each(true, false) {
      write_file("undo.subs", each("", empty_archive, empty_archive + french))
    }

    expect_backup(each(each_change))
  })
}

test "a backup keeps the first version, damage and bytes after the last track" with scenarios {
  with_film(() => {
    write_file("film.subs", concat([version_1, each("", "Extra".repeat(30_000))]))
    if each(true, false) { damage("04-pal.srt", entry => entry.words) }
    expect_backup("remove film.subs 04-pal.srt")
  })
}

test "a change and its backup are both saved through links" with scenarios {
  with_archive(() => {
    make_link("film.subs", "current")
    make_link("undo.subs", "previous")
    for name in ["en.srt", "fr.vtt"] {
      before = read_file_bytes("film.subs")
      expect run_command("remove current {name} --backup previous") == success
      expect read_file_bytes("undo.subs") == before and read_file_bytes("film.subs") != before
    }
  })
}

test "--backup needs a path, and is only for changes" with scenarios {
  with_late_tracks(() => {
    for change in each_change {
      for option in ["--backup", "--backup=", "--backup ''"] {
        expect run_command("{change} {option}").exit_code == 2
      }
    }

    for command in [
      "pack film film.subs",
      "unpack film.subs out",
      "get film.subs en.srt",
      "list film.subs",
      "pack-catalog films packed",
      "unpack-catalog packed out",
    ] {
      expect run_command("{command} --backup undo.subs").exit_code == 2
    }
  })
}

test "a change that's refused saves no backup" with scenarios {
  with_tracks(_ => {
    if each(true, false) { write_file("undo.subs", empty_archive) }
    before = read_file_bytes("undo.subs")
    damage("de.srt", entry => entry.words)
    for change in [
      "add film.subs none.srt",
      "replace film.subs film/fr.vtt",
      "rename film.subs notes ..",
      "remove film.subs notes",
      "remove film/en.srt notes",
      "remove none.subs notes",
    ] {
      outcome = run_command("{change} --backup undo.subs")
      expect outcome.exit_code == 1 and outcome == run_command(change)
      expect read_file_bytes("undo.subs") == before
    }
  })
}

test "a change is refused if its backup can't be saved" with scenarios {
  with_late_tracks(() => {
    make_link("film.subs", "link.subs")
    change = each(each_change)
    for path in ["film.subs", "late/../film.subs", "link.subs"] {
      expect_no_backup(change, path, "it's the archive itself")
    }

    for path in ["late", "/dev/null"] {
      expect_no_backup(change, path, "it isn't a regular file, so it isn't an archive")
    }
  })
}

test "a backup doesn't replace a subtitle file" with scenarios {
  with_tracks(_ => {
    for path in ["other/ja.ass", "other/notes", "late/credits"] { write_file(path, "Anything") }
    write_file("other/en.txt", english)
    make_link("other/ja.ass", "link")
    for path in [
      "film/en.srt", "other/ja.ass", "other/en.txt", "other/notes", "late/credits", "link",
    ] {
      expect_no_backup("add film.subs late/credits", path, not_replaced)
    }

    expect_no_backup("remove film.subs notes", "other/notes", not_replaced)
  })
}

test "a track that's taken for the backup's path by a slip is kept" with scenarios {
  with_archive(() => {
    czech = each("\{0}\{25}Ahoj\n", english.replace("\n", "\r"))
    write_file("late/cs.txt", czech)
    write_file("late/pl.txt", "\{0}\{25}Witaj\n")
    expect_no_backup("add film.subs late/pl.txt", "late/cs.txt", not_replaced)

    write_file("undo", "")
    expect run_command("add film.subs late/cs.txt late/pl.txt --backup undo") == success
    expect run_command("get film.subs cs.txt") == CommandResult { stdout: czech }
  })
}

test "whatever a file holds and is called, it's only replaced if it's empty or an archive" (
  rest: List<u8>,
  start: Start,
  name: Spelling,
  writer: Int,
) with scenarios {
  contents = concat([start.bytes, rest])
  may_replace =
    contents.is_empty() or contents.starts_with("SUBS\u{1}") or contents.starts_with("SUBS\u{2}")
  path = "other/{name.file}"
  commands = each_change.map(change => "{change} --backup {path}") + ["pack film {path}"]
  with_late_tracks(() => {
    write_file(path, contents)
    outcome = run_command(commands[writer.floor_mod(commands.size)])
    if may_replace {
      expect outcome == success and read_file_bytes(path) != contents
    } else {
      expect outcome.exit_code == 1 and outcome.stderr.contains("{path}: {not_replaced}")
      expect read_file_bytes(path) == contents
    }
  })
}

test "a disk with no room for the change or its backup keeps the last backup" with scenarios {
  with_archive(() => {
    write_file("late/it.srt", subrip(dialogue(1, 100), "Ciao"))
    write_file("undo.subs", empty_archive)
    before = read_archive("film.subs")
    write_file("copy.subs", before)
    expect run_command("add copy.subs late/it.srt") == success
    after = read_archive("copy.subs")

    // The fake only counts the room that a command freed once the next one runs.
    _ = run_command("list film.subs")
    room = each(0, before.size, after.size)
    scenarios.main_host().edit_disk(disk => { disk.free_bytes = room })
    outcome = run_command("add film.subs late/it.srt --backup undo.subs")
    expect outcome.exit_code == 1 and outcome.stderr.contains("undo.subs") == (room == after.size)
    expect read_file("undo.subs") == empty_archive and read_file_bytes("film.subs") == before
  })
}

test "whatever fails, a change with a backup is made whole or not at all" with scenarios {
  with_late_tracks(() => {
    check_all_or_nothing(
      "{each(each_change)} --backup undo.subs",
      reads: ["list film.subs"],
      ignored_files: ["undo.subs"],
    )
  })
}
