// How damage is reported, and how a change mends it.
import server/scenarios { CommandResult, read_file, read_file_bytes, run_command, write_file }
import /src/archive
import /src/main {
  damage, each_change, empty_archive, english, expect_change, expect_refused, failure, read_archive,
  success, too_large, version_1, with_archive, with_film, with_late_tracks, with_tracks,
}
import /src/samples { dialogue, retimed, subrip, timestamp }

fn lost_with_master(name: Str) -> Text {
  "film.subs: {name}: the master's timings, which it leans on, are damaged"
}

// Sixteen cues that all say one word, `delay` milliseconds late.
fn greeting(word: Str, count: Int = 16, delay: Int = 0) -> Text {
  times = [
    (24_098, 29_389),
    (29_472, 35_252),
    (43_218, 48_809),
    (50_082, 51_022),
    (51_105, 56_450),
    (56_533, 61_218),
    (61_301, 63_367),
    (67_366, 69_441),
    (69_524, 70_481),
    (70_564, 76_239),
    (76_322, 77_409),
    (77_492, 83_197),
    (89_747, 94_077),
    (100_748, 106_307),
    (106_390, 110_217),
    (110_300, 112_246),
  ]
  List
    .filled_by(count, i => {
      "{i + 1}\n{timestamp(times[i].0 + delay)} --> {timestamp(times[i].1 + delay)}\n{word}\n"
    })
    .join("\n")
}

test "a damaged track is reported, and the others are restored" with scenarios {
  with_archive(() => {
    packed = read_archive("film.subs")
    write_file("film.subs", packed[..packed.size - 1])
    expect run_command("unpack film.subs out")
      == failure("film.subs: fr.vtt: its words are damaged")
    expect read_file("out/en.srt") == english and read_file("out/fr.vtt") is none
    expect run_command("get film.subs fr.vtt")
      == failure("film.subs: fr.vtt: its words are damaged")
    expect run_command("get film.subs en.srt") == CommandResult { stdout: english }
  })
}

test "a track that's listed as too large is called that, though it's damaged too" with scenarios {
  with_film(() => {
    write_file("film.subs", too_large)
    outcome = run_command(each("get film.subs en.srt", "unpack film.subs out", "list film.subs"))
    expect CommandResult { ..outcome, stdout: "" }
      == failure("film.subs: en.srt: it's too large, at over 100,000,000 bytes")
    expect not outcome.stdout.contains("en.srt") and read_file("out/en.srt") is none
  })
}

test "an archive whose header is zeros isn't taken for an empty film" with scenarios {
  damaged = each(
    "{empty_archive}\u{6}en.srt\u{0}(0026\u{4}PPPP\u{4}PPPPlostlost",
    "SUBS\u{1}{"\u{0}".repeat(9)}",
  )

  with_late_tracks(() => {
    write_file("film.subs", damaged)
    readers: List<Text> = ["list film.subs", "unpack film.subs out", "get film.subs en.srt"]
    for command in readers + each_change {
      expect run_command(command) == failure("film.subs: its directory is damaged")
      expect read_file("film.subs") == damaged
    }

    expect run_command("pack film film.subs") == success
  })
}

test "damaged tracks can be removed, but only all together" with scenarios {
  with_tracks(tracks => {
    damage("en.srt", entry => entry.timings)
    expect_refused("remove film.subs notes", [
      lost_with_master("de.srt"),
      "film.subs: en.srt: its timings are damaged",
      lost_with_master("fr.srt"),
    ])
    expect_refused("remove film.subs en.srt de.srt", [lost_with_master("fr.srt")])
    expect_change("remove film.subs fr.srt en.srt de.srt", tracks[3..])
  })
}

test "a master whose words are damaged is removed at no cost to the others" with scenarios {
  with_tracks(tracks => {
    damage("en.srt", entry => entry.words)
    expect_change("remove film.subs en.srt", tracks[1..])
  })
}

test "a damaged track isn't renamed" with scenarios {
  with_tracks(_ => {
    damage("de.srt", entry => entry.words)
    expect_refused("rename film.subs de.srt at.srt", ["film.subs: de.srt: its words are damaged"])
  })
}

test "a track that's listed as too large can be replaced or removed, but can't stay"
    with scenarios {
  with_film(() => {
    write_file("film.subs", too_large)
    expect_refused(each("add film.subs film/fr.vtt", "rename film.subs en.srt de.srt"), [
      "film.subs: en.srt: it's too large, at over 100,000,000 bytes",
    ])
    expect_change("replace film.subs film/en.srt", [("en.srt", copy english.bytes)])
    write_file("film.subs", too_large)
    expect_change("remove film.subs en.srt", [])
  })
}

test "a file with a damaged master's times brings back the tracks that lean on it" with scenarios {
  with_tracks(tracks => {
    damage("en.srt", entry => entry.timings)
    var mended = copy tracks
    mended[0].1 = subrip(dialogue(1, 40), each("Hello", "Corrected"))
    write_file("fix/en.srt", mended[0].1)
    expect_change("replace film.subs fix/en.srt", mended)
  })
}

test "replacing a damaged master brings back its tracks in a first-version archive" with scenarios {
  with_film(() => {
    write_file("film.subs", version_1)
    entries = archive.directory_in(version_1)
    master = entries.first_where(entry => entry.storage is :master) else panic("no master")
    expect entries.any(entry => entry.storage is :leaning)
    expect run_command("unpack film.subs out") == success
    expect run_command("pack out whole.subs") == success

    damage(master.name, entry => entry.timings)
    expect run_command("replace film.subs out/{master.name}") == success
    expect read_file_bytes("film.subs") == read_file_bytes("whole.subs")
  })
}

test "a damaged master isn't mended by other times, or by its own under another name"
    with scenarios {
  with_tracks(tracks => {
    damage("en.srt", entry => entry.timings)
    template = dialogue(1, 40)
    times = each(retimed(template, time => time + 1), template[1..], dialogue(2, 40), [])
    write_file("fix/en.srt", subrip(times, "Hello"))
    write_file("fix/notes", tracks[0].1)
    expect_refused("replace film.subs fix/notes fix/en.srt", [
      lost_with_master("de.srt"),
      lost_with_master("fr.srt"),
    ])
  })
}

test "a track with damage of its own isn't brought back, but can be replaced too" with scenarios {
  with_tracks(tracks => {
    damage("en.srt", entry => entry.timings)
    damage("de.srt", entry => entry.timings)
    for (name, contents) in tracks { write_file("fix/{name}", contents) }
    expect_refused("replace film.subs fix/en.srt", ["film.subs: de.srt: its timings are damaged"])
    expect_change("replace film.subs fix/en.srt fix/de.srt", tracks)
  })
}

test "a lost film is mended, added to, renamed and trimmed" with scenarios {
  with_film(() => {
    write_file(
      "film.subs",
      "SUBS\u{2}\u{17}\u{0}\u{0}\u{0}YTCt\u{6}en.srt\u{0}(0026\u{4}PPPP\u{4}PPPPlostlost",
    )
    write_file("fix/en.srt", greeting("Hello"))
    write_file("late/en.srt", greeting("Hi", 1))
    write_file("late/de.srt", greeting("Hallo"))
    write_file("late/fr.srt", greeting("Bonjour", delay: 2000))
    write_file("late/it.srt", greeting("Ciao", 2))

    expect_refused("add film.subs late/fr.srt", ["film.subs: en.srt: its timings are damaged"])
    expect run_command("replace film.subs fix/en.srt") == success
    expect_refused("add film.subs late/de.srt late/en.srt", [
      "film.subs: it already has a track named en.srt",
    ])
    expect run_command("add film.subs late/it.srt late/de.srt late/fr.srt") == success
    expect run_command("rename film.subs fr.srt fr-FR.srt") == success
    expect_refused("remove film.subs it.srt fr.srt", ["film.subs: it has no track named fr.srt"])
    expect run_command("remove film.subs de.srt") == success
    expect run_command("list film.subs").stdout == """
      track      stored   file  words  timings  cues  kept  split  merged  new  scenes  ratio  offset
      en.srt     master    630     51       59    16
      fr-FR.srt  leaning   662     54        9    16    16      0       0    0       1    1/1    2000
      it.srt     leaning    75     18        4     2     2      0       0    0       1    1/1       0

      """
  })
}
