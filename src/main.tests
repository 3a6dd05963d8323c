// These tests run the real main on a simulated machine. Those in scenes/ do too, a subject to a
// file, and share the helpers here.
import file_changes
import file_details
import io
import sim
import tasks
import server/scenarios {
  CommandResult, check_concurrent, read_file, read_file_bytes, run_command, write_file,
}
import ./archive
import ./samples { dialogue, retimed, reworked, subrip }

// Files to pack, and archives to read.

pub const english = """
  1
  00:00:01,000 --> 00:00:04,000
  Who's there?

  2
  00:00:02,500 --> 00:00:03,000
  - Me!

  3
  00:00:00,100 --> 00:00:00,900
  [knocking]
  """

pub const french = "WEBVTT\r\n\r\n00:01.000 --> 00:04.000 line:0\r\nQui est là ?\r\n"

pub fn saying(words: Str) -> Text { "1\n00:00:01,000 --> 00:00:02,000\n{words}\n" }

// The first is the master, which the next two lean on.
fn sample_tracks() -> List<(Text, List<u8>)> {
  template = dialogue(1, 40)
  [
    ("en.srt", subrip(template, "Hello")),
    ("de.srt", subrip(reworked(template, 1), "Hallo")),
    ("fr.srt", subrip(reworked(retimed(template, time => time + 2000), 2), "Salut")),
    ("notes", copy "None".bytes),
  ]
}

pub const empty_archive = "SUBS\u{2}\u{0}\u{0}\u{0}\u{0}\u{0}\u{0}\u{0}\u{0}"

pub const too_large: List<u8> = concat([
  "SUBS\u{2}\u{1a}\u{0}\u{0}\u{0}B|t\u{3}",
  "\u{6}en.srt\u{2}\u{1000}\u{7f}PPPP",
  [u8(0); 10],
])

pub const version_1: [u8] = embed "../test/golden/version-1.subs"

pub const each_change: List<Text> = [
  "add film.subs late/it.srt",
  "replace film.subs late/en.srt",
  "rename film.subs fr.vtt ca.vtt",
  "remove film.subs fr.vtt",
]

// Machines to start from.

pub fn with_film(scene: fn()) {
  scenarios.run(
    main,
    autostart: false,
    files: [("film/en.srt", english), ("film/fr.vtt", french)],
    scene,
  )
}

pub fn with_archive(scene: fn()) {
  with_film(() => {
    expect run_command("pack film film.subs") == success
    scene()
  })
}

pub fn with_late_tracks(scene: fn()) {
  with_archive(() => {
    write_file("late/it.srt", saying("Ciao"))
    write_file("late/en.srt", saying("Hi"))
    scene()
  })
}

pub fn with_tracks(scene: fn(List<(Text, List<u8>)>)) {
  with_film(() => {
    write_file("film.subs", packed_from(sample_tracks()))
    scene(sample_tracks())
  })
}

pub fn with_or_without_locks() {
  has_locks = each(true, false)
  scenarios.main_host().edit_disk(disk => { disk.has_flock = has_locks })
}

// Working with a machine's files.

pub fn on_host(action: fn() fails io.Error) {
  scenarios.main_host().run_function(() => action() catch e { panic("{e}") })
}

pub fn make_link(to: Path, at: Path) { on_host(() => file_details.make_symlink(to, at)) }

pub fn read_archive(path: Str) -> List<u8> { read_file_bytes(path) else panic("no archive") }

// What `pack` makes of a folder with just these tracks.
pub fn packed_from(tracks: [(Text, List<u8>)]) -> List<u8> {
  on_host(() => {
    for path in ["model", "model.subs"] { io.remove_tree("./{path}") }
    io.make_folders("model")
  })

  for (name, contents) in tracks { write_file("model/{name}", contents) }
  expect run_command("pack model model.subs") == success
  read_archive("model.subs")
}

// Flips a bit in one of a track's sections.
pub fn damage(name: Str, section: fn(archive.Entry) -> archive.Section) {
  var packed = read_archive("film.subs")
  entry =
    archive.directory_in(packed).first_where(entry => entry.name == name) else panic("no track")
  packed[section(entry).offset] ^= 1
  write_file("film.subs", packed)
}

// No command here makes as many file operations.
pub const most_operations = 150

// What a command should do.

pub const success = CommandResult {}

pub fn failure(message: Str) -> CommandResult {
  CommandResult { exit_code: 1, stderr: "subshare: {message}\n" }
}

pub fn refusal(archive: Str, missing: [Text]) -> CommandResult {
  var stderr = ""
  for name in missing {
    stderr.add("subshare: {archive}: {name}: it's missing from the folder\n")
  }

  stderr.add(
    "subshare: {archive}: it wasn't replaced. If that's meant, use `remove` or `rename` first\n"
  )
  CommandResult { exit_code: 1, stderr }
}

pub fn expect_change(command: Str, tracks: [(Text, List<u8>)]) {
  expect run_command(command) == success
  expect read_file_bytes("film.subs") == packed_from(tracks)
}

pub fn expect_refused(command: Str, problems: [Text]) {
  packed = read_file_bytes("film.subs")
  lines = problems.map(problem => "subshare: {problem}\n").join("")
  expect run_command(command)
    == CommandResult { exit_code: 1, stderr: "{lines}subshare: film.subs: it wasn't changed\n" }
  expect read_file_bytes("film.subs") == packed
}

test "a film comes back exactly, with its overlapping and misplaced cues" with scenarios {
  with_archive(() => {
    expect run_command("unpack film.subs out") == success
    expect read_file("out/en.srt") == english and read_file("out/fr.vtt") == french
  })
}

test "an archive from the first release can be listed, read and replaced" with scenarios {
  with_film(() => {
    write_file("old.subs", version_1)
    expect run_command("list old.subs").stdout.lines().size == 9
    expect run_command("unpack old.subs out") == success
    expect run_command("get old.subs 04-pal.srt").stdout == read_file("out/04-pal.srt")
    expect run_command("pack film old.subs").stderr.contains("04-pal.srt: it's missing")
    expect run_command("pack out old.subs") == success
  })
}

test "no subtitle file is replaced" with scenarios {
  with_archive(() => {
    expect run_command("unpack film.subs film") == success
    write_file("out/en.srt", "SUBS, edited")
    expect run_command("unpack film.subs out") == failure("out/en.srt: it already exists")
    expect run_command("pack film out/en.srt")
      == failure("out/en.srt: it exists and isn't an archive, so it wasn't replaced")
    expect run_command("pack film film/film.subs")
      == failure("film/film.subs: the output can't be inside the input")
    expect read_file("out/en.srt") == "SUBS, edited" and read_file("out/fr.vtt") == french
  })
}

test "an edited track outlasts an unpack, and an odd one a rename to a name with a dash"
    with scenarios {
  original = "\u{feff}1\r\n00:00:05,000 --> 00:00:09,000\r\nWho's there?\r\n\r\n"
    + "2\r\n00:00:06,500 --> 00:00:07,000\r\n- Me!\r\n\r\n"
    + "7\r\n00:00:01,000 --> 00:00:00,900\r\n[knocking]"
  translated = "WEBVTT\n\nNOTE relu\n\nporte\n00:05.000 --> 00:09.000 line:0\nQui est là ?\n\n"
    + "00:06.500 --> 00:00:07.000\n- Moi !\n"
  with_film(() => {
    write_file("film/en.srt", original)
    write_file("film/fr.vtt", translated)
    write_file("out/en.srt", "My own edit\n")
    expect run_command("pack film film.subs") == success
    expect run_command("unpack film.subs out") == failure("out/en.srt: it already exists")
    expect read_file("out/en.srt") == "My own edit\n" and read_file("out/fr.vtt") == translated
    expect run_command("pack out again.subs") == success
    expect run_command("get again.subs fr.vtt") == CommandResult { stdout: translated }

    expect run_command("rename film.subs -- en.srt -en.srt") == success
    expect_refused("remove film.subs --backup ./film.subs -- -en.srt", [
      "./film.subs: it's the archive itself",
      "./film.subs: the backup couldn't be saved",
    ])
    expect run_command("get film.subs -- -en.srt") == CommandResult { stdout: original }
    expect run_command("pack film film/film.subs")
      == failure("film/film.subs: the output can't be inside the input")
  })
}

test "wrong inputs are refused" with scenarios {
  with_film(() => {
    expect run_command("pack none film.subs") == failure("none: no such file or folder")
    expect run_command("unpack film/en.srt out")
      == failure("film/en.srt: it isn't a subtitle archive")
    write_file("film/extras/de.srt", "")
    expect run_command("pack film film.subs")
      == failure("film/extras: a film's folder may only hold files")
    expect read_file("film.subs") is none
    expect run_command("pack film").exit_code == 2
  })
}

test "two unpacks at once leave every track whole" with scenarios {
  with_archive(() => {
    // A track that the other is in the middle of saving is reported as busy.
    check_concurrent("unpack film.subs out", "unpack film.subs out", busy: ["busy"])
  })
}

test "two packs at once act as if one ran after the other" with scenarios {
  with_archive(() => {
    write_file("other/de.srt", english)
    check_concurrent("pack film film.subs", "pack other film.subs")
  })
}

test "a track that's unpacked during a pack isn't replaced by the archive" with scenarios {
  with_archive(() => {
    write_file("out/notes", "")
    check_concurrent("pack film out/en.srt", "unpack film.subs out", busy: ["busy"])
  })
}

type Target = free | empty_file | archive | link_to_archive | link_to_nothing

test "of two packs at once that each add a track, one is refused" with scenarios {
  target = each(Target.all)
  with_film(() => {
    for path in ["base/en.srt", "one/en.srt", "one/de.srt", "two/en.srt", "two/sv.srt"] {
      write_file(path, english)
    }

    if target is :link_to_archive | :link_to_nothing { make_link("linked.subs", "film.subs") }

    if target is :empty_file { write_file("film.subs", "") }
    if target is :archive | :link_to_archive {
      expect run_command("pack base film.subs") == success
    }

    check_concurrent("pack one film.subs", "pack two film.subs")
  })
}

test "of three packs at once through a link to nothing, just one succeeds" with scenarios {
  with_film(() => {
    with_or_without_locks()
    make_link("linked.subs", "film.subs")

    names: List<Text> = ["de.srt", "en.srt", "sv.srt"]
    for name in names { write_file("only-{name}/{name}", english) }
    outcomes = simulate(only: [], () => {
      tasks.map(names, name => run_command("pack only-{name} film.subs"))
    })

    winner = outcomes.find(success) else panic("all were refused")
    expect outcomes.count(outcome => outcome == refusal("film.subs", [names[winner]])) == 2
    expect run_command("get film.subs {names[winner]}").stdout == english
  })
}

test "a change and another, or a pack, act as if one ran after the other" with scenarios {
  change = each(each_change)
  with_late_tracks(() => {
    with_or_without_locks()
    check_concurrent(change, each(each_change + ["pack film film.subs"]))
  })
}

test "a pack and a change that starts during it act as if one ran after the other" with scenarios {
  with_late_tracks(() => {
    write_file("film/de.srt", saying("Hallo"))
    check_concurrent(each("pack film film.subs", "pack late film.subs"), each(each_change))
  })
}

test "a command that reads sees the archive from before a change or after it" with scenarios {
  reader = each("get film.subs en.srt", "list film.subs", "unpack film.subs out")
  with_late_tracks(() => {
    change = "replace film.subs late/en.srt"
    if each(true, false) {
      check_concurrent(reader, change)
    } else {
      check_concurrent(change, reader)
    }
  })
}

test "the archive isn't added to itself, even while it's being replaced" with scenarios {
  with_late_tracks(() => {
    with_or_without_locks()
    check_concurrent("add film.subs film.subs", "remove film.subs fr.vtt")
  })
}

test "changes to different tracks at once all succeed, and none undoes another" with scenarios {
  with_tracks(tracks => {
    with_or_without_locks()
    write_file("late/it.srt", english)
    write_file("late/de.srt", french)
    lines: List<Text> = [
      "add film.subs late/it.srt",
      "replace film.subs late/de.srt",
      "rename film.subs fr.srt ca.srt",
      "remove film.subs en.srt",
      "pack late film.subs",
    ]
    outcomes = simulate(only: [], () => tasks.map(lines, line => run_command(line)))

    // Whenever its turn comes, the pack would lose the notes.
    expect outcomes[..4].all(outcome => outcome == success)
    expect outcomes[4].stderr.contains("notes: it's missing")
    expect read_file_bytes("film.subs") == packed_from([
      ("it.srt", copy english.bytes),
      ("de.srt", copy french.bytes),
      ("ca.srt", tracks[2].1),
      tracks[3],
    ])
  })
}

test "a change with a backup takes turns with others, whichever is refused" with scenarios {
  with_late_tracks(() => {
    with_or_without_locks()
    write_file("undo.subs", empty_archive)
    check_concurrent(
      "remove film.subs fr.vtt --backup undo.subs",
      each(
        "add film.subs late/it.srt",
        "add film.subs late/it.srt --backup undo.subs",
        "rename film.subs fr.vtt ca.vtt",
        "rename film.subs fr.vtt ca.vtt --backup other.subs",
        "remove film.subs en.srt --backup film.subs",
        "pack film film.subs",
      ),
    )
  })
}

test "a change takes turns with a command that's saving at its backup's path" with scenarios {
  change = "remove film.subs fr.vtt --backup out/b"
  with_late_tracks(() => {
    with_or_without_locks()
    write_file("out/notes", "")
    write_file("one/b", english)
    (first, other) = each(
      ("pack late out/b", "remove out/b it.srt"),
      ("pack late out/b", "remove out/b en.srt --backup film.subs"),
      ("pack one one.subs", "pack late out/b"),
      ("pack one one.subs", "unpack one.subs out"),
    )

    expect run_command(first) == success
    (paused, running) = if each(true, false) { (change, other) } else { (other, change) }
    check_concurrent(paused, running, busy: if other.starts_with("unpack") { ["busy"] } else { [] })
  })
}

test "the backups of changes at once are the archive's every state, one each" with scenarios {
  with_tracks(tracks => {
    with_or_without_locks()
    outcomes = simulate(only: [], () => {
      tasks.map(tracks, ((name, _)) => run_command("remove film.subs {name} --backup {name}.subs"))
    })

    expect outcomes.all(outcome => outcome == success)
    var left = copy tracks
    while not left.is_empty() {
      state = packed_from(left)
      next = left.find_where(((name, _)) => read_file_bytes("{name}.subs") == state)
        else panic("no backup has this state")
      _ = left.remove(next)
    }

    expect read_file_bytes("film.subs") == packed_from([])
  })
}

// Pauses a command before its nth file operation, while `action` does what another program might.
// Returns none if the command ended first.
fn run_interrupted(command: Str, n: Int, action: concurrent fn() fails io.Error) -> CommandResult? {
  (outcome, paused) = sim.pause_at_file_operation(
    n,
    1m,
    () => run_command(command),
    _ => {
      on_host(action)
      true
    },
  )

  expect paused is none or n < most_operations
  if paused is none { none } else { outcome }
}

fn point_link(to: Path) {
  file_details.make_symlink(to, "new-link")
  io.rename("new-link", "current.subs")
}

// The two films only have en.srt in common.
fn with_two_films(scene: fn()) {
  with_film(() => {
    write_file("sequel/en.srt", saying("Again"))
    write_file("sequel/de.srt", saying("Wieder"))
    expect run_command("pack film one.subs") == success
    expect run_command("pack sequel two.subs") == success
    make_link("one.subs", "current.subs")
    scene()
  })
}

test "a link that's switched during a change costs neither film its other tracks" with scenarios {
  with_two_films(() => {
    _ = run_interrupted("remove current.subs en.srt", each(1..=most_operations), () => {
      point_link("two.subs")
    })

    expect run_command("get one.subs fr.vtt").stdout == french
    expect run_command("get two.subs de.srt").stdout == saying("Wieder")
  })
}

// What another program may do, without taking any lock.
type Meddling = switch_link | move_archive | copy_archive | move_subtitles | take_backup_path

fn meddle(how: Meddling) {
  match how {
    :switch_link => point_link("two.subs")
    :move_archive => io.rename("two.subs", "one.subs")
    :copy_archive => file_changes.create("one.subs").add(io.read("two.subs"))
    :move_subtitles => io.rename("film/en.srt", "one.subs")
    :take_backup_path => io.rename("film/en.srt", "undo.subs")
  }
}

data Aftermath { exit_code: Int, archives: List<List<u8>?>, backup: List<u8>? }

fn aftermath(outcome: CommandResult) -> Aftermath {
  Aftermath {
    exit_code: outcome.exit_code,
    archives: [read_file_bytes("one.subs"), read_file_bytes("two.subs")],
    backup: read_file_bytes("undo.subs"),
  }
}

test "what another program does to a file comes before a command or after it" with scenarios {
  how = each(Meddling.all)
  command = each(
    "remove current.subs en.srt",
    "remove current.subs en.srt --backup undo.subs",
    "remove current.subs fr.vtt --backup undo.subs",
    "pack more current.subs",
  )

  with_two_films(() => {
    for name in ["en.srt", "fr.vtt"] { write_file("more/{name}", saying("Changed")) }
    start = aftermath(success)
    on_host(() => meddle(how))
    refused = aftermath(CommandResult { exit_code: 1 })
    meddled_first = aftermath(run_command(command))
    restore(start)
    outcome = run_command(command)
    on_host(() => meddle(how))
    meddled_last = aftermath(outcome)

    var unseen = 0, backed_up_in_vain = 0
    for n in 1..=most_operations {
      restore(start)
      found = aftermath(run_interrupted(command, n, () => meddle(how)) else break)
      if found == meddled_first or found == meddled_last { continue }

      // An archive that's overwritten as it's being read looks damaged.
      if how is :copy_archive and found == refused { continue }
      if found == Aftermath { ..meddled_first, backup: start.archives[0] }
          and found.exit_code == 1 {
        backed_up_in_vain += 1
      } else {
        unseen += 1
      }
    }

    // These are README.md's limits: just before a rename, and while the backup is put in its place.
    if how is :switch_link { expect unseen == 0 and backed_up_in_vain == 0 }
    expect unseen <= 1 and backed_up_in_vain <= 8
  })
}

fn restore(start: Aftermath) {
  write_file("film/en.srt", english)
  for i, path in ["one.subs", "two.subs"] {
    write_file(path, start.archives[i] else panic("no archive"))
  }

  on_host(() => {
    point_link("one.subs")
    io.remove("undo.subs")
  })
}

// Pauses a pack before its nth file operation, while the folder is corrected and another command
// is run. Both have to succeed. Returns false if the pack ended first.
fn correct_during(pack: Str, n: Int, correct: concurrent fn() fails io.Error, other: Str) -> Bool {
  (first, second) = sim.pause_at_file_operation(
    n,
    5s,
    () => run_command(pack),
    _ => {
      on_host(correct)
      run_command(other)
    },
  )

  expect first == success and (second is none or (second == success and n < most_operations))
  second is not none
}

test "a running pack doesn't undo a correction" with scenarios {
  with_archive(() => {
    is_corrected = correct_during(
      "pack film film.subs",
      each(1..=most_operations),
      () => io.save("film/en.srt", saying("Fixed")),
      "replace film.subs film/en.srt",
    )

    if is_corrected {
      expect run_command("get film.subs en.srt").stdout == saying("Fixed")
    }
  })
}

// What's done in the film's folder, and the command that then does the same to the archive.
table Correction | command: Str {
  replace        | "replace packed/film.subs films/film/en.srt"
  add            | "add packed/film.subs films/film/de.srt"
  remove_first   | "remove packed/film.subs en.srt"
  remove_last    | "remove packed/film.subs fr.vtt"
  rename         | "rename packed/film.subs fr.vtt ca.vtt"
  pack           | "pack films/film packed/film.subs"
  first_pack     | "pack-catalog films packed"         // There's no archive yet.
  revert         | "pack films/film packed/film.subs"  // The archive's bytes stay the same.
}

fn correct(how: Correction) {
  match how {
    :replace | :pack | :first_pack => io.save("films/film/en.srt", saying("Fixed"))
    :add => io.save("films/film/de.srt", saying("Hallo"))
    :remove_first => io.remove("films/film/en.srt")
    :remove_last => io.remove("films/film/fr.vtt")
    :rename => io.rename("films/film/fr.vtt", "films/film/ca.vtt")
    :revert => io.save("films/film/en.srt", english)
  }
}

test "whenever a correction comes during a pack, the archive ends up like the folder"
    with scenarios {
  (pack, how) =
    (each("pack films/film packed/film.subs", "pack-catalog films packed"), each(Correction.all))
  with_archive(() => {
    with_or_without_locks()
    reset_catalog(how)
    on_host(() => correct(how))
    expect run_command("pack films/film expected.subs") == success
    for n in 1..=most_operations {
      reset_catalog(how)
      if not correct_during(pack, n, () => correct(how), how.command) { break }
      expect read_file_bytes("packed/film.subs") == read_file_bytes("expected.subs")
    }
  })
}

fn reset_catalog(how: Correction) {
  on_host(() => {
    io.remove_tree("films")
    io.remove_tree("packed")
    io.make_folders("packed")
    if how is not :first_pack { io.copy_file("film.subs", "packed/film.subs") }
  })

  write_file("films/film/en.srt", if how is :revert { saying("Wrong") } else { english })
  write_file("films/film/fr.vtt", french)
}
