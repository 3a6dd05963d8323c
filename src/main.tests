// These tests run the real main on a simulated machine. Those in scenes/ do too, a subject to a
// file, and share the helpers here.
import file_details
import io
import server/scenarios { CommandResult, read_file, read_file_bytes, run_command, write_file }
import ./archive
import ./samples { dialogue, retimed, reworked, subrip }

// Files to pack, and archives to read.

pub const english = """
  1
  00:00:01,000 --> 00:00:04,000
  Who's there?

  2
  00:00:02,500 --> 00:00:03,000
  - Me!

  3
  00:00:00,100 --> 00:00:00,900
  [knocking]
  """

pub const french = "WEBVTT\r\n\r\n00:01.000 --> 00:04.000 line:0\r\nQui est là ?\r\n"

pub fn saying(words: Str) -> Text { "1\n00:00:01,000 --> 00:00:02,000\n{words}\n" }

// The first is the master, which the next two lean on.
fn sample_tracks() -> List<(Text, List<u8>)> {
  template = dialogue(1, 40)
  [
    ("en.srt", subrip(template, "Hello")),
    ("de.srt", subrip(reworked(template, 1), "Hallo")),
    ("fr.srt", subrip(reworked(retimed(template, time => time + 2000), 2), "Salut")),
    ("notes", copy "None".bytes),
  ]
}

pub const empty_archive = "SUBS\u{2}\u{0}\u{0}\u{0}\u{0}\u{0}\u{0}\u{0}\u{0}"

pub const too_large: List<u8> = concat([
  "SUBS\u{2}\u{1a}\u{0}\u{0}\u{0}B|t\u{3}",
  "\u{6}en.srt\u{2}\u{1000}\u{7f}PPPP",
  [u8(0); 10],
])

pub const version_1: [u8] = embed "../test/golden/version-1.subs"

pub const each_change: List<Text> = [
  "add film.subs late/it.srt",
  "replace film.subs late/en.srt",
  "rename film.subs fr.vtt ca.vtt",
  "remove film.subs fr.vtt",
]

// Machines to start from.

pub fn with_film(scene: fn()) {
  scenarios.run(
    main,
    autostart: false,
    files: [("film/en.srt", english), ("film/fr.vtt", french)],
    scene,
  )
}

pub fn with_archive(scene: fn()) {
  with_film(() => {
    expect run_command("pack film film.subs") == success
    scene()
  })
}

pub fn with_late_tracks(scene: fn()) {
  with_archive(() => {
    write_file("late/it.srt", saying("Ciao"))
    write_file("late/en.srt", saying("Hi"))
    scene()
  })
}

pub fn with_tracks(scene: fn(List<(Text, List<u8>)>)) {
  with_film(() => {
    write_file("film.subs", packed_from(sample_tracks()))
    scene(sample_tracks())
  })
}

pub fn with_or_without_locks() {
  has_locks = each(true, false)
  scenarios.main_host().edit_disk(disk => { disk.has_flock = has_locks })
}

// Working with a machine's files.

pub fn on_host(action: fn() fails io.Error) {
  scenarios.main_host().run_function(() => action() catch e { panic("{e}") })
}

pub fn make_link(to: Path, at: Path) { on_host(() => file_details.make_symlink(to, at)) }

pub fn read_archive(path: Str) -> List<u8> { read_file_bytes(path) else panic("no archive") }

// What `pack` makes of a folder with just these tracks.
pub fn packed_from(tracks: [(Text, List<u8>)]) -> List<u8> {
  on_host(() => {
    for path in ["model", "model.subs"] { io.remove_tree("./{path}") }
    io.make_folders("model")
  })

  for (name, contents) in tracks { write_file("model/{name}", contents) }
  expect run_command("pack model model.subs") == success
  read_archive("model.subs")
}

// Flips a bit in one of a track's sections.
pub fn damage(name: Str, section: fn(archive.Entry) -> archive.Section) {
  var packed = read_archive("film.subs")
  entry =
    archive.directory_in(packed).first_where(entry => entry.name == name) else panic("no track")
  packed[section(entry).offset] ^= 1
  write_file("film.subs", packed)
}

// No command here makes as many file operations.
pub const most_operations = 150

// What a command should do.

pub const success = CommandResult {}

pub fn failure(message: Str) -> CommandResult {
  CommandResult { exit_code: 1, stderr: "subshare: {message}\n" }
}

pub fn refusal(archive: Str, missing: [Text]) -> CommandResult {
  var stderr = ""
  for name in missing {
    stderr.add("subshare: {archive}: {name}: it's missing from the folder\n")
  }

  stderr.add(
    "subshare: {archive}: it wasn't replaced. If that's meant, use `remove` or `rename` first\n"
  )
  CommandResult { exit_code: 1, stderr }
}

pub fn expect_change(command: Str, tracks: [(Text, List<u8>)]) {
  expect run_command(command) == success
  expect read_file_bytes("film.subs") == packed_from(tracks)
}

pub fn expect_refused(command: Str, problems: [Text]) {
  packed = read_file_bytes("film.subs")
  lines = problems.map(problem => "subshare: {problem}\n").join("")
  expect run_command(command)
    == CommandResult { exit_code: 1, stderr: "{lines}subshare: film.subs: it wasn't changed\n" }
  expect read_file_bytes("film.subs") == packed
}

test "a film comes back exactly, with its overlapping and misplaced cues" with scenarios {
  with_archive(() => {
    expect run_command("unpack film.subs out") == success
    expect read_file("out/en.srt") == english and read_file("out/fr.vtt") == french
  })
}

test "an archive from the first release can be listed, read and replaced" with scenarios {
  with_film(() => {
    write_file("old.subs", version_1)
    expect run_command("list old.subs").stdout.lines().size == 9
    expect run_command("unpack old.subs out") == success
    expect run_command("get old.subs 04-pal.srt").stdout == read_file("out/04-pal.srt")
    expect run_command("pack film old.subs").stderr.contains("04-pal.srt: it's missing")
    expect run_command("pack out old.subs") == success
  })
}

test "no subtitle file is replaced" with scenarios {
  with_archive(() => {
    expect run_command("unpack film.subs film") == success
    write_file("out/en.srt", "SUBS, edited")
    expect run_command("unpack film.subs out") == failure("out/en.srt: it already exists")
    expect run_command("pack film out/en.srt")
      == failure("out/en.srt: it exists and isn't an archive, so it wasn't replaced")
    expect run_command("pack film film/film.subs")
      == failure("film/film.subs: the output can't be inside the input")
    expect read_file("out/en.srt") == "SUBS, edited" and read_file("out/fr.vtt") == french
  })
}

test "an edited track outlasts an unpack, and an odd one a rename to a name with a dash"
    with scenarios {
  original = "\u{feff}1\r\n00:00:05,000 --> 00:00:09,000\r\nWho's there?\r\n\r\n"
    + "2\r\n00:00:06,500 --> 00:00:07,000\r\n- Me!\r\n\r\n"
    + "7\r\n00:00:01,000 --> 00:00:00,900\r\n[knocking]"
  translated = "WEBVTT\n\nNOTE relu\n\nporte\n00:05.000 --> 00:09.000 line:0\nQui est là ?\n\n"
    + "00:06.500 --> 00:00:07.000\n- Moi !\n"
  with_film(() => {
    write_file("film/en.srt", original)
    write_file("film/fr.vtt", translated)
    write_file("out/en.srt", "My own edit\n")
    expect run_command("pack film film.subs") == success
    expect run_command("unpack film.subs out") == failure("out/en.srt: it already exists")
    expect read_file("out/en.srt") == "My own edit\n" and read_file("out/fr.vtt") == translated
    expect run_command("pack out again.subs") == success
    expect run_command("get again.subs fr.vtt") == CommandResult { stdout: translated }

    expect run_command("rename film.subs -- en.srt -en.srt") == success
    expect_refused("remove film.subs --backup ./film.subs -- -en.srt", [
      "./film.subs: it's the archive itself",
      "./film.subs: the backup couldn't be saved",
    ])
    expect run_command("get film.subs -- -en.srt") == CommandResult { stdout: original }
    expect run_command("pack film film/film.subs")
      == failure("film/film.subs: the output can't be inside the input")
  })
}

test "wrong inputs are refused" with scenarios {
  with_film(() => {
    expect run_command("pack none film.subs") == failure("none: no such file or folder")
    expect run_command("unpack film/en.srt out")
      == failure("film/en.srt: it isn't a subtitle archive")
    write_file("film/extras/de.srt", "")
    expect run_command("pack film film.subs")
      == failure("film/extras: a film's folder may only hold files")
    expect read_file("film.subs") is none
    expect run_command("pack film").exit_code == 2
  })
}
