// What `add`, `replace`, `rename` and `remove` do to whole tracks, and when they're refused.
import server/scenarios { check_all_or_nothing, read_file_bytes, run_command, write_file }
import /src/archive
import /src/main {
  damage, each_change, english, expect_change, expect_refused, failure, make_link, packed_from,
  read_archive, version_1, with_film, with_late_tracks, with_tracks,
}
import /src/samples { dialogue, subrip }

test "tracks are added under the last part of their paths, in any order" with scenarios {
  with_tracks(tracks => {
    write_file("film.subs", packed_from([]))
    for i, (name, contents) in tracks { write_file("late/{i}/{name}", contents) }
    expect_change("add film.subs late/2/fr.srt", [tracks[2]])
    expect_change("add film.subs late/3/notes ./late/0/en.srt late/0/../1/de.srt", tracks)
  })
}

test "any track can be replaced, even the master by one from another film" with scenarios {
  which = each(0..4)
  with_tracks(tracks => {
    var replaced = copy tracks
    replaced[which].1 = subrip(dialogue(2, 30), "Hi")
    write_file("fix/{tracks[which].0}", replaced[which].1)
    if each(false, true) { damage(tracks[which].0, entry => entry.words) }
    expect_change("replace film.subs fix/{tracks[which].0}", replaced)
  })
}

test "a name to add has to be free, one to replace has to be there, and neither may repeat"
    with scenarios {
  with_tracks(_ => {
    for path in ["a/en.srt", "a/it.srt", "b/en.srt", "b/it.srt"] { write_file(path, english) }
    expect_refused("add film.subs a/it.srt a/en.srt", [
      "film.subs: it already has a track named en.srt",
    ])
    expect_refused("replace film.subs a/en.srt a/it.srt", [
      "film.subs: it has no track named it.srt",
    ])
    expect_refused("add film.subs a/it.srt b/it.srt", [
      "film.subs: the same name is given twice: it.srt",
    ])
    expect_refused("replace film.subs a/en.srt b/en.srt", [
      "film.subs: the same name is given twice: en.srt",
    ])
    expect run_command(each("add film.subs", "replace film.subs")).exit_code == 2
  })
}

test "each file that can't be a track is named, and nothing is changed" with scenarios {
  with_tracks(_ => {
    write_file("late/it.srt", english)
    make_link("film.subs", "link.srt")

    (command, good) = each(("add", "late/it.srt"), ("replace", "film/en.srt"))
    expect_refused("{command} film.subs {good} none.srt late . ./film.subs link.srt", [
      "none.srt: no such file or folder",
      "late: it isn't a regular file",
      ".: it isn't a regular file",
      "./film.subs: it's the archive itself",
      "link.srt: it's the archive itself",
    ])
  })
}

test "any track can be renamed, to anywhere in the order" with scenarios {
  (which, name) = (each(0..4), each("a.srt", "EN.srt", "...", "-z", "é".repeat(127) + "z"))
  with_tracks(tracks => {
    var renamed = copy tracks
    renamed[which].0 = name
    expect_change("rename film.subs -- {tracks[which].0} {name}", renamed)
  })
}

test "a track is only renamed if it's there, and the new name is free and sound" with scenarios {
  with_tracks(_ => {
    expect_refused("rename film.subs DE.srt it.srt", ["film.subs: it has no track named DE.srt"])
    for name in ["de.srt", "notes"] {
      expect_refused("rename film.subs de.srt {name}", [
        "film.subs: it already has a track named {name}",
      ])
    }

    for name in ["", ".", "..", "a/b", "a/", "n".repeat(256), "é".repeat(128)] {
      expect_refused("rename film.subs de.srt '{name}'", [
        "film.subs: a name can't be empty, . or .., or have a slash or over 255 bytes: \"{name}\"",
      ])
    }

    expect run_command("rename film.subs de.srt").exit_code == 2
  })
}

test "any tracks can be removed, even the master or all of them" with scenarios {
  choice = each(1..16)
  with_tracks(tracks => {
    var names = List<Text>(), rest = List<(Text, List<u8>)>()
    for i, track in tracks {
      if (choice >> i) & 1 == 1 { names.push(track.0) } else { rest.push(track) }
    }

    expect_change("remove film.subs {names.join(" ")}", rest)
  })
}

test "nothing is removed unless each name is there exactly, and is given once" with scenarios {
  with_tracks(_ => {
    expect_refused("remove film.subs de.srt EN.srt fr ./notes", [
      "film.subs: it has no track named EN.srt",
      "film.subs: it has no track named fr",
      "film.subs: it has no track named ./notes",
    ])
    expect_refused("remove film.subs de.srt notes de.srt", [
      "film.subs: the same name is given twice: de.srt",
    ])
    expect run_command(each("remove film.subs", "remove")).exit_code == 2
  })
}

test "a change makes an archive from the first release a second-version one" with scenarios {
  with_film(() => {
    write_file("film.subs", version_1)
    names = archive.directory_in(version_1).map(entry => "{entry.name}")
    rest = names[1..].map(name => (name, run_command("get film.subs {name}").stdout.into_bytes()))
    expect_change("remove film.subs {names[0]}", rest)
  })
}

test "only an archive with a whole directory is changed" with scenarios {
  with_tracks(_ => {
    packed = read_archive("film.subs")
    write_file("cut.subs", packed[..20])
    write_file("empty.subs", "")
    (target, problem) = each(
      ("none.subs", "no such file or folder"),
      ("film", "it isn't a subtitle archive"),
      ("film/en.srt", "it isn't a subtitle archive"),
      ("empty.subs", "it isn't a subtitle archive"),
      ("cut.subs", "its directory is damaged"),
    )

    before = read_file_bytes(target)
    expect run_command("remove {target} en.srt") == failure("{target}: {problem}")
    expect read_file_bytes(target) == before
  })
}

test "whatever fails, a change is made whole or not at all" with scenarios {
  with_late_tracks(() => check_all_or_nothing(each(each_change)))
}
