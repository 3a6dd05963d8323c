// Commands that run at the same time.
import tasks
import server/scenarios { check_concurrent, read_file_bytes, run_command, write_file }
import /src/main {
  each_change, empty_archive, english, french, make_link, packed_from, refusal, saying, success,
  with_archive, with_film, with_late_tracks, with_or_without_locks, with_tracks,
}

type Target = free | empty_file | archive | link_to_archive | link_to_nothing

test "two packs at once act as if one ran after the other" with scenarios {
  with_archive(() => {
    write_file("other/de.srt", english)
    check_concurrent("pack film film.subs", "pack other film.subs")
  })
}

test "of two packs at once that each add a track, one is refused" with scenarios {
  target = each(Target.all)
  with_film(() => {
    for path in ["base/en.srt", "one/en.srt", "one/de.srt", "two/en.srt", "two/sv.srt"] {
      write_file(path, english)
    }

    if target is :link_to_archive | :link_to_nothing { make_link("linked.subs", "film.subs") }

    if target is :empty_file { write_file("film.subs", "") }
    if target is :archive | :link_to_archive {
      expect run_command("pack base film.subs") == success
    }

    check_concurrent("pack one film.subs", "pack two film.subs")
  })
}

test "of three packs at once through a link to nothing, just one succeeds" with scenarios {
  with_film(() => {
    with_or_without_locks()
    make_link("linked.subs", "film.subs")

    names: List<Text> = ["de.srt", "en.srt", "sv.srt"]
    for name in names { write_file("only-{name}/{name}", english) }
    outcomes = simulate(only: [], () => {
      tasks.map(names, name => run_command("pack only-{name} film.subs"))
    })

    winner = outcomes.find(success) else panic("all were refused")
    expect outcomes.count(outcome => outcome == refusal("film.subs", [names[winner]])) == 2
    expect run_command("get film.subs {names[winner]}").stdout == english
  })
}

test "two unpacks at once leave every track whole" with scenarios {
  with_archive(() => {
    // A track that the other is in the middle of saving is reported as busy.
    check_concurrent("unpack film.subs out", "unpack film.subs out", busy: ["busy"])
  })
}

test "a track that's unpacked during a pack isn't replaced by the archive" with scenarios {
  with_archive(() => {
    write_file("out/notes", "")
    check_concurrent("pack film out/en.srt", "unpack film.subs out", busy: ["busy"])
  })
}

test "a change and another, or a pack, act as if one ran after the other" with scenarios {
  change = each(each_change)
  with_late_tracks(() => {
    with_or_without_locks()
    check_concurrent(change, each(each_change + ["pack film film.subs"]))
  })
}

test "a pack and a change that starts during it act as if one ran after the other" with scenarios {
  with_late_tracks(() => {
    write_file("film/de.srt", saying("Hallo"))
    check_concurrent(each("pack film film.subs", "pack late film.subs"), each(each_change))
  })
}

test "a command that reads sees the archive from before a change or after it" with scenarios {
  reader = each("get film.subs en.srt", "list film.subs", "unpack film.subs out")
  with_late_tracks(() => {
    change = "replace film.subs late/en.srt"
    if each(true, false) {
      check_concurrent(reader, change)
    } else {
      check_concurrent(change, reader)
    }
  })
}

test "the archive isn't added to itself, even while it's being replaced" with scenarios {
  with_late_tracks(() => {
    with_or_without_locks()
    check_concurrent("add film.subs film.subs", "remove film.subs fr.vtt")
  })
}

test "changes to different tracks at once all succeed, and none undoes another" with scenarios {
  with_tracks(tracks => {
    with_or_without_locks()
    write_file("late/it.srt", english)
    write_file("late/de.srt", french)
    lines: List<Text> = [
      "add film.subs late/it.srt",
      "replace film.subs late/de.srt",
      "rename film.subs fr.srt ca.srt",
      "remove film.subs en.srt",
      "pack late film.subs",
    ]
    outcomes = simulate(only: [], () => tasks.map(lines, line => run_command(line)))

    // Whenever its turn comes, the pack would lose the notes.
    expect outcomes[..4].all(outcome => outcome == success)
    expect outcomes[4].stderr.contains("notes: it's missing")
    expect read_file_bytes("film.subs") == packed_from([
      ("it.srt", copy english.bytes),
      ("de.srt", copy french.bytes),
      ("ca.srt", tracks[2].1),
      tracks[3],
    ])
  })
}

test "a change with a backup takes turns with others, whichever is refused" with scenarios {
  with_late_tracks(() => {
    with_or_without_locks()
    write_file("undo.subs", empty_archive)
    check_concurrent(
      "remove film.subs fr.vtt --backup undo.subs",
      each(
        "add film.subs late/it.srt",
        "add film.subs late/it.srt --backup undo.subs",
        "rename film.subs fr.vtt ca.vtt",
        "rename film.subs fr.vtt ca.vtt --backup other.subs",
        "remove film.subs en.srt --backup film.subs",
        "pack film film.subs",
      ),
    )
  })
}

test "a change takes turns with a command that's saving at its backup's path" with scenarios {
  change = "remove film.subs fr.vtt --backup out/b"
  with_late_tracks(() => {
    with_or_without_locks()
    write_file("out/notes", "")
    write_file("one/b", english)
    (first, other) = each(
      ("pack late out/b", "remove out/b it.srt"),
      ("pack late out/b", "remove out/b en.srt --backup film.subs"),
      ("pack one one.subs", "pack late out/b"),
      ("pack one one.subs", "unpack one.subs out"),
    )

    expect run_command(first) == success
    (paused, running) = if each(true, false) { (change, other) } else { (other, change) }
    check_concurrent(paused, running, busy: if other.starts_with("unpack") { ["busy"] } else { [] })
  })
}

test "the backups of changes at once are the archive's every state, one each" with scenarios {
  with_tracks(tracks => {
    with_or_without_locks()
    outcomes = simulate(only: [], () => {
      tasks.map(tracks, ((name, _)) => run_command("remove film.subs {name} --backup {name}.subs"))
    })

    expect outcomes.all(outcome => outcome == success)
    var left = copy tracks
    while not left.is_empty() {
      state = packed_from(left)
      next = left.find_where(((name, _)) => read_file_bytes("{name}.subs") == state)
        else panic("no backup has this state")
      _ = left.remove(next)
    }

    expect read_file_bytes("film.subs") == packed_from([])
  })
}
