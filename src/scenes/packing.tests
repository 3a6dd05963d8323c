// When `pack` replaces an archive, and when it refuses to.
import server/scenarios {
  CommandResult, check_all_or_nothing, read_file_bytes, run_command, write_file,
}
import /src/main { english, expect_change, refusal, saying, success, with_archive, with_film }

// The bits of `choice` say which of these names the folder gets. They're easily mixed up.
fn write_film(folder: Str, choice: Int) -> List<Text> {
  scenarios.main_host().edit_disk(disk => { disk.folders[folder] = true })
  var names = List<Text>()
  for i, name in ["EN.srt", "en.srt", "en.srt.bak"] {
    if (choice >> i) & 1 == 0 { continue }
    write_file("{folder}/{name}", saying(folder))
    names.push(name)
  }

  names
}

test "tracks may be changed or added, but not left out or renamed" with scenarios {
  with_film(() => {
    write_file("full/film/en.srt", saying("Hello"))
    write_file("full/film/fr.srt", saying("Bonjour"))
    expect run_command("pack-catalog full archives") == success

    write_file("part/film/en.srt", saying("Hi"))
    write_file("part/sequel/en.srt", saying("Again"))
    expect run_command("pack-catalog part archives") == refusal("archives/film.subs", ["fr.srt"])
    expect run_command("get archives/sequel.subs en.srt").stdout == saying("Again")

    write_file("renamed/en.srt", saying("Hi"))
    write_file("renamed/fr-FR.srt", saying("Bonjour"))
    expect run_command("pack renamed archives/film.subs")
      == refusal("archives/film.subs", ["fr.srt"])
    expect run_command("get archives/film.subs fr.srt")
      == CommandResult { stdout: saying("Bonjour") }

    write_file("more/de.srt", saying("Hallo"))
    write_file("more/en.srt", saying("Hello"))
    write_file("more/fr.srt", saying("Salut"))
    expect run_command("pack more archives/film.subs") == success
    expect run_command("get archives/film.subs fr.srt") == CommandResult { stdout: saying("Salut") }
  })
}

test "a replaced archive has just the new bytes, even if they're fewer" with scenarios {
  cue = "1\n00:00:03,000 --> 00:00:05,500\n"
  (en, fr, sv) = ("{cue}Evening\n", "{cue}Bonsoir\n", "{cue}God kväll\n")
  with_film(() => {
    write_file("first/en.srt", "{cue}Good evening to all of you, and welcome\n")
    write_file("first/fr.srt", fr)
    write_file("corrected/en.srt", en)
    write_file("corrected/fr.srt", fr)
    write_file("corrected/sv.srt", sv)
    expect run_command("pack first film.subs") == success
    expect run_command("pack corrected film.subs") == success
    expect run_command("get film.subs sv.srt") == CommandResult { stdout: sv }

    expect run_command("remove film.subs sv.srt") == success
    expect_change("rename film.subs fr.srt fr-CA.srt --backup undo.subs", [
      ("en.srt", copy en.bytes),
      ("fr-CA.srt", copy fr.bytes),
    ])
    expect run_command("get film.subs fr-CA.srt") == CommandResult { stdout: fr }
    expect run_command("get undo.subs en.srt") == CommandResult { stdout: en }
  })
}

test "an empty folder doesn't replace a full archive" with scenarios {
  with_archive(() => {
    packed = read_file_bytes("film.subs")
    scenarios.main_host().edit_disk(disk => { disk.folders["empty"] = true })
    expect run_command("pack empty film.subs") == refusal("film.subs", ["en.srt", "fr.vtt"])
    expect read_file_bytes("film.subs") == packed
  })
}

test "an archive is replaced by just those folders that have all of its names" with scenarios {
  with_film(() => {
    listed = write_film("before", each(0..8))
    present = write_film("after/film", each(0..8))
    write_file("packed/notes", "")
    expect run_command("pack before packed/film.subs") == success
    packed = read_file_bytes("packed/film.subs")

    outcome = run_command(each("pack after/film packed/film.subs", "pack-catalog after packed"))
    missing = listed.filter(name => not present.has(name))
    if missing.is_empty() {
      expect outcome == success
      for name in present {
        expect run_command("get packed/film.subs {name}").stdout == saying("after/film")
      }
    } else {
      expect outcome == refusal("packed/film.subs", missing)
      expect read_file_bytes("packed/film.subs") == packed
    }
  })
}

test "every missing track is named, however many there are" with scenarios {
  names = List.filled_by(40, i => "A.Film.With.A.Long.Title.2027.{i.zero_pad(2)}.srt")
  with_film(() => {
    for name in names { write_file("full/{name}", "") }
    expect run_command("pack full film.subs") == success
    expect run_command("pack film film.subs") == refusal("film.subs", names)
  })
}

test "whatever fails, the archive is the old one or the new one" with scenarios {
  with_archive(() => {
    write_file("film/de.srt", english)
    check_all_or_nothing("pack film film.subs")
  })
}
