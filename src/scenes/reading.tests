// What `get`, `list` and `unpack` make of an archive that's whole.
import server/scenarios { CommandResult, check_all_or_nothing, run_command, write_file }
import /src/main { english, failure, french, success, with_archive, with_film }
import /src/samples { dialogue, retimed, reworked, subrip, timestamp }

test "one track can be printed" with scenarios {
  with_archive(() => {
    expect run_command("get film.subs fr.vtt") == CommandResult { stdout: french }
    expect run_command("get film.subs de.srt") == failure("film.subs: it has no track named de.srt")
    expect run_command("get film/en.srt en.srt")
      == failure("film/en.srt: it isn't a subtitle archive")
  })
}

test "the list says how each track follows the master" with scenarios {
  template = dialogue(1, 100)
  pal = retimed(
    template,
    time => (time * 24 + 12) / 25 + if time > template[49].end { 90_000 } else { 500 },
  )
  with_film(() => {
    write_file("film/en.srt", subrip(template, "Hello"))
    write_file("film/de.srt", subrip(pal, "Hallo"))
    write_file("film/es.srt", subrip(reworked(template, 1), "Hola"))
    expect run_command("pack film film.subs") == success
    expect run_command("list film.subs").stdout == """
      track   stored       file  words  timings  cues  kept  split  merged  new  scenes  ratio  offset
      de.srt  leaning      4192    147       19   100   100      0       0    0       2  24/25     500
      en.srt  master       4192    147      293   100
      es.srt  leaning      3968    146       53    97    75     16       6    0       1    1/1       0
      fr.vtt  independent    57     37        6     1

      """
  })
}

test "a copy of a track with a cue for each word is listed with every cue kept" with scenarios {
  times = [
    218, 659, 841, 1121, 1331, 1734, 2114, 2505, 2849, 3106, 3304, 3703, 3867, 4216, 4587, 4738,
    5116, 5402, 5669, 5871, 6183, 6348, 6509, 6672, 7099, 7253, 7598, 7858, 8224, 8388, 8808, 9071,
    9445, 9848, 10281, 10550, 10876, 11144, 11406, 11791, 12089, 12250, 12613, 13047, 13248, 13493,
    13794, 14005, 14325, 14731, 15097, 15506, 15753, 16058, 16353, 16803, 17208, 17616, 17967,
    18134, 18529,
  ]

  with_film(() => {
    for (name, delay) in [("en.srt", 0), ("late.srt", 500)] {
      cues = List.filled_by(
        60,
        i => "{timestamp(times[i] + delay)} --> {timestamp(times[i + 1] + delay)}\nword\n\n",
      )
      write_file("words/{name}", cues.join(""))
    }

    expect run_command("pack words words.subs") == success
    expect run_command("list words.subs").stdout == """
      track     stored   file  words  timings  cues  kept  split  merged  new  scenes  ratio  offset
      en.srt    master   2160     64       79    60
      late.srt  leaning  2160     64        9    60    60      0       0    0       1    1/1     500

      """
  })
}

test "an unpack that's cut short leaves no partial track, and can be run again" with scenarios {
  with_film(() => {
    write_file("single/en.srt", english)
    expect run_command("pack single single.subs") == success
    check_all_or_nothing("unpack single.subs out")
  })
}
