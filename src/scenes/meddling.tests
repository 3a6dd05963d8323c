// Another program moves a file or switches a link while a command is running.
import file_changes
import file_details
import io
import sim
import server/scenarios { CommandResult, read_file_bytes, run_command, write_file }
import /src/main {
  english, french, make_link, most_operations, on_host, saying, success, with_film,
}

// Pauses a command before its nth file operation, while `action` does what another program might.
// Returns none if the command ended first.
fn run_interrupted(command: Str, n: Int, action: concurrent fn() fails io.Error) -> CommandResult? {
  (outcome, paused) = sim.pause_at_file_operation(
    n,
    1m,
    () => run_command(command),
    _ => {
      on_host(action)
      true
    },
  )

  expect paused is none or n < most_operations
  if paused is none { none } else { outcome }
}

fn point_link(to: Path) {
  file_details.make_symlink(to, "new-link")
  io.rename("new-link", "current.subs")
}

// The two films only have en.srt in common.
fn with_two_films(scene: fn()) {
  with_film(() => {
    write_file("sequel/en.srt", saying("Again"))
    write_file("sequel/de.srt", saying("Wieder"))
    expect run_command("pack film one.subs") == success
    expect run_command("pack sequel two.subs") == success
    make_link("one.subs", "current.subs")
    scene()
  })
}

// What another program may do, without taking any lock.
type Meddling = switch_link | move_archive | copy_archive | move_subtitles | take_backup_path

fn meddle(how: Meddling) {
  match how {
    :switch_link => point_link("two.subs")
    :move_archive => io.rename("two.subs", "one.subs")
    :copy_archive => file_changes.create("one.subs").add(io.read("two.subs"))
    :move_subtitles => io.rename("film/en.srt", "one.subs")
    :take_backup_path => io.rename("film/en.srt", "undo.subs")
  }
}

data Aftermath { exit_code: Int, archives: List<List<u8>?>, backup: List<u8>? }

fn aftermath(outcome: CommandResult) -> Aftermath {
  Aftermath {
    exit_code: outcome.exit_code,
    archives: [read_file_bytes("one.subs"), read_file_bytes("two.subs")],
    backup: read_file_bytes("undo.subs"),
  }
}

fn restore(start: Aftermath) {
  write_file("film/en.srt", english)
  for i, path in ["one.subs", "two.subs"] {
    write_file(path, start.archives[i] else panic("no archive"))
  }

  on_host(() => {
    point_link("one.subs")
    io.remove("undo.subs")
  })
}

test "a link that's switched during a change costs neither film its other tracks" with scenarios {
  with_two_films(() => {
    _ = run_interrupted("remove current.subs en.srt", each(1..=most_operations), () => {
      point_link("two.subs")
    })

    expect run_command("get one.subs fr.vtt").stdout == french
    expect run_command("get two.subs de.srt").stdout == saying("Wieder")
  })
}

test "what another program does to a file comes before a command or after it" with scenarios {
  how = each(Meddling.all)
  command = each(
    "remove current.subs en.srt",
    "remove current.subs en.srt --backup undo.subs",
    "remove current.subs fr.vtt --backup undo.subs",
    "pack more current.subs",
  )

  with_two_films(() => {
    for name in ["en.srt", "fr.vtt"] { write_file("more/{name}", saying("Changed")) }
    start = aftermath(success)
    on_host(() => meddle(how))
    refused = aftermath(CommandResult { exit_code: 1 })
    meddled_first = aftermath(run_command(command))
    restore(start)
    outcome = run_command(command)
    on_host(() => meddle(how))
    meddled_last = aftermath(outcome)

    var unseen = 0, backed_up_in_vain = 0
    for n in 1..=most_operations {
      restore(start)
      found = aftermath(run_interrupted(command, n, () => meddle(how)) else break)
      if found == meddled_first or found == meddled_last { continue }

      // An archive that's overwritten as it's being read looks damaged.
      if how is :copy_archive and found == refused { continue }
      if found == Aftermath { ..meddled_first, backup: start.archives[0] }
          and found.exit_code == 1 {
        backed_up_in_vain += 1
      } else {
        unseen += 1
      }
    }

    // These are README.md's limits: just before a rename, and while the backup is put in its place.
    if how is :switch_link { expect unseen == 0 and backed_up_in_vain == 0 }
    expect unseen <= 1 and backed_up_in_vain <= 8
  })
}
