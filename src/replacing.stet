// Replaces a file in its turn, and only if it's still the one that a command looked at. If it
// isn't, the command starts again.

import file_changes { Writer }
import io
import system { At, OpenFile, Overwrite }
import tasks
import unix { FileInfo }
import ./archive
import ./problem { Problem }
import ./source { Source }

// Why an attempt was given up. It has saved nothing at its target.
pub table StartAgain | gives_way: Bool {
  // Another command had its turn first. That one has been waited for already.
  overtaken          | false

  // Another program is using a file that the save needs, or has replaced one during the save.
  collided           | true

  // A file has gone from the film's folder since that was listed. The `remove` or `rename` of its
  // track may be about to come.
  file_gone          | true
}

// Repeats an attempt for as long as it fails with `StartAgain`.
pub inline fn until_done(attempt: fn() fails StartAgain | Problem | io.Error) {
  started = Clock.monotonic()
  loop {
    attempt() catch StartAgain(reason) {
      if reason.gives_way { give_way(Clock.monotonic() - started) }
      continue
    }

    return
  }
}

// The pause is random, and grows with the time spent so far, so that of two commands that keep
// getting in each other's way, one soon has time to finish.
fn give_way(spent: Duration) {
  _ = tasks.sleep(Duration.from_ms(1 + Random.below(spent.ms().clamp(10, 10_000))))
}

// A file, as it was when it was opened. While it's open, no other file can be given its identity.
pub type Found { pub readonly file: io.File, pub readonly stat: io.Stat }

pub fn Found.at(path: Path) -> Found {
  file = io.open_to_write(path, create: false)
  stat = file.stat()
  Found { file, stat }
}

pub fn Found.source(self) -> Source { :file(@file, @stat.size) }

pub fn Found.is_at(self, path: Path) -> Bool { io.stat(path) == @stat }

// Commands take turns by locking the file that they replace, for as long as they keep it open. It
// returns false if the wait ran out, or that file was replaced meanwhile. On a disk with no locks
// they all go ahead, and `save` only lets the first of them finish.
pub fn Found.take_turn(self, path: Path, wait: Duration) -> Bool {
  @file.lock(wait) catch e {
    if e.reason is :busy { return false }
    if e.reason is not :unsupported { fail e }
  }

  @is_at(path)
}

// Returns none if nothing is there. A slip on the command line mustn't replace a subtitle file.
pub fn find_replaceable(path: Path) -> Found? {
  claim if succeeds and result is some(found) {
    any Found.at(at) returned opened { at == path and opened.stat == found.stat }
      and after Found.at(_) returned _ { is_replaceable returned true }
  }

  claim if succeeds and result is none { io.stat(path) returned none }

  stat = try io.stat(path)

  // No other file is even opened for writing.
  if stat.kind is :file and is_replaceable(io.open(path)) {
    found = Found.at(path)
    if is_replaceable(found.file) { return found }
  }

  fail Problem.at(path, "it exists and isn't an archive, so it wasn't replaced")
}

// Finds a file as `find_replaceable` does, and keeps other commands waiting while it's open.
pub fn find_in_turn(target: Path) -> Found? {
  claim if succeeds { was_replaceable(target, result?.stat) }

  loop {
    found = try find_replaceable(target)
    if found.take_turn(target, forever) { return found }
  }
}

pub spec fn was_replaceable(path: Path, expected: io.Stat?) -> Bool {
  any find_replaceable(at) returned found { at == path and found?.stat == expected }
}

fn is_replaceable(file: io.File) -> Bool {
  // It's empty, or it begins as an archive does.
  claim if succeeds and result {
    io.File.size returned 0 or any io.File.read_exact(_, at, _) returned some(start) {
      at == 0 and start.starts_with("SUBS")
    }
  }

  if file.size() == 0 { return true }
  start = file.read_exact(0, archive.signature_size) else return false
  _ = archive.read_signature(start) catch _ { return false }
  true
}

// Saves an archive whole, or else in place if the target is a stream.
pub fn save_archive(target: Path, expected: io.Stat?, packed: [u8]) {
  claim before save(path, replaced, _, _) { path == target and replaced == expected }
  claim never uses files except [files.read, save, Writer.add, io.save]

  // Whichever helper does the writing, it writes just `packed`, once, and only succeeds if it has.
  claim before Writer.add(_, written) { written == packed }
  claim before io.save(path, saved, _) { path == target and saved == packed }
  claim file_changes.save_by_writer.calls.size <= 1 and Writer.add.calls.size <= 1
  claim io.save.calls.size <= 1
  claim if succeeds {
    (file_changes.save_by_writer(target) returned _ and Writer.add returned _) or io.save returned _
  }

  save_whole(target, expected, packed) catch io.Error(e) {
    if is_stream(target, e) { io.save(target, packed) } else { fail e }
  }
}

fn save_whole(target: Path, expected: io.Stat?, packed: [u8]) {
  // allow(unused-provider): writing the draft needs nothing of `SavesInTurn`.
  save(target, expected, none, (edit writer) => {
    claim if succeeds {
      Writer.add.calls.size == 1 and Writer.add(_, packed) returned _
    }

    writer.add(packed)
  })
}

// A name such as /dev/stdout stays with one open file, so no other can be put in its place. Only
// trying that tells it from an ordinary file in /dev/shm.
fn is_stream(path: Path, refusal: io.Error) -> Bool {
  refusal.reason is :invalid and path.display().starts_with("/dev/")
}

// Saves what `fill` writes in place of the file that's expected, or else saves nothing. It doesn't
// wait for its turn at the name, since two changes may each hold what the other needs.
//
// `fill` is meant to go around the provider here, so each caller allows the warning about that.
pub fn save<E>(
  path: Path,
  expected: io.Stat?,
  new_mode: Int?,
  fill: fn(edit Writer) fails E | io.Error,
) {
  // Only `fill` chooses what's written.
  claim never uses files except [files.read, file_changes.save_by_writer, fill]

  var has_turn = false

  // allow(bypassed-provider): it only has to see the draft being made and put in place.
  with Disk = SavesInTurn { expected, new_mode } {
    file_changes.save_by_writer(path, (edit writer) => {
      has_turn = true
      fill(edit writer)
    }) catch io.Error(e) {
      // Later on, `busy` means something that won't pass, as that the file is a mount point.
      if e.reason is :busy and not has_turn { fail StartAgain.collided }
      if e.reason is :changed and io.stat(path) != expected { fail StartAgain.collided }
      fail e
    }
  }
}

// Has each save take the turn at its name that `replace_if_unchanged` does, which works even on a
// disk with no locks. No call in std lets a second file be saved during that turn.
//
// A path can lead elsewhere at any moment. So what's expected is looked for at `place`, which is
// the name in an open folder that the draft will be given.
type SavesInTurn { expected: io.Stat?, new_mode: Int?, place: At? = none }

SavesInTurn is Disk {
  forward open, open_like, open_to_change, open_above, save_target, draft_in_turn, draft_like
  forward create_to_replace, copy_range, read_at, read_at_yielding, sync
  forward sync_yielding, resize, reserve, truncate_and_reopen, size, stat_file, lock, is_locked
  forward sync_parent, unlink, keep_open, free_space, close, real_path

  fn draft(
    edit self,
    folder: OpenFile,
    name: [u8],
    overwrite: Overwrite,
    _mode: Int?,
  ) -> Disk.draft {
    claim never uses files except [files.read, Disk.draft_in_turn, Disk.unlink]

    @place = folder.entry(name)
    file = match take Disk.draft_in_turn(folder, name, overwrite, @new_mode) {
      :ok(file) => file
      :failed(reason) => return :failed(reason)
    }

    reason = @obstacle() else return :ok(file)
    _ = Disk.unlink(file)
    :failed(reason)
  }

  // It's spelled out, so that claims can say that the bytes are passed on as they are.
  fn write_at(self, file: OpenFile, at: Int, data: [u8]) -> Disk.write_at {
    claim never uses files except [Disk.write_at]
    claim before Disk.write_at(_, offset, written) { offset == at and written == data }
    claim Disk.write_at returned result

    Disk.write_at(file, at, data)
  }

  fn publish(self, draft: OpenFile, even_if_canceled: Bool, stays_open: Bool) -> Disk.publish {
    claim never uses files except [files.read, Disk.publish]

    if @obstacle() is some(reason) { return :failed(reason) }
    Disk.publish(draft, even_if_canceled, stays_open)
  }
}

// Returns none if the draft's place has just what's expected.
fn SavesInTurn.obstacle(self) -> system.FsError? {
  place = @place else panic("a save has no draft")
  current: io.Stat? = match FileInfo.stat(place, false) {
    :ok(unix.Metadata { kind, size, modified, device, inode, .. }) => io.Stat {
      kind,
      size,
      modified,
      device,
      inode,
    }
    :failed(:missing) => none
    :failed(reason) => return reason
  }

  if current == @expected { none } else { :changed }
}
