// Reads the parts of an archive that a command asks for.

import io
import ./archive { Damage, Entry }
import ./bounds { max_section_size }
import ./problem { Problem }

// An archive in an open file, with the file's size, or one that has been read whole.
pub type Source = file(read io.File, Int) | loaded([u8])

pub fn Source.of(file: io.File) -> Source { :file(file, file.size()) }

// A pipe can't be read in parts, so all of it is loaded.
pub inline fn with_file_or_pipe<T: Owned, E>(path: Path, use: fn(Source) -> T fails E) -> T {
  if io.stat(path)?.kind is some(:file) {
    use(Source.of(io.open(path)))
  } else {
    use(:loaded(io.read(path)))
  }
}

pub fn Source.read_directory(self, path: Path) -> List<Entry> {
  @entries() catch Damage(damage) { fail Problem.at(path, damage.message) }
}

pub fn Source.entries(self) -> List<Entry> {
  archive.read_directory((offset, size) => @read_part(offset, size))
}

fn Source.read_part(self, offset: Size, size: Size) -> List<u8>? {
  match self {
    // The size comes from the archive, so it's tested before any memory is set aside for it.
    :file(_, file_size) if offset + size > file_size => none
    :file(file, _) => file.read_exact(offset, size)
    :loaded(bytes) => archive.part_of(bytes, offset, size)
  }
}

// A section that no track could have counts as missing, even if the archive is that large.
pub fn Source.read_section(self, offset: Size, size: Size) -> List<u8>? {
  if size > max_section_size { none } else { @read_part(offset, size) }
}

// What the disk can't read counts as missing, so that a bad sector doesn't cost the other tracks.
// The reason is added to `failures`.
pub fn Source.salvage_part(self, offset: Size, size: Size, edit failures: List<Text>) -> List<u8>? {
  @read_section(offset, size) catch e {
    failures.push_unique(e.unquoted())
    none
  }
}
