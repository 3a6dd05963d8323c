// The command line of subshare. It exits with 0 if all went well, 2 if the arguments are wrong, and
// 1 for any other problem.
import cli
import cores
import io
import system
import ./commands/catalog
import ./commands/changing { Request }
import ./commands/packing
import ./commands/printing
import ./commands/unpacking
import ./problem { problems_of }

// Compresses a film's subtitle tracks by sharing their timings.
type Command =
  | pack(folder: cli.File, archive: cli.File)                  // pack the tracks in a film's folder
  | unpack(archive: cli.File, folder: cli.File)                // restore all of an archive's tracks
  | get(archive: cli.File, track: Text)                        // print one track
  | list(archive: cli.File)                                    // show how each track is stored
  | add(archive: cli.File, files: Files, Changing)             // add each file as a track
  | replace(archive: cli.File, files: Files, Changing)         // give tracks new contents
  | rename(archive: cli.File, old: Text, new: Text, Changing)  // rename one track
  | remove(archive: cli.File, tracks: Tracks, Changing)        // drop tracks
  | pack_catalog(films: cli.File, archives: cli.File)          // pack each folder in FILMS
  | unpack_catalog(archives: cli.File, films: cli.File)        // unpack each archive in ARCHIVES

type Files = List<cli.File> where it.size > 0
type Tracks = List<Text> where it.size > 0

data Changing {
  backup: cli.File?,  // first save the archive there, as it was before this change
}

Command is cli.Cli
Changing is cli.Cli { backup as "--backup PATH" }

// Whatever the command, files are only changed by these three, whose own claims say how.
claim never uses files except [
  files.read,
  io.make_folders,
  packing.pack,
  unpacking.unpack,
  changing.change,
]

// Returns the problems that the command carried on after.
fn run(command: Command) -> List<Text> {
  match command {
    :pack(folder, archive) => packing.pack(folder.path(), archive.path(), cores.count())
    :unpack(archive, folder) =>
      return unpacking.unpack(archive.path(), folder.path(), cores.count())
    :get(archive, track) => printing.get(archive.path(), track)
    :list(archive) => return printing.list(archive.path())
    :add(archive, files, options) => change(archive, :add(paths_of(files)), options)
    :replace(archive, files, options) => change(archive, :replace(paths_of(files)), options)
    :rename(archive, from, to, options) => change(archive, :rename(from, to), options)
    :remove(archive, tracks, options) => change(archive, :remove(tracks), options)
    :pack_catalog(films, archives) => return catalog.pack(films.path(), archives.path())
    :unpack_catalog(archives, films) => return catalog.unpack(archives.path(), films.path())
  }

  []
}

fn paths_of(files: Files) -> List<Path> { files.map(file => file.path()) }

fn change(archive: cli.File, request: Request, options: Changing) {
  changing.change(archive.path(), request, cores.count(), options.backup?.path())
}

fn main() -> u8 {
  command = cli.read<Command>("subshare") catch e { return cli.report(e) }
  problems = problems_of(() => run(command))
  for problem in problems {
    _ = io.report(1, "subshare: {system.unquoted_line(problem)}")
  }

  if problems.is_empty() { 0 } else { 1 }
}
