// Packs or unpacks many films at once. A catalog has a folder for each film, and its packed form
// has an archive for each. A film with a problem doesn't stop the others, and its messages are
// returned.

import cores
import io
import /src/archive { Name }
import /src/problem { Problem, problems_of }
import /src/workers { Workers }
import ./packing
import ./unpacking

const extension = ".subs"

pub fn pack(catalog: Path, output: Path) -> List<Text> {
  for_each_entry(catalog, output, threads_with(cores.count().ceil_div(4)), (name, at_once) => {
    packing.pack("{catalog}/{name}", "{output}/{name}{extension}", at_once)
    []
  })
}

pub fn unpack(archives: Path, output: Path) -> List<Text> {
  threads = threads_with(cores.count())
  for_each_entry(archives, output, threads, (name, at_once) => {
    source: Path = "{archives}/{name}"
    stem = name.strip_suffix(extension)
      else fail Problem.at(source, "its name doesn't end with {extension}")
    film =
      Name.of(stem) else fail Problem.at(source, "its name without {extension} can't be a folder's")
    unpacking.unpack(source, "{output}/{film}", at_once, threads)
  })
}

// Spare threads give the cores work while others wait for the disk, as unpacking often does.
fn threads_with(spare: Int) -> Int {
  min(cores.count() + min(spare, 8), min(workers.most_runs(), 256))
}

inline fn for_each_entry(
  input: Path,
  output: Path,
  threads: Int,
  convert: concurrent fn(Str, Workers) -> List<Text> fails Problem | io.Error,
) -> List<Text> {
  packing.check_apart(input, output)
  names = io.list_names(input)
  io.make_folders(output)

  // With fewer films than cores, a film's tracks share out the rest.
  at_once = cores.count().ceil_div(max(names.size, 1))
  if at_once == 1 { cores.at_most(1) }
  with Queue = Progress { problems: List.filled(names.size, []) } {
    cores.each(min(names.size, threads), _ => {
      while Queue.take_next() is some(i) {
        Queue.report(i, problems_of(() => convert(names[i], at_once)))
      }
    })

    Queue.all_problems()
  }
}

// How many films have been started, and each one's problems.
type Progress { started: Size = 0, problems: List<List<Text>> }

locked port Queue = Progress { take_next, report, all_problems }

fn Progress.take_next(edit self) -> Size? {
  if @started >= @problems.size { return none }
  @started += 1
  @started - 1
}

fn Progress.report(edit self, film: Size, take problems: List<Text>) { @problems[film] = problems }

fn Progress.all_problems(self) -> List<Text> { @problems.flatten() }
