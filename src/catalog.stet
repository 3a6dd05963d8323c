// Packs or unpacks many films at once. A catalog has a folder for each film, and its packed form
// has an archive for each. A film with a problem doesn't stop the others, and its messages are
// returned.

import cores
import io
import ./commands { Problem, Workers }

const extension = ".subs"

pub fn pack(catalog: Path, output: Path) -> List<Text> {
  for_each_entry(catalog, output, (name, at_once) => {
    commands.pack("{catalog}/{name}", "{output}/{name}{extension}", at_once)
    []
  })
}

pub fn unpack(archives: Path, output: Path) -> List<Text> {
  for_each_entry(archives, output, (name, at_once) => {
    source: Path = "{archives}/{name}"
    film = name.strip_suffix(extension)
      else return ["{source.display()}: its name doesn't end with {extension}"]
    commands.unpack(source, "{output}/{film}", at_once)
  })
}

inline fn for_each_entry(
  input: Path,
  output: Path,
  convert: concurrent fn(Str, Workers) -> List<Text> fails Problem | io.Error,
) -> List<Text> {
  commands.check_apart(input, output)
  names = io.list_names(input)
  io.make_folders(output)

  // With fewer films than cores, a film's tracks share out the rest.
  at_once = cores.count().ceil_div(max(names.size, 1))
  cores
    .map(names, name => commands.problems_of(() => convert(name, at_once)))
    .flat_map(problems => problems)
}
