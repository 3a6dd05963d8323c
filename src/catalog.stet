// Packs or unpacks many films at once. A catalog has a folder for each film, and its packed form
// has an archive for each. A film with a problem doesn't stop the others, and its messages are
// returned.

import cores
import io
import ./commands { Problem }

const extension = ".subs"

pub fn pack(catalog: Path, output: Path) -> List<Text> {
  for_each_entry(catalog, output, name => {
    commands.pack("{catalog}/{name}", "{output}/{name}{extension}")
    []
  })
}

pub fn unpack(archives: Path, output: Path) -> List<Text> {
  for_each_entry(archives, output, name => {
    source: Path = "{archives}/{name}"
    film = name.strip_suffix(extension)
      else return ["{source.display()}: its name doesn't end with {extension}"]
    commands.unpack(source, "{output}/{film}")
  })
}

inline fn for_each_entry(
  input: Path,
  output: Path,
  convert: concurrent fn(Str) -> List<Text> fails Problem | io.Error,
) -> List<Text> {
  commands.check_apart(input, output)
  names = io.list_names(input)
  io.make_folders(output)
  cores.map(names, name => commands.problems_of(() => convert(name))).flat_map(problems => problems)
}
