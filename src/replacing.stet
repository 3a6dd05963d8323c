// Which files an archive or a backup may replace.

import io
import ./archive
import ./commands { Problem }

// A slip on the command line mustn't replace a subtitle file with an archive.
pub fn check_replaceable(target: Path) {
  // It only passes if there's nothing there, an empty file, or one that begins as an archive does.
  claim if succeeds {
    any io.stat(path) returned found {
      path == target
        and if found is some(stat) {
          stat.kind is :file and (stat.size == 0 or has_signature(target) returned true)
        }
    }
  }

  stat = io.stat(target) else return
  if stat.kind is :file and stat.size == 0 { return }
  if stat.kind is not :file or not has_signature(target) {
    fail Problem {
      message: "{target.display()}: it exists and isn't an archive, so it wasn't replaced",
    }
  }
}

fn has_signature(path: Path) -> Bool {
  claim if succeeds and result {
    any io.File.read_exact(_, at, _) returned some(start) { at == 0 and start.starts_with("SUBS") }
  }

  start = io.open(path).read_exact(0, archive.signature_size) else return false
  _ = archive.read_signature(start) catch _ { return false }
  true
}
