// What went wrong, in the user's words.

import io
import ./archive { Damage }

// Something that stopped a command. Each cause gets a line of its own, since a long line is cut
// short.
pub data Problem { message: Text, causes: List<Text> = [] }

pub fn Problem.at(path: Path, reason: Str, take causes: List<Text> = []) -> Problem {
  Problem { message: message_about(path, reason), causes }
}

pub fn message_about(path: Path, reason: Str) -> Text { "{path.display()}: {reason}" }

pub fn damaged_track(path: Path, name: Str, damage: Damage) -> Text {
  message_about(path, "{name}: {damage.message}")
}

// Runs a command that returns the problems it carried on after, or else fails with one.
pub inline fn problems_of(command: fn() -> List<Text> fails Problem | io.Error) -> List<Text> {
  command() catch e {
    match e {
      Problem(problem) => problem.causes + [problem.message]
      io.Error(error) => [error.unquoted()]
    }
  }
}
