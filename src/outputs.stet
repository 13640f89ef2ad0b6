// Saves the command's outputs, and sees that none of them replaces an input or another output.
import cli
import file_details
import io
import ./failure { Failure }

pub type Content = depths | pools | flows | catchments

pub data Output { content: Content, file: cli.File }

pub fn refuse_overwrites(outputs: [Output], inputs: [cli.File]) fails Failure {
  for at, output in outputs {
    for input in inputs { check_apart(output.file, input) }
    for earlier in outputs[..at] { check_apart(output.file, earlier.file) }
  }
}

// Saves a file whole or not at all. `later` has the outputs that are still to be saved.
pub fn save(file: cli.File, later: [Output], write: fn(fn([u8]) fails io.Error) fails io.Error)
    fails Failure {
  io.save_or_print(file.path(), write) catch e { fail :write_failed("{e}") }

  // On a disk that ignores case, say, two new names can only be found to be one file once it
  // exists. `refuse_overwrites` finds any that existed before, so removing this one loses nothing.
  for other in reverse later {
    if io.is_same_file(other.file.path(), file.path()) catch e { fail :write_failed("{e}") } {
      io.remove(file_details.resolve_link(file.path())) catch e { fail :write_failed("{e}") }
      fail would_overwrite(other.file, file)
    }
  }
}

fn check_apart(output: cli.File, other: cli.File) fails Failure {
  is_same = output.text() == other.text()
    or (is_one_file(output.path(), other.path()) catch e { fail :bad_argument("{e}") })
  if is_same { fail would_overwrite(output, other) }
}

// Neither has to exist yet.
fn is_one_file(first: Path, second: Path) -> Bool fails io.Error {
  if io.stat(first) is not none or io.stat(second) is not none {
    return io.is_same_file(first, second)
  }

  lead_to_one_name(first, second) catch e {
    // No file can be made at such a path, and saving it will say so.
    if e.reason is :not_folder | :invalid | :denied { false } else { fail e }
  }
}

// Paths can't be compared, but two that are each within the other are the same.
fn lead_to_one_name(first: Path, second: Path) -> Bool fails io.Error {
  (one, other) = (file_details.resolve_link(first), file_details.resolve_link(second))
  io.is_within(one, other) and io.is_within(other, one)
}

fn would_overwrite(output: cli.File, other: cli.File) -> Failure {
  :bad_argument("saving {output.text()} would overwrite {other.text()}")
}
