// Finds a standard stream that the outputs leave free, and prints the balance on it.
import cli
import io
import unix { Stderr }
import ./failure { Failure }
import ./outputs { Output }

pub type BalanceStream =
  | stdout
  | stderr
  // Both streams are this output's file, as on a terminal or after `2>&1`.
  | stderr_after(cli.File)

// This has to be asked before saving, which replaces a file that the shell has opened.
pub fn choose_stream(outputs: [Output]) -> BalanceStream fails Failure {
  files = outputs.map(output => output.file)
  printed = files.first_where(file => is_stream(file, "/dev/stdout")) else return :stdout
  for other in files {
    if other.text() != printed.text() and takes_stderr(other) {
      taken = "{printed.text()} is standard output and {other.text()} is standard error"
      fail :bad_argument("the balance has nowhere to go: {taken}")
    }
  }

  if takes_stderr(printed) { :stderr_after(printed) } else { :stderr }
}

pub fn print_balance(balance: Str, stream: BalanceStream) fails Failure {
  // It only succeeds once the stream has taken the whole balance.
  claim if succeeds and stream is :stdout { io.printed() == balance.bytes }
  claim if succeeds and stream is not :stdout { Stderr.write(balance.bytes) returned :done }

  // After `--pools out > out 2>&1`, the balance would go into a file that no longer has a name.
  if stream is :stderr_after(file) and not takes_stderr(file) {
    fail :write_failed("the balance was lost: saving {file.text()} replaced standard error")
  }

  if stream is :stdout {
    io.with_stdout(add => add(balance)) catch e { fail :write_failed("{e}") }
  } else if Stderr.write(balance) is :failed(reason) {
    fail :write_failed("{io.Error { path: "standard error", reason }}")
  }
}

// The balance can't spoil an output that's thrown away, even after `2> /dev/null`.
fn takes_stderr(output: cli.File) -> Bool fails Failure {
  output.text() != "/dev/null" and is_stream(output, "/dev/stderr")
}

fn is_stream(output: cli.File, stream: Path) -> Bool fails Failure {
  output.text() == stream.text()
    or (io.is_same_file(output.path(), stream) catch e { fail :bad_argument("{e}") })
}
