// linkcheck [--all | --plan] FILE
//
// Reads a release file and prints its report. This is the only module that uses ports.
import cli
import io
import system
import ./release_file { Refusal }
import ./report { Details, report }

// Tests a release's links against every app version in use. Exits with 1 if any link can open the
// wrong screen or none.
data Options {
  file: cli.FileOrDash,  // the release file, or - for standard input
  all: Bool,  // also list the patterns that open the right screen, and who isn't sent a link
  plan: Bool,  // for each link that fails, say which address each version should get
} where not (all and plan), "--plan can't be used with --all"

Options is cli.Cli { file as "FILE" }

fn Options.details(self) -> Details {
  if @plan { :plan } else if @all { :all } else { :failures }
}

table Exit    | code: u8 {
  passed      | 0
  links_fail  | 1
  bad_input   | 2
  output_lost | 3
}

// Prints the message on standard error, with any control characters escaped.
fn stop(exit: Exit, message: Str) -> u8 {
  io.report(exit.code, "linkcheck: {system.unquoted_line(message)}")
}

fn refusal_text(file: Str, refusal: Refusal) -> Text {
  place = if refusal.line is some(line) { "{file}:{line}" } else { "{file}" }
  "{place}: {refusal.message}"
}

fn main() -> u8 {
  // A refused file, an unchecked one or a failing link never exits as a clean release does.
  claim if release_file.read failed _ { result == 2 and report never called }
  claim after release_file.read(_) returned _ { report returned _ }
  claim every report(_, _) returned made {
    result == 3 or result == if made.failed_links > 0 { 1 } else { 0 }
  }

  options = cli.read<Options>("linkcheck") catch e { return cli.report(e) }
  input = io.reader_or_stdin(options.file.path()).read_all() catch e {
    return stop(:bad_input, "{e}")
  }

  release = release_file.read(input) catch refusal {
    return stop(:bad_input, refusal_text(options.file.text(), refusal))
  }

  found = report(release, options.details())
  io.with_stdout(print => print(found.text)) catch e {
    return stop(:output_lost, "the report is incomplete: {e}")
  }

  if found.failed_links > 0 { Exit.links_fail.code } else { Exit.passed.code }
}
