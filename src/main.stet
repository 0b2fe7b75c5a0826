// The command line, and all reading and writing of files.
import cli
import io
import printf
import system
import ./approved { ApprovedList }
import ./list_csv
import ./marking { Entry }
import ./script
import ./tags

// Files are only written by `io.update`, which replaces one all at once.
claim never uses files except [files.read, io.update]

// Adds pronunciation hints to emergency phone scripts.
data Options { command: Command }

type Command =
  | mark(scripts: Scripts, Mark)  // add tags to the scripts, and list what's unresolved
  | strip(scripts: Scripts)       // remove the inserted tags

data Mark {
  list: cli.File,  // the approved pronunciation list, in CSV
  dry_run: Bool,   // list what's unresolved, and change nothing
  readings: Bool,  // also list each tag that's inserted
}

type Scripts = List<cli.File> where it.size > 0

Options is cli.Cli { command as "COMMAND" }
Mark is cli.Cli { list as "--list FILE" }

// The exit codes. A run ends with the highest of its scripts'.
const done: u8 = 0
const needs_review: u8 = 1
const failed: u8 = 2

fn report_line(file: cli.File, line: Int, message: Str) -> u8 {
  io.report(failed, "saymark: {system.unquoted_line("{file.text()}:{line}: {message}")}")
}

fn mark_file(path: Path, list: ApprovedList, options: Mark) -> List<Entry> {
  claim if options.dry_run { io.update never called }

  if options.dry_run {
    return marking.mark(io.read(path), list, options.readings).report
  }

  var report = List<Entry>()
  io.update(path, contents => {
    marked = marking.mark(contents else fail io.error(path, :missing), list, options.readings)
    report = marked.report
    marked.contents
  })

  report
}

fn entry_line(file: cli.File, list_file: cli.File, entry: Entry) -> Text {
  message = entry.message(list_file.text())
  printf.replace_control_chars("{file.text()}:{entry.line}: {message}") + "\n"
}

// Other ways to print would end the run at a closed pipe, and leave later scripts unmarked.
fn print_report(file: cli.File, list_file: cli.File, report: [Entry]) {
  // Every finding and reading is printed, once and in order.
  claim if succeeds {
    io.printed() == report.flat_map(entry => entry_line(file, list_file, entry).bytes)
  }

  for entry in report { io.write_stdout(entry_line(file, list_file, entry)) }
}

fn mark_script(file: cli.File, list: ApprovedList, options: Mark) -> u8 {
  // It only says that all is settled if there's no finding, and it prints the whole report.
  claim if result < failed {
    any mark_file(_, _, _) returned found {
      (every entry in found { entry.outcome is :reading(_) }) == (result == done)
        and print_report(report: found) returned _
    }
  }

  report = mark_file(file.path(), list, options) catch e {
    return match e {
      script.Malformed(fault) => report_line(file, fault.line, fault.problem.message)
      io.Error(fault) => io.report(failed, "saymark: {fault}")
    }
  }

  print_report(file, options.list, report) catch e {
    return io.report(failed, "saymark: output was lost: {e}")
  }

  if report.any(entry => entry.outcome is :finding(_)) { needs_review } else { done }
}

fn mark_scripts(files: [cli.File], options: Mark) -> u8 {
  claim if options.dry_run { io.update never called }

  // A later script's success never hides an earlier one's findings or error.
  claim every mark_script(_, _, _) returned exit_code { exit_code <= result }

  list = list_csv.parse(io.read_text(options.list.path())) catch e {
    return match e {
      list_csv.BadList(fault) => report_line(options.list, fault.line, fault.message)
      io.Error(fault) => io.report(failed, "saymark: {fault}")
    }
  }

  for_each_script(files, file => mark_script(file, list, options))
}

fn strip_script(file: cli.File) -> u8 {
  path = file.path()
  io.update(path, contents => {
    tags.remove_inserted(contents else fail io.error(path, :missing))
  }) catch e {
    return io.report(failed, "saymark: {e}")
  }

  done
}

// One bad script doesn't hold up the others.
fn for_each_script(files: [cli.File], handle: fn(cli.File) -> u8) -> u8 {
  var exit_code = done
  for file in files { exit_code = max(exit_code, handle(file)) }
  exit_code
}

fn main() -> u8 {
  options = cli.read<Options>("saymark") catch e { return cli.report(e) }
  match options.command {
    :mark(scripts, mark) => mark_scripts(scripts, mark)
    :strip(scripts) => for_each_script(scripts, strip_script)
  }
}
