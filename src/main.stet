// The command line, and all reading and writing of files.
import cli
import io
import ./tags

// Adds pronunciation hints to emergency phone scripts.
data Options { command: Command }

type Command =
  | strip(scripts: Scripts)  // remove the inserted tags

type Scripts = List<cli.File> where it.size > 0

Options is cli.Cli { command as "COMMAND" }

// The exit codes. A run ends with the highest of its scripts'.
const done: u8 = 0
const failed: u8 = 2

fn strip_script(script: cli.File) -> u8 {
  path = script.path()
  io.update(path, contents => {
    tags.remove_inserted(contents else fail io.error(path, :missing))
  }) catch e {
    return io.report(failed, "saymark: {e}")
  }

  done
}

// One bad script doesn't hold up the others.
fn for_each_script(scripts: [cli.File], handle: fn(cli.File) -> u8) -> u8 {
  var exit_code = done
  for script in scripts { exit_code = max(exit_code, handle(script)) }
  exit_code
}

fn main() -> u8 {
  options = cli.read<Options>("saymark") catch e { return cli.report(e) }
  match options.command {
    :strip(scripts) => for_each_script(scripts, strip_script)
  }
}
