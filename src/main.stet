// tinytables DATASET
import cli
import io
import system
import ./dataset { Reader }
import ./listing

// Surveys a dataset that's split into key=value folders.
data Options { dataset: cli.File }

Options is cli.Cli { dataset as "DATASET" }

fn run(options: Options) -> u8 {
  found = listing.list(options.dataset.path(), Reader {})
  io.write_stdout("{found.files.size} files, {dataset.total_size(found.files)} bytes\n")
  if found.gaps.is_empty() { 0 } else { 3 }
}

fn main() -> u8 {
  options = cli.read<Options>("tinytables") catch e { return cli.report(e) }
  run(options) catch e {
    message = match e {
      io.Error(error) => "{error}"
      listing.TooLarge(_) => "the files' sizes add up to 8 EiB or more"
    }

    io.report(2, "tinytables: {system.unquoted_line(message)}")
  }
}
