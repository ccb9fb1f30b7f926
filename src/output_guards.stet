// Refuses a run whose outputs can't safely be replaced. It changes no file.
import cli
import file_details
import io
import ./failure { Failure }
import ./options { Options }
import ./outputs { output_files, path_in }

// An output that links to an input is reported as that input, so the inputs come first.
pub fn check(options: Options) {
  folder = options.out.path()
  protect_inputs(options, folder)
  refuse_links(folder)
}

spec fn is_apart_from(input: cli.File, output: Path) -> Bool {
  any io.is_same_file(first, second) returned is_same {
    not is_same and first == input.path() and second == output
  }
}

// The file was found to be none of those that are written to the folder.
spec fn is_apart(input: cli.File, folder: Path) -> Bool {
  every name in output_files { is_apart_from(input, path_in(folder, name)) }
}

pub spec fn is_no_input(path: Path, options: Options) -> Bool {
  is_apart_from(options.font, path) and every file in options.texts { is_apart_from(file, path) }
}

fn protect_inputs(options: Options, folder: Path) {
  claim if succeeds {
    every name in output_files { is_no_input(path_in(folder, name), options) }
  }

  refuse_to_overwrite(options.font, folder)
  for at, file in options.texts {
    invariant every done in options.texts[..at] { is_apart(done, folder) }

    refuse_to_overwrite(file, folder)
  }
}

fn refuse_to_overwrite(input: cli.File, folder: Path) {
  claim if succeeds { is_apart(input, folder) }

  for name in output_files {
    is_same = io.is_same_file(input.path(), path_in(folder, name)) catch e {
      fail Failure.write_failed("{e}")
    }

    if is_same {
      fail Failure.bad_input("{input.text()} would be overwritten: choose another --out")
    }
  }
}

// The system said of each output that it's missing, or is something other than a symbolic link.
pub spec fn has_no_links(folder: Path) -> Bool {
  every name in output_files {
    any file_details.metadata(path, follow) returned found {
      path == path_in(folder, name) and not follow and found?.kind != :link
    }
  }
}

// Replacing a link would leave the file that it leads to as it was, beside the new ones.
fn refuse_links(folder: Path) {
  claim if succeeds { has_no_links(folder) }

  for name in output_files {
    path = path_in(folder, name)
    found = file_details.metadata(path, follow: false) catch e { fail Failure.write_failed("{e}") }
    if found?.kind == :link {
      fail Failure.write_failed("{path} is a symbolic link: remove it, or choose another --out")
    }
  }
}
