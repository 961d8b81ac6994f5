// The orespec command: reads its options and files, saves the sums and prints the results.
part saving

import cli
import file_details
import io
import system
import ./catalog { Catalog }
import ./combine { Combined }
import ./energy { Energy }
import ./net_rates { Correction }
import ./options { Options }
import ./ore_file
import ./output/rates_csv { rates_csv }
import ./output/report { report }
import ./output/sums_csv { write_spectra }
import ./output/warnings { warnings }
import ./runs { Run, RunId }
import ./sums { TooManyCounts }

// No file is changed but the output, and that only after it's been found safe to replace.
claim never uses files except [files.read, io.save_or_print]
claim before io.save_or_print(out, _) { out is some(path) and protection_of(path) returned none }

// Nothing is saved or reported once a file has turned out to be unreadable or damaged.
claim before io.save_or_print(_, _) { io.read never failed and ore_file.decode never failed }
claim before io.with_stdout(_) { io.read never failed and ore_file.decode never failed }

table Status    | code: u8 {
  all_summed    | 0
  set_aside     | 1
  bad_input     | 2
  output_failed | 3
}

data Failure { status: Status, message: Text }

fn bad_input(take message: Text) -> Failure { Failure { status: :bad_input, message } }
fn output_failed(take message: Text) -> Failure { Failure { status: :output_failed, message } }

fn read_catalog(files: [cli.File]) -> Catalog {
  claim if succeeds { io.read never failed and ore_file.decode never failed }

  // Every file is read and decoded, and the catalog holds just the runs that were found.
  claim if succeeds {
    every file in files {
      any io.read(path, _) returned contents {
        path == file.path() and ore_file.decode(contents) returned _
      }
    }
  }

  claim if succeeds {
    every held: Run {
      result.holds(held) == any ore_file.decode(_) returned found { found.has(held) }
    }
  }

  var gathered = Catalog()
  for file in files {
    contents = io.read(file.path()) catch e { fail bad_input("{e.unquoted()}") }
    found = ore_file.decode(contents) catch damage {
      fail bad_input("{file.text()}: {damage.message}")
    }

    for held in take found { gathered.add(held) }
  }

  gathered
}

fn exclude(edit gathered: Catalog, ids: [RunId]) {
  claim if succeeds {
    every held: Run {
      gathered.holds(held) == ((old gathered).holds(held) and not ids.has(held.id))
    }
  }

  for id in ids {
    if not gathered.remove(id) {
      fail bad_input("{id} can't be excluded, since no file holds it")
    }
  }
}

fn combine_runs(gathered: Catalog, options: Options, corrections: [Correction]) -> Combined {
  windows = options.windows.map(window => window.span())
  tallied = corrections.map(correction => correction.spans())
  (policy, grid) = (options.policy(), options.grid())
  combined = combine.combine(gathered, policy, grid, windows, tallied) catch TooManyCounts(_) {
    fail bad_input("a sample has more than {Int.max_value()} counts")
  }

  if combined.outcomes.is_empty() { fail bad_input("there are no measurements to combine") }
  combined
}

// The lines aren't logged, since a log may lose one or cut it short, and not say so.
fn warn(lines: [Text]) {
  for line in lines {
    if Stderr.write("orespec: {line}\n") is :failed(_) {
      fail output_failed("the warnings are incomplete")
    }
  }
}

fn print(text: Str) {
  io.with_stdout(add => add(text)) catch e {
    fail output_failed("the report is incomplete: {e.unquoted()}")
  }
}

fn status_of(combined: Combined) -> Status {
  is_partial = combined.outcomes.any(outcome => outcome.decision is :set_aside(_))
  if is_partial { :set_aside } else { :all_summed }
}

fn run(options: Options) -> Status {
  // The chemist's limits and channels are used just as they were given.
  claim before combine.combine(_, policy, grid, _, _) {
    policy.max_age == options.max_age
      and policy.max_drift == options.max_drift
      and policy.tolerances.max_shift == options.max_shift
      and policy.tolerances.max_residual == options.max_residual
      and grid.scale.offset == options.start
      and grid.scale.gain == options.step
      and grid.channels == options.channels
  }

  // The drift is judged at both ends of every window and band that was given, and of no others.
  claim before combine.combine(_, policy, _, _, _) {
    every end: Energy {
      policy.window_ends.has(end)
        == any window in options.windows + options.bands { end == window.low or end == window.high }
    }
  }

  // What's combined is all that was read, less the runs that the chemist excluded.
  claim before combine.combine(kept, _, _, _, _) {
    any read_catalog(files) returned all {
      identical(files, options.files[..]) and every held: Run {
        kept.holds(held) == (all.holds(held) and not options.excluded.has(held.id))
      }
    }
  }

  // The exit code says that all was summed only if it was.
  claim if succeeds {
    any combine.combine(_, _, _, _, _) returned found {
      is_complete = found.outcomes.all(outcome => outcome.decision is :summed(_, _))
      result.code == if is_complete { 0 } else { 1 }
    }
  }

  // There's no CSV of rates until the warnings about those same rates have been written.
  claim before rates_csv(tabled, tabled_windows, _) {
    any warnings(combined, windows) returned lines {
      identical(combined, tabled) and windows == tabled_windows and warn(lines) returned _
    }
  }

  corrections = options.checked_corrections() catch bad { fail bad_input(bad.message) }
  var gathered = read_catalog(options.files)
  excluded = Set.of(options.excluded).keys()
  exclude(edit gathered, excluded)
  combined = combine_runs(gathered, options, corrections)
  if options.out is some(out) { save_spectra(out.path(), combined) }

  if options.csv {
    warn(warnings(combined, options.windows))
    print(rates_csv(combined, options.windows, corrections))
  } else {
    print(report(combined, options.windows, excluded, corrections))
  }

  status_of(combined)
}

fn main() -> u8 {
  claim every run(_) returned finished { result == finished.code }

  options = cli.read<Options>("orespec") catch e { return cli.report(e) }
  status = run(options) catch failure {
    return io.report(failure.status.code, "orespec: {system.unquoted_line(failure.message)}")
  }

  status.code
}
