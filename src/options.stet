// The command line. The comments on Options and its fields are the text of --help.
import cli
import ./acceptance { Tolerances }
import ./backgrounds { BadCorrection }
import ./energy { ChannelCount, Energy, Grid, Scale, Width, kev_text }
import ./net_rates { Correction, Overlap }
import ./rates { Window }
import ./references { Policy }
import ./runs { RunId }

// Corrects X-ray spectra for drift, sums them by sample, and reports count rates.
pub data Options {
  files: Files,                   // the .ore files to combine
  out: cli.File?,                 // save the summed spectra in this CSV file
  csv: Bool,                      // print the rates as one CSV table, in place of the report
  windows: List<Window>,          // report a rate between two energies in keV, as in Fe=6.2:6.6
  bands: List<Window>,            // give a window a band that's free of lines, as in Fe=5.8:6
  overlaps: List<Overlap>,        // take off a share of another window's net, as in Zn=Cu:0.03
  start: Energy = 0,              // where the common channels begin
  step: Width = 0.02,             // the width of a common channel
  channels: ChannelCount = 2048,  // how many common channels there are
  max_age: Age = 8h,              // the most time between a measurement and its reference
  max_shift: Width = 0.25,        // how far a reference's peak may have drifted from its line
  max_residual: Width = 0.02,     // how far it may be from its line after correction
  max_drift: Width = 0.03,        // how far the scale may have moved from a measurement's reference
  excluded: List<RunId>,          // leave out a reference or a measurement, named as in the report
}

type Files = List<cli.File> where it.size > 0
type Age = Duration where it >= 0s, "can't be negative"

pub Options is cli.Cli {
  files as "FILE"
  out as "-o --out FILE"
  windows as "-w --window WINDOW"
  bands as "-b --background BAND"
  overlaps as "--overlap OVERLAP"
  start as "--start KEV"
  step as "--step KEV"
  max_shift as "--max-shift KEV"
  max_residual as "--max-residual KEV"
  max_drift as "--max-drift KEV"
  excluded as "-x --exclude RUN"
}

pub fn Options.grid(self) -> Grid {
  Grid { scale: Scale { offset: @start, gain: @step }, channels: @channels }
}

pub fn Options.policy(self) -> Policy {
  tolerances = Tolerances { max_shift: @max_shift, max_residual: @max_residual }
  window_ends = (@windows + @bands).flat_map(window => [window.low, window.high])
  Policy { tolerances, max_age: @max_age, max_drift: @max_drift, window_ends }
}

pub data BadOptions { message: Text }

// Checks that the options fit together, and returns what's to be taken off each window.
pub fn Options.checked_corrections(self) -> List<Correction> {
  if @csv and @windows.is_empty() {
    fail BadOptions { message: "--csv needs at least one --window" }
  }

  check_inside("window", @windows, @grid())
  check_inside("band", @bands, @grid())
  net_rates.plan(@windows, @bands, @overlaps) catch BadCorrection(bad) {
    fail BadOptions { message: bad.message }
  }
}

fn check_inside(kind: Str, windows: [Window], grid: Grid) {
  outside = windows.first_where(window => not window.is_inside(grid)) else return
  range = "{kev_text(grid.scale.edge(0))} to {kev_text(grid.scale.edge(grid.channels))} keV"
  fail BadOptions {
    message: "the {kind} {outside} isn't inside the common channels, which cover {range}",
  }
}
