// Runs the real main on a simulated machine. This file has the helpers for that, and the tests of
// the main job. Each other subject's tests have a file in command/.
import server/scenarios { CommandResult, read_file, run_command, write_file }
import ./fixtures { file_of, reference_at, run_of }

// Two common channels, which match the second and third of a corrected measurement.
pub const small_grid = "--start 0.12 --channels 2"

pub fn in_empty_folder(scene: fn()) { scenarios.run(main, autostart: false, scene) }

// ref.ore has a reference at minute 0. a.ore and b.ore each have a measurement of sample A, at
// minutes 10 and 20, whose four channels run from 0.1 to 0.18 keV once they're corrected.
pub fn with_small_files(scene: fn()) {
  in_empty_folder(() => {
    write_file("ref.ore", file_of([reference_at(0, offset: 0.1)]))
    write_file("a.ore", file_of([run_of(:sample("A"), 10, [1, 2, 3, 4])]))
    write_file("b.ore", file_of([run_of(:sample("A"), 20, [10, 20, 30, 40])]))
    scene()
  })
}

pub fn refusal(message: Str) -> CommandResult {
  CommandResult { exit_code: 2, stderr: "orespec: {message}\n" }
}

pub fn printed_csv(rows: Str) -> CommandResult {
  CommandResult {
    stdout: "sample,window,from_kev,to_kev,summed,live_seconds,counts,rate,rate_sd,net_used,"
      + "net_live_seconds,background,overlap,net,net_sd,limit,verdict\n{rows}",
  }
}

test "measurements from several files are summed, and a repeated file counts once" with scenarios {
  with_small_files(() => {
    ran = run_command("a.ore b.ore ref.ore a.ore {small_grid} -w Fe=0.12:0.16 -o sums.csv")
    expect ran.exit_code == 0
    expect ran.stdout.ends_with("A       Fe      0.12-0.16      55      0.6875  0.0927\n")
    expect read_file("sums.csv") == """
      sample,live_seconds,channel,from_kev,to_kev,counts
      A,80.000,below,,0.12,11
      A,80.000,0,0.12,0.14,22
      A,80.000,1,0.14,0.16,33
      A,80.000,above,0.16,,44

      """
  })
}

test "a measurement that's set aside gives no counts or live time, and exit code 1" with scenarios {
  with_small_files(() => {
    ran = run_command("a.ore b.ore ref.ore {small_grid} --max-age 15m")
    expect ran.exit_code == 1
    expect ran.stdout.ends_with("A            1  40.000      1       5      4     10\n")
    expect run_command("a.ore").stdout.contains("no reference has its detector and calibration")
    expect run_command("a.ore ref.ore --max-shift 0.09").stdout.contains("no clear peak near 5 keV")
  })
}

test "bad options are refused" with scenarios {
  with_small_files(() => {
    expect run_command("a.ore ref.ore -w U=40:41")
      == refusal("the window U=40:41 isn't inside the common channels, which cover 0 to 40.96 keV")
    expect run_command("a.ore ref.ore --start 1 -w Fe=6:7 -w C=0.2:1.2") == refusal(
      "the window C=0.2:1.2 isn't inside the common channels, which cover 1 to 41.96 keV"
    )
    for bad in ["-w Fe", "--step 0", "--channels 0", "--channels 65537", "--max-age=-1s"] {
      expect run_command("a.ore ref.ore {bad}").exit_code == 2
    }

    expect run_command("").exit_code == 2
  })
}
