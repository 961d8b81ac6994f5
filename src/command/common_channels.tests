// The channels that the sums are saved on.
import server/scenarios { CommandResult, read_file, run_command, write_file }
import ../fixtures { file_of }
import ../lab { counts_from, lab_reference, measurement }
import ../main { in_empty_folder, with_small_files }

// The rows that are saved for b.ore, which has 10, 20, 30 and 40 counts from 0.1 to 0.18 keV.
fn saved_rows(options: Str) -> List<Text> {
  expect run_command("b.ore ref.ore -o sums.csv {options}").exit_code == 0
  saved = read_file("sums.csv") else panic("it was saved")
  saved.lines()[1..].map(row => copy row.trim_prefix("A,40.000,"))
}

test "the common channels are 2,048 of 0.02 keV from 0 by default" with scenarios {
  with_small_files(() => {
    rows = saved_rows("")
    expect rows[..2] == ["below,,0,0", "0,0,0.02,0"]
    expect rows[2048..] == ["2047,40.94,40.96,0", "above,40.96,,0"]
  })
}

test "the common channels may be finer or coarser than the detector's" with scenarios {
  with_small_files(() => {
    expect saved_rows("--start 0.12 --step 0.005 --channels 2")
      == ["below,,0.12,10", "0,0.12,0.125,5", "1,0.125,0.13,5", "above,0.13,,80"]
    expect saved_rows("--start 0.12 --step 0.000000001 --channels 1")
      == ["below,,0.12,10", "0,0.12,0.120000001,0", "above,0.120000001,,90"]
    expect saved_rows("--start 0.11 --step 1000 --channels 1")
      == ["below,,0.11,5", "0,0.11,1000.11,95", "above,1000.11,,0"]
  })
}

test "coarse common channels don't spoil a rate" with scenarios {
  in_empty_folder(() => {
    write_file("coarse.ore", file_of([
      lab_reference(0, 20),
      measurement("core-1", 8, counts_from(62, [601, 4100, 4100, 600, 0, 0, 0, 0, 30, 20])),
      measurement("core-1", 11, counts_from(62, [603, 4102, 4100, 602, 0, 0, 0, 0, 10, 40])),
    ]))

    windows = "-w Fe=6.2:6.6 -w Core=6.25:6.55 -w End=7:7.2 -w Past=7:7.3"
    expect run_command("coarse.ore --step 1 --channels 10 {windows}") == CommandResult {
      stdout: """
        Reference                  Verdict
        XRF1@2021-02-01T06:00:00Z  accepted: offset 0.0 eV, gain 100.0000 eV

        Sample  Measurement                Outcome
        core-1  XRF1@2021-02-01T06:08:00Z  summed using XRF1@2021-02-01T06:00:00Z
        core-1  XRF1@2021-02-01T06:11:00Z  summed using XRF1@2021-02-01T06:00:00Z

        Sample  Summed  Live s  Below  Inside  Above  Total
        core-1       2  20.000      0   18908      0  18908

        Sample  Window  keV        Counts  Per live s     +/-
        core-1  Fe      6.2-6.6     18808    940.4000  6.8571
        core-1  Core    6.25-6.55   17604    880.2000  6.6340
        core-1  End     7-7.2         100      5.0000  0.5000
        core-1  Past    7-7.3         100      5.0000  0.5000  may be too low: not covered by 2 of 2 measurements

        """,
    }
  })
}
