// Files that are damaged, and runs that are copied or excluded.
import server/scenarios { CommandResult, read_file, run_command, write_file }
import ../fixtures { blank_reference_at, file_of, on_detector, reference_at }
import ../lab { counts_from, lab_reference, measurement }
import ../main { in_empty_folder, printed_csv, refusal, small_grid, with_small_files }
import ../runs { Name, Run }

test "one bad file stops the run, and nothing is saved" with scenarios {
  with_small_files(() => {
    write_file("cut.ore", file_of([reference_at(0)])[..500])
    expect run_command("a.ore ref.ore cut.ore -o sums.csv")
      == refusal("cut.ore: its checksum is wrong, so it's damaged or incomplete")
    expect run_command("a.ore x.ore -o sums.csv") == refusal("x.ore: no such file or folder")
    expect run_command("ref.ore -o sums.csv") == refusal("there are no measurements to combine")
    expect read_file("sums.csv") is none
  })
}

test "copies with different start times are set aside, until one is excluded" with scenarios {
  in_empty_folder(() => {
    write_file("twice.ore", file_of([
      lab_reference(0, 20),
      measurement("core-1", 8, counts_from(63, [620, 380])),
      measurement("core-1", 56, counts_from(63, [620, 380])),
      measurement("core-1", 11, counts_from(63, [620, 380]), live_ms: 20_000),
      measurement("blank", 22, counts_from(63, [620, 379])),
      measurement("blank", 24, counts_from(63, [620, 379])),
    ]))

    expect run_command("twice.ore -w Fe=6.2:6.6") == CommandResult {
      exit_code: 1,
      stdout: """
        Reference                  Verdict
        XRF1@2021-02-01T06:00:00Z  accepted: offset 0.0 eV, gain 100.0000 eV

        Sample  Measurement                Outcome
        blank   XRF1@2021-02-01T06:22:00Z  summed using XRF1@2021-02-01T06:00:00Z
        blank   XRF1@2021-02-01T06:24:00Z  summed using XRF1@2021-02-01T06:00:00Z
        core-1  XRF1@2021-02-01T06:08:00Z  set aside: it has the same counts as XRF1@2021-02-01T06:56:00Z
        core-1  XRF1@2021-02-01T06:11:00Z  summed using XRF1@2021-02-01T06:00:00Z
        core-1  XRF1@2021-02-01T06:56:00Z  set aside: it has the same counts as XRF1@2021-02-01T06:08:00Z

        Sample  Summed  Live s  Below  Inside  Above  Total
        blank        2  20.000      0    1998      0   1998
        core-1       1  20.000      0    1000      0   1000

        Sample  Window  keV      Counts  Per live s     +/-
        blank   Fe      6.2-6.6    1998     99.9000  2.2349
        core-1  Fe      6.2-6.6    1000     50.0000  1.5811

        """,
    }

    expect run_command("twice.ore -x XRF1@2021-02-01T06:56:00Z -w Fe=6.2:6.6") == CommandResult {
      stdout: """
        Excluded
        XRF1@2021-02-01T06:56:00Z

        Reference                  Verdict
        XRF1@2021-02-01T06:00:00Z  accepted: offset 0.0 eV, gain 100.0000 eV

        Sample  Measurement                Outcome
        blank   XRF1@2021-02-01T06:22:00Z  summed using XRF1@2021-02-01T06:00:00Z
        blank   XRF1@2021-02-01T06:24:00Z  summed using XRF1@2021-02-01T06:00:00Z
        core-1  XRF1@2021-02-01T06:08:00Z  summed using XRF1@2021-02-01T06:00:00Z
        core-1  XRF1@2021-02-01T06:11:00Z  summed using XRF1@2021-02-01T06:00:00Z

        Sample  Summed  Live s  Below  Inside  Above  Total
        blank        2  20.000      0    1998      0   1998
        core-1       2  30.000      0    2000      0   2000

        Sample  Window  keV      Counts  Per live s     +/-
        blank   Fe      6.2-6.6    1998     99.9000  2.2349
        core-1  Fe      6.2-6.6    2000     66.6667  1.4907  repeats disagree: lowest XRF1@2021-02-01T06:11:00Z, highest XRF1@2021-02-01T06:08:00Z

        """,
    }
  })
}

test "excluding a spoiled reference lets the next nearest serve" with scenarios {
  with_small_files(() => {
    write_file("blank.ore", file_of([blank_reference_at(9)]))
    expect run_command("a.ore ref.ore blank.ore").exit_code == 1
    ran = run_command("a.ore ref.ore blank.ore -x X1@1970-01-01T00:09:00Z")
    without_it = run_command("a.ore ref.ore").stdout
    expect ran == CommandResult { stdout: "Excluded\nX1@1970-01-01T00:09:00Z\n\n{without_it}" }
  })
}

test "an excluded measurement isn't summed, and a mistyped one is refused" with scenarios {
  with_small_files(() => {
    exclude = "-x X1@1970-01-01T00:20:00Z"
    ran = run_command("a.ore b.ore ref.ore {small_grid} {exclude} {exclude}")
    expect ran.stdout.ends_with("A            1  40.000      1       5      4     10\n")
    expect run_command("a.ore ref.ore {exclude}")
      == refusal("X1@1970-01-01T00:20:00Z can't be excluded, since no file holds it")
  })
}

fn iron(sample: Name, minute: Int, lower: u32, live_ms: u32 = 10_000) -> Run {
  measurement(sample, minute, counts_from(63, [lower, 4608]), live_ms)
}

// Both files have the measurement at 06:01, and they differ about the one at 06:08.
fn write_two_exports() {
  write_file("a.ore", file_of([
    lab_reference(0, 20),
    iron("core-1", 1, 4392),
    iron("core-1", 8, 4402),
    iron("core-1", 9, 4412, live_ms: 0),
    iron("core-1", 11, 4422),
  ]))

  write_file("b.ore", file_of([
    lab_reference(22, 20),
    iron("core-1", 1, 4392),
    iron("core-1", 8, 4403),
    iron("core-2", 24, 4432, live_ms: 30_001),
    iron("core-2", 81, 4442, live_ms: 30_000),
    iron("core-2", 83, 4452),
    on_detector("XRF2", iron("core-2", 25, 4462)),
  ]))
}

test "the report says what became of each measurement in files that overlap" with scenarios {
  in_empty_folder(() => {
    write_two_exports()
    expect run_command("a.ore b.ore --max-age 1h -w Fe=6.2:6.6") == CommandResult {
      exit_code: 1,
      stdout: """
        Reference                  Verdict
        XRF1@2021-02-01T06:00:00Z  accepted: offset 0.0 eV, gain 100.0000 eV
        XRF1@2021-02-01T06:22:00Z  accepted: offset 0.0 eV, gain 100.0000 eV

        Sample  Measurement                Outcome
        core-1  XRF1@2021-02-01T06:01:00Z  summed using XRF1@2021-02-01T06:00:00Z (once, of 2 copies)
        core-1  XRF1@2021-02-01T06:08:00Z  set aside: its copies differ
        core-1  XRF1@2021-02-01T06:09:00Z  set aside: its live time is zero or above its real time
        core-1  XRF1@2021-02-01T06:11:00Z  summed using XRF1@2021-02-01T06:00:00Z
        core-2  XRF1@2021-02-01T06:24:00Z  set aside: its live time is zero or above its real time
        core-2  XRF1@2021-02-01T07:21:00Z  summed using XRF1@2021-02-01T06:22:00Z
        core-2  XRF1@2021-02-01T07:23:00Z  set aside: nearest reference XRF1@2021-02-01T06:22:00Z is too far off in time
        core-2  XRF2@2021-02-01T06:25:00Z  set aside: no reference has its detector and calibration

        Sample  Summed  Live s  Below  Inside  Above  Total
        core-1       2  20.000      0   18030      0  18030
        core-2       1  30.000      0    9050      0   9050

        Sample  Window  keV      Counts  Per live s     +/-
        core-1  Fe      6.2-6.6   18030    901.5000  6.7138
        core-2  Fe      6.2-6.6    9050    301.6667  3.1710

        """,
    }
  })
}

test "--csv says the same of them, in another order and with one named twice" with scenarios {
  in_empty_folder(() => {
    write_two_exports()
    printed = printed_csv("""
      core-1,Fe,6.2,6.6,2,20.000,18030,901.5000,6.7138,,,,,,,,
      core-2,Fe,6.2,6.6,1,30.000,9050,301.6667,3.1710,,,,,,,,

      """)

    expect run_command("b.ore a.ore b.ore --max-age 1h --csv -w Fe=6.2:6.6") == CommandResult {
      ..printed,
      exit_code: 1,
      stderr: """
        orespec: core-1: XRF1@2021-02-01T06:08:00Z was set aside: its copies differ
        orespec: core-1: XRF1@2021-02-01T06:09:00Z was set aside: its live time is zero or above its real time
        orespec: core-2: XRF1@2021-02-01T06:24:00Z was set aside: its live time is zero or above its real time
        orespec: core-2: XRF1@2021-02-01T07:23:00Z was set aside: nearest reference XRF1@2021-02-01T06:22:00Z is too far off in time
        orespec: core-2: XRF2@2021-02-01T06:25:00Z was set aside: no reference has its detector and calibration

        """,
    }
  })
}
