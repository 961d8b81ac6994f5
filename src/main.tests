// These tests run the real main on a simulated machine.
import server/scenarios {
  CommandResult, check_all_or_nothing, check_concurrent, read_file, run_command, write_file,
}
import ./energy { Kev }
import ./fixtures {
  blank_reference_at, counts_of_lines, file_of, id_at, on_detector, reference_at, run_of,
}
import ./lab { counts_from, lab_reference, lab_run, measurement, on_background, wide_with_pairs }
import ./runs { Name, Run }

// Two common channels, which match the second and third of a corrected measurement.
const small_grid = "--start 0.12 --channels 2"

fn in_empty_folder(scene: fn()) { scenarios.run(main, autostart: false, scene) }

// ref.ore has a reference at minute 0. a.ore and b.ore each have a measurement of sample A, at
// minutes 10 and 20, whose four channels run from 0.1 to 0.18 keV once they're corrected.
fn with_small_files(scene: fn()) {
  in_empty_folder(() => {
    write_file("ref.ore", file_of([reference_at(0, offset: 0.1)]))
    write_file("a.ore", file_of([run_of(:sample("A"), 10, [1, 2, 3, 4])]))
    write_file("b.ore", file_of([run_of(:sample("A"), 20, [10, 20, 30, 40])]))
    scene()
  })
}

fn refusal(message: Str) -> CommandResult {
  CommandResult { exit_code: 2, stderr: "orespec: {message}\n" }
}

test "measurements from several files are summed, and a repeated file counts once" with scenarios {
  with_small_files(() => {
    ran = run_command("a.ore b.ore ref.ore a.ore {small_grid} -w Fe=0.12:0.16 -o sums.csv")
    expect ran.exit_code == 0
    expect ran.stdout.ends_with("A       Fe      0.12-0.16      55      0.6875  0.0927\n")
    expect read_file("sums.csv") == """
      sample,live_seconds,channel,from_kev,to_kev,counts
      A,80.000,below,,0.12,11
      A,80.000,0,0.12,0.14,22
      A,80.000,1,0.14,0.16,33
      A,80.000,above,0.16,,44

      """
  })
}

test "a measurement that's set aside gives no counts or live time, and exit code 1" with scenarios {
  with_small_files(() => {
    ran = run_command("a.ore b.ore ref.ore {small_grid} --max-age 15m")
    expect ran.exit_code == 1
    expect ran.stdout.ends_with("A            1  40.000      1       5      4     10\n")
    expect run_command("a.ore").stdout.contains("no reference has its detector and calibration")
    expect run_command("a.ore ref.ore --max-shift 0.09").stdout.contains("no clear peak near 5 keV")
  })
}

test "a rate is marked if a measurement's channels stop short of its window" with scenarios {
  with_small_files(() => {
    write_file("short.ore", file_of([run_of(:sample("A"), 30, [10, 20, 30])]))
    write_file("long.ore", file_of([run_of(:sample("A"), 40, [10, 20, 30, 40, 50])]))
    windows = "-w Fe=0.12:0.14 -w Ag=0.16:0.18 -w Sn=25:26"
    expect run_command("long.ore short.ore ref.ore {windows}").stdout.ends_with("""
      A       Fe      0.12-0.14      40      0.5000  0.0791
      A       Ag      0.16-0.18      40      0.5000  0.0791  may be too low: not covered by 1 of 2 measurements
      A       Sn      25-26           0      0.0000  0.0000  may be too low: not covered by 2 of 2 measurements

      """)
  })
}

// Whether a.ore's measurement, which starts at minute 10, is summed with this as its reference.
fn is_summed_using(reference: Run, options: Str = "") -> Bool {
  write_file("only.ore", file_of([reference]))
  ran = run_command("a.ore only.ore {options}")
  is_summed = ran.stdout.contains("summed using")
  expect (ran.exit_code, ran.stderr) == (if is_summed { 0 } else { 1 }, "")
  is_summed
}

fn reference_after(age: Duration) -> Run {
  Run { ..reference_at(0), id: RunId { ..id_at(0), started: id_at(10).started + age } }
}

test "a reference may be as far off in time as --max-age, which is 8h by default" with scenarios {
  (options, limit) = each(("", 8h), ("--max-age 1s", 1s), ("--max-age 9000h", 9000h))
  with_small_files(() => {
    expect is_summed_using(reference_after(limit), options)
    expect not is_summed_using(reference_after(limit + 1ms), options)
  })
}

test "a peak may drift by --max-shift, which is 0.25 keV by default" with scenarios {
  (options, limit) = each(("", Kev(0.25)), ("--max-shift 0.005", 0.005), ("--max-shift 2", 2))
  with_small_files(() => {
    expect is_summed_using(reference_at(0, offset: limit - 0.001), options)
    expect not is_summed_using(reference_at(0, offset: limit + 0.001), options)
  })
}

// The best straight line misses its middle peak by `residual`, and the outer two by half of that.
fn bent_reference(residual: Kev) -> Run {
  middle = Kev(10) + Kev.units(residual.units * 3 / 2)
  run_of(:reference([5, 10, 15]), 0, counts_of_lines([5, middle, 15]))
}

test "the fit may miss a line by --max-residual, which is 0.02 keV by default" with scenarios {
  (options, limit) = each(
    ("", Kev(0.02)),
    ("--max-residual 0.002", 0.002),
    ("--max-residual 0.6 --max-shift 1", 0.6),
  )

  with_small_files(() => {
    expect is_summed_using(bent_reference(Kev.units(limit.units * 95 / 100)), options)
    expect not is_summed_using(bent_reference(Kev.units(limit.units * 105 / 100)), options)
  })
}

// The detector hasn't drifted, but titanium's strong line pushes the peak of its weak one aside.
test "a reference isn't used if its only two peaks disturb each other" with scenarios {
  counts = fixtures.counts_with_heights([(4.511 / 0.02, 5000.0), (4.932 / 0.02, 650.0)])
  with_small_files(() => {
    expect not is_summed_using(run_of(:reference([4.511, 4.932]), 0, counts))
  })
}

// The rows that are saved for b.ore, which has 10, 20, 30 and 40 counts from 0.1 to 0.18 keV.
fn saved_rows(options: Str) -> List<Text> {
  expect run_command("b.ore ref.ore -o sums.csv {options}").exit_code == 0
  saved = read_file("sums.csv") else panic("it was saved")
  saved.lines()[1..].map(row => copy row.trim_prefix("A,40.000,"))
}

test "the common channels are 2,048 of 0.02 keV from 0 by default" with scenarios {
  with_small_files(() => {
    rows = saved_rows("")
    expect rows[..2] == ["below,,0,0", "0,0,0.02,0"]
    expect rows[2048..] == ["2047,40.94,40.96,0", "above,40.96,,0"]
  })
}

test "the common channels may be finer or coarser than the detector's" with scenarios {
  with_small_files(() => {
    expect saved_rows("--start 0.12 --step 0.005 --channels 2")
      == ["below,,0.12,10", "0,0.12,0.125,5", "1,0.125,0.13,5", "above,0.13,,80"]
    expect saved_rows("--start 0.12 --step 0.000000001 --channels 1")
      == ["below,,0.12,10", "0,0.12,0.120000001,0", "above,0.120000001,,90"]
    expect saved_rows("--start 0.11 --step 1000 --channels 1")
      == ["below,,0.11,5", "0,0.11,1000.11,95", "above,1000.11,,0"]
  })
}

test "one bad file stops the run, and nothing is saved" with scenarios {
  with_small_files(() => {
    write_file("cut.ore", file_of([reference_at(0)])[..500])
    expect run_command("a.ore ref.ore cut.ore -o sums.csv")
      == refusal("cut.ore: its checksum is wrong, so it's damaged or incomplete")
    expect run_command("a.ore x.ore -o sums.csv") == refusal("x.ore: no such file or folder")
    expect run_command("ref.ore -o sums.csv") == refusal("there are no measurements to combine")
    expect read_file("sums.csv") is none
  })
}

test "bad options are refused" with scenarios {
  with_small_files(() => {
    expect run_command("a.ore ref.ore -w U=40:41")
      == refusal("the window U=40:41 isn't inside the common channels, which cover 0 to 40.96 keV")
    expect run_command("a.ore ref.ore --start 1 -w Fe=6:7 -w C=0.2:1.2") == refusal(
      "the window C=0.2:1.2 isn't inside the common channels, which cover 1 to 41.96 keV"
    )
    for bad in ["-w Fe", "--step 0", "--channels 0", "--channels 65537", "--max-age=-1s"] {
      expect run_command("a.ore ref.ore {bad}").exit_code == 2
    }

    expect run_command("").exit_code == 2
  })
}

test "an output that can't be saved gives exit code 3" with scenarios {
  with_small_files(() => {
    expect run_command("a.ore ref.ore -o missing/sums.csv").exit_code == 3
  })
}

test "whatever fails, the saved spectra are the old ones or the new ones" with scenarios {
  with_small_files(() => {
    write_file("sums.csv", "earlier results\n")
    check_all_or_nothing("a.ore ref.ore {small_grid} -o sums.csv")
  })
}

test "two runs that save to one file don't mix their spectra" with scenarios {
  with_small_files(
    () => check_concurrent(
      "a.ore ref.ore {small_grid} -o sums.csv",
      "b.ore ref.ore {small_grid} -o sums.csv",
    )
  )
}

test "a raw file is never overwritten, whether or not it's an input" with scenarios {
  with_small_files(() => {
    for out in ["a.ore", "b.ore"] {
      before = scenarios.read_file_bytes(out)
      expect run_command("-o {out} a.ore ref.ore")
        == refusal("--out names an .ore file, which won't be overwritten")
      expect scenarios.read_file_bytes(out) == before
    }
  })
}

fn expect_kept(out: Str, contents: [u8], description: Str) {
  write_file(out, contents)
  expect run_command("a.ore ref.ore -o {out}")
    == refusal("--out names {description}, which won't be overwritten")
  expect scenarios.read_file_bytes(out) == copy contents
}

fn raw_file() -> List<u8> { file_of([run_of(:sample("A"), 30, [1, 2])]) }

test "a damaged raw file is known by its name" with scenarios {
  with_small_files(() => {
    for contents in [concat(["X", raw_file()[1..]]), concat(["OR"]), []] {
      for out in ["dam.ore", "DAM.ORE"] { expect_kept(out, contents, "an .ore file") }
    }
  })
}

test "a raw file under another name is known by its contents, even if damaged" with scenarios {
  with_small_files(() => {
    for contents in [raw_file(), raw_file()[..4]] {
      expect_kept("run.dat", contents, "an .ore file")
    }

    for contents in [
      concat(["X", raw_file()[1..]]),
      concat([List.filled(8192, u8(0)), raw_file()]),
      concat([List.filled(4095, u8(0xff)), [0]]),
    ] {
      expect_kept("run.dat", contents, "a binary file that may be a damaged .ore file")
    }
  })
}

test "an empty file, a text or an earlier result is replaced" with scenarios {
  with_small_files(() => {
    expect run_command("a.ore ref.ore -o fresh.csv").exit_code == 0
    fresh = read_file("fresh.csv") else panic("it was saved")
    expect run_command("b.ore ref.ore -o earlier.csv").exit_code == 0
    write_file("empty.csv", "")
    write_file("a.ore.txt", "OREGANO\n")
    for out in ["earlier.csv", "empty.csv", "a.ore.txt"] {
      expect run_command("a.ore ref.ore -o {out}").exit_code == 0
      expect read_file(out) == fresh
    }
  })
}

test "an output that can't be looked at is left alone" with scenarios {
  with_small_files(() => {
    write_file("run.dat", raw_file())
    scenarios.main_host().edit_disk(disk => { disk.denied = ["run.dat"] })
    expect run_command("a.ore ref.ore -o run.dat").exit_code == 3
    expect scenarios.read_file_bytes("run.dat") == raw_file()
  })
}

test "excluding a spoiled reference lets the next nearest serve" with scenarios {
  with_small_files(() => {
    write_file("blank.ore", file_of([blank_reference_at(9)]))
    expect run_command("a.ore ref.ore blank.ore").exit_code == 1
    ran = run_command("a.ore ref.ore blank.ore -x X1@1970-01-01T00:09:00Z")
    without_it = run_command("a.ore ref.ore").stdout
    expect ran == CommandResult { stdout: "Excluded\nX1@1970-01-01T00:09:00Z\n\n{without_it}" }
  })
}

test "an excluded measurement isn't summed, and a mistyped one is refused" with scenarios {
  with_small_files(() => {
    exclude = "-x X1@1970-01-01T00:20:00Z"
    ran = run_command("a.ore b.ore ref.ore {small_grid} {exclude} {exclude}")
    expect ran.stdout.ends_with("A            1  40.000      1       5      4     10\n")
    expect run_command("a.ore ref.ore {exclude}")
      == refusal("X1@1970-01-01T00:20:00Z can't be excluded, since no file holds it")
  })
}

// The scale jumps at 11:00, so the measurement at 10:50 is nearer to a reference from after that.
test "a measurement is set aside if the scale jumped between its references" with scenarios {
  iron = run_of(:sample("A"), 650, counts_of_lines([6.4]))
  in_empty_folder(() => {
    write_file("jump.ore", file_of([reference_at(480), iron, reference_at(720, offset: 0.2)]))
    ran = run_command("jump.ore -w Fe=6.2:6.6")
    expect ran.exit_code == 1
    expect ran.stdout.contains(
      "set aside: the scale moved between X1@1970-01-01T08:00:00Z and X1@1970-01-01T12:00:00Z\n"
    )
  })
}

test "the drift may be as much as --max-drift, which is 0.03 keV by default" with scenarios {
  in_empty_folder(() => {
    write_file("jump.ore", file_of([
      lab_reference(0, 21),
      lab_reference(80, 18),
      measurement("core-1", 8, counts_from(63, [600, 4100, 4100, 600])),
      measurement("core-1", 9, counts_from(63, [600, 4101, 4100, 600])),
      measurement("core-1", 56, counts_from(63, [600, 4102, 4100, 600])),
      measurement("core-1", 73, counts_from(60, [600, 4103, 4100, 600])),
    ]))

    expect run_command("jump.ore -w Fe=6.2:6.6") == CommandResult {
      exit_code: 1,
      stdout: """
        Reference                  Verdict
        XRF1@2021-02-01T06:00:00Z  accepted: offset -100.0 eV, gain 100.0000 eV
        XRF1@2021-02-01T07:20:00Z  accepted: offset 200.0 eV, gain 100.0000 eV

        Sample  Measurement                Outcome
        core-1  XRF1@2021-02-01T06:08:00Z  summed using XRF1@2021-02-01T06:00:00Z
        core-1  XRF1@2021-02-01T06:09:00Z  set aside: the scale moved between XRF1@2021-02-01T06:00:00Z and XRF1@2021-02-01T07:20:00Z
        core-1  XRF1@2021-02-01T06:56:00Z  set aside: the scale moved between XRF1@2021-02-01T06:00:00Z and XRF1@2021-02-01T07:20:00Z
        core-1  XRF1@2021-02-01T07:13:00Z  summed using XRF1@2021-02-01T07:20:00Z

        Sample  Summed  Live s  Below  Inside  Above  Total
        core-1       2  20.000      0   18803      0  18803

        Sample  Window  keV      Counts  Per live s     +/-
        core-1  Fe      6.2-6.6   18803    940.1500  6.8562

        """,
    }

    expect run_command("jump.ore --max-drift 0.09 -w Fe=6.2:6.6") == CommandResult {
      stdout: """
        Reference                  Verdict
        XRF1@2021-02-01T06:00:00Z  accepted: offset -100.0 eV, gain 100.0000 eV
        XRF1@2021-02-01T07:20:00Z  accepted: offset 200.0 eV, gain 100.0000 eV

        Sample  Measurement                Outcome
        core-1  XRF1@2021-02-01T06:08:00Z  summed using XRF1@2021-02-01T06:00:00Z
        core-1  XRF1@2021-02-01T06:09:00Z  summed using XRF1@2021-02-01T06:00:00Z
        core-1  XRF1@2021-02-01T06:56:00Z  summed using XRF1@2021-02-01T07:20:00Z
        core-1  XRF1@2021-02-01T07:13:00Z  summed using XRF1@2021-02-01T07:20:00Z

        Sample  Summed  Live s  Below  Inside  Above  Total
        core-1       4  40.000      0   37606      0  37606

        Sample  Window  keV      Counts  Per live s     +/-
        core-1  Fe      6.2-6.6   28804    720.1000  4.2429  repeats disagree: lowest XRF1@2021-02-01T06:56:00Z, highest XRF1@2021-02-01T07:13:00Z

        """,
    }

    for bad in ["0", "1000.1"] {
      ran = run_command("jump.ore --max-drift {bad}")
      expect (ran.exit_code, ran.stdout) == (2, "") and ran.stderr.contains("above 0")
    }
  })
}

test "a rejected reference doesn't hide a jump, even if it's the last in --max-age" with scenarios {
  in_empty_folder(() => {
    write_file("shut.ore", file_of([
      lab_reference(0, 21),
      lab_run(:reference([2.1, 6.4]), 46, on_background(0, [])),
      lab_reference(80, 18),
      measurement("core-1", 11, counts_from(63, [600, 4100, 4100, 600])),
    ]))

    expect run_command("shut.ore -w Fe=6.2:6.6") == CommandResult {
      exit_code: 1,
      stdout: """
        Reference                  Verdict
        XRF1@2021-02-01T06:00:00Z  accepted: offset -100.0 eV, gain 100.0000 eV
        XRF1@2021-02-01T06:46:00Z  rejected: no clear peak near 2.1 keV
        XRF1@2021-02-01T07:20:00Z  accepted: offset 200.0 eV, gain 100.0000 eV

        Sample  Measurement                Outcome
        core-1  XRF1@2021-02-01T06:11:00Z  set aside: the scale moved between XRF1@2021-02-01T06:00:00Z and XRF1@2021-02-01T07:20:00Z

        Sample  Summed  Live s  Below  Inside  Above  Total

        Sample  Window  keV  Counts  Per live s  +/-

        """,
    }

    expect run_command("shut.ore --max-age 1h -w Fe=6.2:6.6") == CommandResult {
      exit_code: 1,
      stdout: """
        Reference                  Verdict
        XRF1@2021-02-01T06:00:00Z  accepted: offset -100.0 eV, gain 100.0000 eV
        XRF1@2021-02-01T06:46:00Z  rejected: no clear peak near 2.1 keV
        XRF1@2021-02-01T07:20:00Z  accepted: offset 200.0 eV, gain 100.0000 eV

        Sample  Measurement                Outcome
        core-1  XRF1@2021-02-01T06:11:00Z  set aside: reference XRF1@2021-02-01T06:46:00Z on its other side was rejected

        Sample  Summed  Live s  Below  Inside  Above  Total

        Sample  Window  keV  Counts  Per live s  +/-

        """,
    }
  })
}

test "a jump that's so large that the next reference is rejected is caught too" with scenarios {
  in_empty_folder(() => {
    write_file("jumped.ore", file_of([
      lab_reference(0, 20),
      lab_reference(80, 16),
      measurement("core-1", 8, counts_from(63, [4392, 4608])),
      measurement("core-1", 9, counts_from(63, [4402, 4608])),
      measurement("core-1", 11, counts_from(63, [4412, 4608])),
      measurement("core-1", 35, counts_from(59, [4422, 4608])),
      measurement("core-1", 56, counts_from(59, [4432, 4608])),
    ]))

    expect run_command("jumped.ore -w Fe=6.2:6.6") == CommandResult {
      exit_code: 1,
      stdout: """
        Reference                  Verdict
        XRF1@2021-02-01T06:00:00Z  accepted: offset 0.0 eV, gain 100.0000 eV
        XRF1@2021-02-01T07:20:00Z  rejected: no clear peak near 2.1 keV

        Sample  Measurement                Outcome
        core-1  XRF1@2021-02-01T06:08:00Z  summed using XRF1@2021-02-01T06:00:00Z
        core-1  XRF1@2021-02-01T06:09:00Z  summed using XRF1@2021-02-01T06:00:00Z
        core-1  XRF1@2021-02-01T06:11:00Z  set aside: reference XRF1@2021-02-01T07:20:00Z on its other side was rejected
        core-1  XRF1@2021-02-01T06:35:00Z  set aside: reference XRF1@2021-02-01T07:20:00Z on its other side was rejected
        core-1  XRF1@2021-02-01T06:56:00Z  set aside: nearest reference XRF1@2021-02-01T07:20:00Z was rejected

        Sample  Summed  Live s  Below  Inside  Above  Total
        core-1       2  20.000      0   18010      0  18010

        Sample  Window  keV      Counts  Per live s     +/-
        core-1  Fe      6.2-6.6   18010    900.5000  6.7101

        """,
    }

    expect run_command("jumped.ore --max-shift 0.2 --max-drift 0.0275 -w Fe=6.2:6.6")
      == CommandResult {
        exit_code: 1,
        stdout: """
          Reference                  Verdict
          XRF1@2021-02-01T06:00:00Z  accepted: offset 0.0 eV, gain 100.0000 eV
          XRF1@2021-02-01T07:20:00Z  rejected: no clear peak near 2.1 keV

          Sample  Measurement                Outcome
          core-1  XRF1@2021-02-01T06:08:00Z  summed using XRF1@2021-02-01T06:00:00Z
          core-1  XRF1@2021-02-01T06:09:00Z  summed using XRF1@2021-02-01T06:00:00Z
          core-1  XRF1@2021-02-01T06:11:00Z  summed using XRF1@2021-02-01T06:00:00Z
          core-1  XRF1@2021-02-01T06:35:00Z  set aside: reference XRF1@2021-02-01T07:20:00Z on its other side was rejected
          core-1  XRF1@2021-02-01T06:56:00Z  set aside: nearest reference XRF1@2021-02-01T07:20:00Z was rejected

          Sample  Summed  Live s  Below  Inside  Above  Total
          core-1       3  30.000      0   27030      0  27030

          Sample  Window  keV      Counts  Per live s     +/-
          core-1  Fe      6.2-6.6   27030    901.0000  5.4803

          """,
      }
  })
}

// Its known lines belong in channels 63 and 171, and the ones after those.
fn standard_on(detector: Name, peaks: [(Int, u32)]) -> Run {
  counts = wide_with_pairs(peaks.map(((first, height)) => (first, height, height)))
  on_detector(detector, lab_run(:reference([6.4, 17.2]), 0, counts))
}

test "a reference is rejected if each of its peaks may be a K-beta line" with scenarios {
  in_empty_folder(() => {
    write_file("beta.ore", file_of([
      standard_on("XRF1", [(56, 10_000), (63, 1400), (152, 10_000), (171, 1400)]),
      standard_on("XRF2", [(63, 10_000), (70, 1400), (171, 10_000), (192, 1400)]),
      standard_on("XRF3", [(56, 10_000), (63, 1400), (171, 10_000)]),
      standard_on("XRF4", [(56, 10_000), (63, 1400), (152, 2600), (171, 1400)]),
      measurement("core-1", 1, counts_from(56, [4392, 4608])),
      on_detector("XRF2", measurement("core-2", 1, counts_from(63, [4402, 4608]))),
      on_detector("XRF3", measurement("core-3", 1, counts_from(63, [4412, 4608]))),
      on_detector("XRF4", measurement("core-4", 1, counts_from(63, [4422, 4608]))),
    ]))

    expect run_command("beta.ore -w Fe=6.2:6.6") == CommandResult {
      exit_code: 1,
      stdout: """
        Reference                  Verdict
        XRF1@2021-02-01T06:00:00Z  rejected: its peaks may be K-beta lines
        XRF2@2021-02-01T06:00:00Z  accepted: offset 0.0 eV, gain 100.0000 eV
        XRF3@2021-02-01T06:00:00Z  accepted: offset 0.0 eV, gain 100.0000 eV
        XRF4@2021-02-01T06:00:00Z  accepted: offset 0.0 eV, gain 100.0000 eV

        Sample  Measurement                Outcome
        core-1  XRF1@2021-02-01T06:01:00Z  set aside: nearest reference XRF1@2021-02-01T06:00:00Z was rejected
        core-2  XRF2@2021-02-01T06:01:00Z  summed using XRF2@2021-02-01T06:00:00Z
        core-3  XRF3@2021-02-01T06:01:00Z  summed using XRF3@2021-02-01T06:00:00Z
        core-4  XRF4@2021-02-01T06:01:00Z  summed using XRF4@2021-02-01T06:00:00Z

        Sample  Summed  Live s  Below  Inside  Above  Total
        core-2       1  10.000      0    9010      0   9010
        core-3       1  10.000      0    9020      0   9020
        core-4       1  10.000      0    9030      0   9030

        Sample  Window  keV      Counts  Per live s     +/-
        core-2  Fe      6.2-6.6    9010    901.0000  9.4921
        core-3  Fe      6.2-6.6    9020    902.0000  9.4974
        core-4  Fe      6.2-6.6    9030    903.0000  9.5026

        """,
    }
  })
}

// The scale moves by 0.1 keV at the higher known line, 0.25 at lead's and 0.55 at tin's.
test "the drift is judged at every window and band, as well as at the known lines" with scenarios {
  stretched = on_background(0, [(20, 10_000), (21, 10_000), (62, 10_000), (63, 10_000)])
  in_empty_folder(() => {
    write_file("tin.ore", file_of([
      lab_reference(0, 20),
      lab_run(:reference([2.1, 6.4]), 80, stretched),
      measurement("core-1", 1, wide_with_pairs([
        (63, 4392, 4608),
        (125, 895, 1105),
        (252, 4392, 4608),
      ])),
      measurement("core-1", 8, wide_with_pairs([
        (63, 4402, 4608),
        (124, 895, 1115),
        (247, 4402, 4608),
      ])),
    ]))

    expect run_command("tin.ore -w Fe=6.2:6.6 -w Sn=25.1:25.5") == CommandResult {
      exit_code: 1,
      stdout: """
        Reference                  Verdict
        XRF1@2021-02-01T06:00:00Z  accepted: offset 0.0 eV, gain 100.0000 eV
        XRF1@2021-02-01T07:20:00Z  accepted: offset -50.0 eV, gain 102.3810 eV

        Sample  Measurement                Outcome
        core-1  XRF1@2021-02-01T06:01:00Z  summed using XRF1@2021-02-01T06:00:00Z
        core-1  XRF1@2021-02-01T06:08:00Z  set aside: the scale moved between XRF1@2021-02-01T06:00:00Z and XRF1@2021-02-01T07:20:00Z

        Sample  Summed  Live s  Below  Inside  Above  Total
        core-1       1  10.000      0   20000      0  20000

        Sample  Window  keV        Counts  Per live s     +/-
        core-1  Fe      6.2-6.6      9000    900.0000  9.4868
        core-1  Sn      25.1-25.5    9000    900.0000  9.4868

        """,
    }

    expect run_command("tin.ore -w Fe=6.2:6.6 -w Pb=12.4:12.8 -b Pb=15:15.4") == CommandResult {
      exit_code: 1,
      stdout: """
        Reference                  Verdict
        XRF1@2021-02-01T06:00:00Z  accepted: offset 0.0 eV, gain 100.0000 eV
        XRF1@2021-02-01T07:20:00Z  accepted: offset -50.0 eV, gain 102.3810 eV

        Sample  Measurement                Outcome
        core-1  XRF1@2021-02-01T06:01:00Z  summed using XRF1@2021-02-01T06:00:00Z
        core-1  XRF1@2021-02-01T06:08:00Z  set aside: the scale moved between XRF1@2021-02-01T06:00:00Z and XRF1@2021-02-01T07:20:00Z

        Sample  Summed  Live s  Below  Inside  Above  Total
        core-1       1  10.000      0   20000      0  20000

        Sample  Window  keV        Counts  Per live s     +/-
        core-1  Fe      6.2-6.6      9000    900.0000  9.4868
        core-1  Pb      12.4-12.8    2000    200.0000  4.4721

        Sample  Window  Used  Live s  Background  Overlap       Net     +/-   Limit
        core-1  Pb         1  10.000      0.0000   0.0000  200.0000  4.4721  0.9000  detected

        """,
    }

    expect run_command("tin.ore -w Fe=6.2:6.6 -w Pb=12.4:12.8") == CommandResult {
      stdout: """
        Reference                  Verdict
        XRF1@2021-02-01T06:00:00Z  accepted: offset 0.0 eV, gain 100.0000 eV
        XRF1@2021-02-01T07:20:00Z  accepted: offset -50.0 eV, gain 102.3810 eV

        Sample  Measurement                Outcome
        core-1  XRF1@2021-02-01T06:01:00Z  summed using XRF1@2021-02-01T06:00:00Z
        core-1  XRF1@2021-02-01T06:08:00Z  summed using XRF1@2021-02-01T06:00:00Z

        Sample  Summed  Live s  Below  Inside  Above  Total
        core-1       2  20.000      0   40030      0  40030

        Sample  Window  keV        Counts  Per live s     +/-
        core-1  Fe      6.2-6.6     18010    900.5000  6.7101
        core-1  Pb      12.4-12.8    4010    200.5000  3.1662

        """,
    }
  })
}

test "coarse common channels don't spoil a rate" with scenarios {
  in_empty_folder(() => {
    write_file("coarse.ore", file_of([
      lab_reference(0, 20),
      measurement("core-1", 8, counts_from(62, [601, 4100, 4100, 600, 0, 0, 0, 0, 30, 20])),
      measurement("core-1", 11, counts_from(62, [603, 4102, 4100, 602, 0, 0, 0, 0, 10, 40])),
    ]))

    windows = "-w Fe=6.2:6.6 -w Core=6.25:6.55 -w End=7:7.2 -w Past=7:7.3"
    expect run_command("coarse.ore --step 1 --channels 10 {windows}") == CommandResult {
      stdout: """
        Reference                  Verdict
        XRF1@2021-02-01T06:00:00Z  accepted: offset 0.0 eV, gain 100.0000 eV

        Sample  Measurement                Outcome
        core-1  XRF1@2021-02-01T06:08:00Z  summed using XRF1@2021-02-01T06:00:00Z
        core-1  XRF1@2021-02-01T06:11:00Z  summed using XRF1@2021-02-01T06:00:00Z

        Sample  Summed  Live s  Below  Inside  Above  Total
        core-1       2  20.000      0   18908      0  18908

        Sample  Window  keV        Counts  Per live s     +/-
        core-1  Fe      6.2-6.6     18808    940.4000  6.8571
        core-1  Core    6.25-6.55   17604    880.2000  6.6340
        core-1  End     7-7.2         100      5.0000  0.5000
        core-1  Past    7-7.3         100      5.0000  0.5000  may be too low: not covered by 2 of 2 measurements

        """,
    }
  })
}

test "copies with different start times are set aside, until one is excluded" with scenarios {
  in_empty_folder(() => {
    write_file("twice.ore", file_of([
      lab_reference(0, 20),
      measurement("core-1", 8, counts_from(63, [620, 380])),
      measurement("core-1", 56, counts_from(63, [620, 380])),
      measurement("core-1", 11, counts_from(63, [620, 380]), live_ms: 20_000),
      measurement("blank", 22, counts_from(63, [620, 379])),
      measurement("blank", 24, counts_from(63, [620, 379])),
    ]))

    expect run_command("twice.ore -w Fe=6.2:6.6") == CommandResult {
      exit_code: 1,
      stdout: """
        Reference                  Verdict
        XRF1@2021-02-01T06:00:00Z  accepted: offset 0.0 eV, gain 100.0000 eV

        Sample  Measurement                Outcome
        blank   XRF1@2021-02-01T06:22:00Z  summed using XRF1@2021-02-01T06:00:00Z
        blank   XRF1@2021-02-01T06:24:00Z  summed using XRF1@2021-02-01T06:00:00Z
        core-1  XRF1@2021-02-01T06:08:00Z  set aside: it has the same counts as XRF1@2021-02-01T06:56:00Z
        core-1  XRF1@2021-02-01T06:11:00Z  summed using XRF1@2021-02-01T06:00:00Z
        core-1  XRF1@2021-02-01T06:56:00Z  set aside: it has the same counts as XRF1@2021-02-01T06:08:00Z

        Sample  Summed  Live s  Below  Inside  Above  Total
        blank        2  20.000      0    1998      0   1998
        core-1       1  20.000      0    1000      0   1000

        Sample  Window  keV      Counts  Per live s     +/-
        blank   Fe      6.2-6.6    1998     99.9000  2.2349
        core-1  Fe      6.2-6.6    1000     50.0000  1.5811

        """,
    }

    expect run_command("twice.ore -x XRF1@2021-02-01T06:56:00Z -w Fe=6.2:6.6") == CommandResult {
      stdout: """
        Excluded
        XRF1@2021-02-01T06:56:00Z

        Reference                  Verdict
        XRF1@2021-02-01T06:00:00Z  accepted: offset 0.0 eV, gain 100.0000 eV

        Sample  Measurement                Outcome
        blank   XRF1@2021-02-01T06:22:00Z  summed using XRF1@2021-02-01T06:00:00Z
        blank   XRF1@2021-02-01T06:24:00Z  summed using XRF1@2021-02-01T06:00:00Z
        core-1  XRF1@2021-02-01T06:08:00Z  summed using XRF1@2021-02-01T06:00:00Z
        core-1  XRF1@2021-02-01T06:11:00Z  summed using XRF1@2021-02-01T06:00:00Z

        Sample  Summed  Live s  Below  Inside  Above  Total
        blank        2  20.000      0    1998      0   1998
        core-1       2  30.000      0    2000      0   2000

        Sample  Window  keV      Counts  Per live s     +/-
        blank   Fe      6.2-6.6    1998     99.9000  2.2349
        core-1  Fe      6.2-6.6    2000     66.6667  1.4907  repeats disagree: lowest XRF1@2021-02-01T06:11:00Z, highest XRF1@2021-02-01T06:08:00Z

        """,
    }
  })
}

fn flat_file() -> List<u8> {
  file_of([
    lab_reference(0, 20),
    measurement("blank", 1, on_background(100, [])),
    measurement("heavy", 8, on_background(100, [(63, 256), (64, 256)])),
    measurement("light", 9, on_background(20, [(63, 256), (64, 256)])),
    measurement("light", 11, on_background(40, [(63, 512), (64, 512)]), live_ms: 20_000),
  ])
}

test "a net rate is the same in a light matrix and a heavy one" with scenarios {
  in_empty_folder(() => {
    write_file("flat.ore", flat_file())
    expect run_command("flat.ore -w Fe=6.2:6.6 -b Fe=5.8:6 -b Fe=6.8:7") == CommandResult {
      stdout: """
        Reference                  Verdict
        XRF1@2021-02-01T06:00:00Z  accepted: offset 0.0 eV, gain 100.0000 eV

        Sample  Measurement                Outcome
        blank   XRF1@2021-02-01T06:01:00Z  summed using XRF1@2021-02-01T06:00:00Z
        heavy   XRF1@2021-02-01T06:08:00Z  summed using XRF1@2021-02-01T06:00:00Z
        light   XRF1@2021-02-01T06:09:00Z  summed using XRF1@2021-02-01T06:00:00Z
        light   XRF1@2021-02-01T06:11:00Z  summed using XRF1@2021-02-01T06:00:00Z

        Sample  Summed  Live s  Below  Inside  Above  Total
        blank        1  10.000      0    7200      0   7200
        heavy        1  10.000      0    7712      0   7712
        light        2  30.000      0    5856      0   5856

        Sample  Window  keV      Counts  Per live s     +/-
        blank   Fe      6.2-6.6     400     40.0000  2.0000
        heavy   Fe      6.2-6.6     912     91.2000  3.0199
        light   Fe      6.2-6.6    1776     59.2000  1.4048

        Sample  Window  Used  Live s  Background  Overlap      Net     +/-   Limit
        blank   Fe         1  10.000     40.0000   0.0000   0.0000  2.8284  8.9472  not detected
        heavy   Fe         1  10.000     40.0000   0.0000  51.2000  3.6222  8.9472  detected
        light   Fe         2  30.000      8.0000   0.0000  51.2000  1.4967  2.3460  detected

        """,
    }
  })
}

test "two bands follow a sloping background, and one doesn't" with scenarios {
  slope = List.filled_by(72, channel => u32(120 - channel))
  var with_lines = copy slope
  for (channel, extra) in [(45, 256), (63, 512), (64, 256)] { with_lines[channel] += u32(extra) }
  in_empty_folder(() => {
    write_file("slope.ore", file_of([
      lab_reference(0, 20),
      measurement("bare", 1, slope),
      measurement("ore", 8, with_lines, live_ms: 30_000),
    ]))

    command = "slope.ore --background Fe=6.6:7.2 --step 1 --channels 10"
      + " -w Ti=4.3:4.7 -w All=1:7 -w Fe=6.2:6.6 -b Fe=5:5.2 -b Ti=3.85:4.15"
    expect run_command(command) == CommandResult {
      stdout: """
        Reference                  Verdict
        XRF1@2021-02-01T06:00:00Z  accepted: offset 0.0 eV, gain 100.0000 eV

        Sample  Measurement                Outcome
        bare    XRF1@2021-02-01T06:01:00Z  summed using XRF1@2021-02-01T06:00:00Z
        ore     XRF1@2021-02-01T06:08:00Z  summed using XRF1@2021-02-01T06:00:00Z

        Sample  Summed  Live s  Below  Inside  Above  Total
        bare         1  10.000      0    6084      0   6084
        ore          1  30.000      0    7108      0   7108

        Sample  Window  keV      Counts  Per live s     +/-
        bare    Ti      4.3-4.7     302     30.2000  1.7378
        bare    All     1-7        4830    483.0000  6.9498
        bare    Fe      6.2-6.6     226     22.6000  1.5033
        ore     Ti      4.3-4.7     558     18.6000  0.7874
        ore     All     1-7        5854    195.1333  2.5504
        ore     Fe      6.2-6.6     994     33.1333  1.0509

        Sample  Window  Used  Live s  Background  Overlap      Net     +/-   Limit
        bare    Ti         1  10.000     32.2667   0.0000  -2.0667  2.7060  8.6939  not detected
        bare    Fe         1  10.000     22.6000   0.0000   0.0000  1.8454  6.0043  not detected
        ore     Ti         1  30.000     10.7556   0.0000   7.8444  1.0479  2.8980  detected
        ore     Fe         1  30.000      7.5333   0.0000  25.6000  1.1098  2.0014  detected

        """,
    }
  })
}

fn short_file() -> List<u8> {
  file_of([
    lab_reference(0, 20),
    measurement("a", 1, on_background(20, [(54, 512), (63, 256)])),
    measurement("a", 8, on_background(50, [(54, 1024), (63, 256)])[..68], live_ms: 20_000),
    measurement("a", 22, on_background(90, [(63, 256)])),
    measurement("b", 9, on_background(30, [(63, 256)])[..68]),
    lab_reference(72, 19),
  ])
}

test "a net rate leaves out a measurement that misses a band" with scenarios {
  in_empty_folder(() => {
    write_file("short.ore", short_file())
    expect run_command("short.ore -w Fe=6.2:6.6 -b Fe=5.8:6 -b Fe=6.8:7") == CommandResult {
      exit_code: 1,
      stdout: """
        Reference                  Verdict
        XRF1@2021-02-01T06:00:00Z  accepted: offset 0.0 eV, gain 100.0000 eV
        XRF1@2021-02-01T07:12:00Z  accepted: offset 100.0 eV, gain 100.0000 eV

        Sample  Measurement                Outcome
        a       XRF1@2021-02-01T06:01:00Z  summed using XRF1@2021-02-01T06:00:00Z
        a       XRF1@2021-02-01T06:08:00Z  summed using XRF1@2021-02-01T06:00:00Z
        a       XRF1@2021-02-01T06:22:00Z  set aside: the scale moved between XRF1@2021-02-01T06:00:00Z and XRF1@2021-02-01T07:12:00Z
        b       XRF1@2021-02-01T06:09:00Z  summed using XRF1@2021-02-01T06:00:00Z

        Sample  Summed  Live s  Below  Inside  Above  Total
        a            2  30.000      0    6888      0   6888
        b            1  10.000      0    2296      0   2296

        Sample  Window  keV      Counts  Per live s     +/-
        a       Fe      6.2-6.6     792     26.4000  0.9381
        b       Fe      6.2-6.6     376     37.6000  1.9391

        Sample  Window  Used  Live s  Background  Overlap      Net     +/-   Limit
        a       Fe         1  10.000      8.0000   0.0000  25.6000  2.0396  4.2713  detected
        b       Fe         0   0.000           -        -        -       -       -  not covered

        """,
    }
  })
}

test "a net that's just at its limit isn't detected" with scenarios {
  in_empty_folder(() => {
    write_file("edge.ore", file_of([
      lab_reference(0, 20),
      measurement("a", 1, on_background(0, [(63, 9)])),
      measurement("b", 8, on_background(0, [(63, 10)])),
      measurement("c", 9, on_background(0, [(59, 20), (63, 44)])),
      measurement("d", 11, on_background(0, [(59, 20), (63, 45)])),
      measurement("e", 22, on_background(0, [(59, 56), (63, 16)])),
      measurement("f", 24, on_background(0, [(59, 56), (63, 22)])),
    ]))

    expect run_command("edge.ore -w Fe=6.2:6.6 -b Fe=5.8:6.2") == CommandResult {
      stdout: """
        Reference                  Verdict
        XRF1@2021-02-01T06:00:00Z  accepted: offset 0.0 eV, gain 100.0000 eV

        Sample  Measurement                Outcome
        a       XRF1@2021-02-01T06:01:00Z  summed using XRF1@2021-02-01T06:00:00Z
        b       XRF1@2021-02-01T06:08:00Z  summed using XRF1@2021-02-01T06:00:00Z
        c       XRF1@2021-02-01T06:09:00Z  summed using XRF1@2021-02-01T06:00:00Z
        d       XRF1@2021-02-01T06:11:00Z  summed using XRF1@2021-02-01T06:00:00Z
        e       XRF1@2021-02-01T06:22:00Z  summed using XRF1@2021-02-01T06:00:00Z
        f       XRF1@2021-02-01T06:24:00Z  summed using XRF1@2021-02-01T06:00:00Z

        Sample  Summed  Live s  Below  Inside  Above  Total
        a            1  10.000      0       9      0      9
        b            1  10.000      0      10      0     10
        c            1  10.000      0      64      0     64
        d            1  10.000      0      65      0     65
        e            1  10.000      0      72      0     72
        f            1  10.000      0      78      0     78

        Sample  Window  keV      Counts  Per live s     +/-
        a       Fe      6.2-6.6       9      0.9000  0.3000
        b       Fe      6.2-6.6      10      1.0000  0.3162
        c       Fe      6.2-6.6      44      4.4000  0.6633
        d       Fe      6.2-6.6      45      4.5000  0.6708
        e       Fe      6.2-6.6      16      1.6000  0.4000
        f       Fe      6.2-6.6      22      2.2000  0.4690

        Sample  Window  Used  Live s  Background  Overlap      Net     +/-   Limit
        a       Fe         1  10.000      0.0000   0.0000   0.9000  0.3000  0.9000  not detected
        b       Fe         1  10.000      0.0000   0.0000   1.0000  0.3162  0.9000  detected
        c       Fe         1  10.000      2.0000   0.0000   2.4000  0.8000  2.4000  not detected
        d       Fe         1  10.000      2.0000   0.0000   2.5000  0.8062  2.4000  detected
        e       Fe         1  10.000      5.6000   0.0000  -4.0000  0.8485  3.6566  too much taken off
        f       Fe         1  10.000      5.6000   0.0000  -3.4000  0.8832  3.6566  not detected

        """,
    }
  })
}

test "bad bands are refused, and nothing is saved" with scenarios {
  in_empty_folder(() => {
    write_file("flat.ore", flat_file())
    command = "flat.ore -o sums.csv -w Fe=6.2:6.6"
    expect run_command("{command} -b Fe=5:5.2 -b Fe=5.8:6")
      == refusal("the window Fe=6.2:6.6 may have one band on each side, and none that overlaps it")
    expect run_command("{command} -b Cu=5:6")
      == refusal("Cu must name exactly one window, but names 0")
    expect run_command("{command} -b Fe=40:41")
      == refusal("the band Fe=40:41 isn't inside the common channels, which cover 0 to 40.96 keV")
    expect run_command("{command} -b Fe=6:5").exit_code == 2
    expect read_file("sums.csv") is none
  })
}

test "the net rates' table has its header even if no sample has a sum" with scenarios {
  with_small_files(() => {
    ran = run_command("a.ore -w Fe=6:7 -b Fe=5:6")
    expect ran.exit_code == 1
    expect ran.stdout.ends_with(
      "\n\nSample  Window  Used  Live s  Background  Overlap  Net  +/-  Limit\n"
    )
  })
}

test "other windows' lines are taken off, but overlaps can't be chained" with scenarios {
  chromium: List<(Int, u32)> = [(53, 5120), (54, 5120)]
  windows = "-w Cr=5.2:5.6 -w Mn=5.7:6.1 -w Fe=6.2:6.6"
  bands = "-b Cr=4.8:5 -b Mn=4.8:5 -b Mn=6.8:7 -b Fe=6.8:7"
  in_empty_folder(() => {
    write_file("chrome.ore", file_of([
      lab_reference(0, 20),
      measurement("chromite", 1, on_background(10, chromium + [(58, 512), (59, 512)])),
      measurement(
        "mixed",
        8,
        on_background(10, chromium + [(58, 768), (59, 768), (63, 2560), (64, 2560)]),
      ),
      measurement("odd", 9, on_background(10, chromium + [(58, 256), (59, 256)])),
      measurement("quartz", 11, List.filled_by(72, n => u32(if n is 53 | 54 { 4 } else { 10 }))),
    ]))

    command = "chrome.ore {windows} {bands} --overlap Mn=Cr:0.1 --overlap Mn=Fe:0.0125"
    expect run_command(command) == CommandResult {
      stdout: """
        Reference                  Verdict
        XRF1@2021-02-01T06:00:00Z  accepted: offset 0.0 eV, gain 100.0000 eV

        Sample    Measurement                Outcome
        chromite  XRF1@2021-02-01T06:01:00Z  summed using XRF1@2021-02-01T06:00:00Z
        mixed     XRF1@2021-02-01T06:08:00Z  summed using XRF1@2021-02-01T06:00:00Z
        odd       XRF1@2021-02-01T06:09:00Z  summed using XRF1@2021-02-01T06:00:00Z
        quartz    XRF1@2021-02-01T06:11:00Z  summed using XRF1@2021-02-01T06:00:00Z

        Sample    Summed  Live s  Below  Inside  Above  Total
        chromite       1  10.000      0   11984      0  11984
        mixed          1  10.000      0   17616      0  17616
        odd            1  10.000      0   11472      0  11472
        quartz         1  10.000      0     708      0    708

        Sample    Window  keV      Counts  Per live s      +/-
        chromite  Cr      5.2-5.6   10280   1028.0000  10.1390
        chromite  Mn      5.7-6.1    1064    106.4000   3.2619
        chromite  Fe      6.2-6.6      40      4.0000   0.6325
        mixed     Cr      5.2-5.6   10280   1028.0000  10.1390
        mixed     Mn      5.7-6.1    1576    157.6000   3.9699
        mixed     Fe      6.2-6.6    5160    516.0000   7.1833
        odd       Cr      5.2-5.6   10280   1028.0000  10.1390
        odd       Mn      5.7-6.1     552     55.2000   2.3495
        odd       Fe      6.2-6.6      40      4.0000   0.6325
        quartz    Cr      5.2-5.6      28      2.8000   0.5292
        quartz    Mn      5.7-6.1      40      4.0000   0.6325
        quartz    Fe      6.2-6.6      40      4.0000   0.6325

        Sample    Window  Used  Live s  Background   Overlap        Net      +/-    Limit
        chromite  Cr         1  10.000      4.0000    0.0000  1024.0000  10.1784   3.7670  detected
        chromite  Mn         1  10.000      4.0000  102.4000     0.0000   3.4751  10.8850  not detected
        chromite  Fe         1  10.000      4.0000    0.0000     0.0000   1.0954   3.7670  not detected
        mixed     Cr         1  10.000      4.0000    0.0000  1024.0000  10.1784   3.7670  detected
        mixed     Mn         1  10.000      4.0000  108.8000    44.8000   4.1478  11.1608  detected
        mixed     Fe         1  10.000      4.0000    0.0000   512.0000   7.2388   3.7670  detected
        odd       Cr         1  10.000      4.0000    0.0000  1024.0000  10.1784   3.7670  detected
        odd       Mn         1  10.000      4.0000  102.4000   -51.2000   2.6375  10.8850  too much taken off
        odd       Fe         1  10.000      4.0000    0.0000     0.0000   1.0954   3.7670  not detected
        quartz    Cr         1  10.000      4.0000    0.0000    -1.2000   1.0392   3.7670  not detected
        quartz    Mn         1  10.000      4.0000   -0.1200     0.1200   0.9005   3.1691  not detected
        quartz    Fe         1  10.000      4.0000    0.0000     0.0000   1.0954   3.7670  not detected

        """,
    }

    expect run_command("chrome.ore {windows} {bands} --overlap Mn=Cr:0.1 --overlap Fe=Mn:0.1")
      == refusal("Mn can't be both a NAME and an OTHER of --overlap")
    expect run_command("chrome.ore {windows} --overlap Mn=Cr:0.1")
      == refusal("Mn is in an overlap, so it needs a band")
  })
}

test "a net rate leaves out a measurement that misses another window's band" with scenarios {
  in_empty_folder(() => {
    write_file("short.ore", short_file())
    command = "short.ore -w Cr=5.2:5.6 -w Fe=6.2:6.6 -w V=4.8:5.1"
      + " -b Cr=4:4.4 -b Fe=6.6:7 -b V=4:4.4 --overlap Cr=Fe:0.5"
    expect run_command(command) == CommandResult {
      exit_code: 1,
      stdout: """
        Reference                  Verdict
        XRF1@2021-02-01T06:00:00Z  accepted: offset 0.0 eV, gain 100.0000 eV
        XRF1@2021-02-01T07:12:00Z  accepted: offset 100.0 eV, gain 100.0000 eV

        Sample  Measurement                Outcome
        a       XRF1@2021-02-01T06:01:00Z  summed using XRF1@2021-02-01T06:00:00Z
        a       XRF1@2021-02-01T06:08:00Z  summed using XRF1@2021-02-01T06:00:00Z
        a       XRF1@2021-02-01T06:22:00Z  set aside: the scale moved between XRF1@2021-02-01T06:00:00Z and XRF1@2021-02-01T07:12:00Z
        b       XRF1@2021-02-01T06:09:00Z  summed using XRF1@2021-02-01T06:00:00Z

        Sample  Summed  Live s  Below  Inside  Above  Total
        a            2  30.000      0    6888      0   6888
        b            1  10.000      0    2296      0   2296

        Sample  Window  keV      Counts  Per live s     +/-
        a       Cr      5.2-5.6    1816     60.5333  1.4205
        a       Fe      6.2-6.6     792     26.4000  0.9381
        a       V       4.8-5.1     210      7.0000  0.4830
        b       Cr      5.2-5.6     120     12.0000  1.0954
        b       Fe      6.2-6.6     376     37.6000  1.9391
        b       V       4.8-5.1      90      9.0000  0.9487

        Sample  Window  Used  Live s  Background  Overlap      Net     +/-   Limit
        a       Cr         1  10.000      8.0000  12.8000  38.4000  2.7857  6.4067  detected
        a       Fe         1  10.000      8.0000   0.0000  25.6000  2.0396  4.2713  detected
        a       V          2  30.000      7.0000   0.0000   0.0000  0.6390  2.0729  not detected
        b       Cr         0   0.000           -        -        -       -       -  not covered
        b       Fe         0   0.000           -        -        -       -       -  not covered
        b       V          1  10.000      9.0000   0.0000   0.0000  1.2550  4.2418  not detected

        """,
    }
  })
}

fn printed_csv(rows: Str) -> CommandResult {
  CommandResult {
    stdout: "sample,window,from_kev,to_kev,summed,live_seconds,counts,rate,rate_sd,net_used,"
      + "net_live_seconds,background,overlap,net,net_sd,limit,verdict\n{rows}",
  }
}

fn day_file() -> List<u8> {
  file_of([
    lab_reference(0, 20),
    measurement("core-18", 1, on_background(10, [(44, 20), (63, 100), (64, 100)])),
    measurement("core-17", 8, on_background(5, [(62, 35), (63, 115), (64, 115), (65, 35)])),
    measurement(
      "core-17",
      9,
      on_background(5, [(62, 40), (63, 120), (64, 110), (65, 39)]),
      live_ms: 20_000,
    ),
  ])
}

test "--csv prints the rates in place of the report" with scenarios {
  in_empty_folder(() => {
    write_file("day.ore", day_file())
    expect run_command("day.ore --csv -w Fe=6.20:6.6 -w Ti=4.3:4.7") == printed_csv("""
      core-17,Fe,6.2,6.6,2,30.000,649,21.6333,0.8492,,,,,,,,
      core-17,Ti,4.3,4.7,2,30.000,40,1.3333,0.2108,,,,,,,,
      core-18,Fe,6.2,6.6,1,10.000,240,24.0000,1.5492,,,,,,,,
      core-18,Ti,4.3,4.7,1,10.000,60,6.0000,0.7746,,,,,,,,

      """)

    expect run_command("day.ore -w Fe=6.20:6.6 -w Ti=4.3:4.7") == CommandResult {
      stdout: """
        Reference                  Verdict
        XRF1@2021-02-01T06:00:00Z  accepted: offset 0.0 eV, gain 100.0000 eV

        Sample   Measurement                Outcome
        core-17  XRF1@2021-02-01T06:08:00Z  summed using XRF1@2021-02-01T06:00:00Z
        core-17  XRF1@2021-02-01T06:09:00Z  summed using XRF1@2021-02-01T06:00:00Z
        core-18  XRF1@2021-02-01T06:01:00Z  summed using XRF1@2021-02-01T06:00:00Z

        Sample   Summed  Live s  Below  Inside  Above  Total
        core-17       2  30.000      0    1329      0   1329
        core-18       1  10.000      0     940      0    940

        Sample   Window  keV      Counts  Per live s     +/-
        core-17  Fe      6.2-6.6     649     21.6333  0.8492
        core-17  Ti      4.3-4.7      40      1.3333  0.2108
        core-18  Fe      6.2-6.6     240     24.0000  1.5492
        core-18  Ti      4.3-4.7      60      6.0000  0.7746

        """,
    }
  })
}

test "--csv gives a net rate just for the windows that have bands" with scenarios {
  in_empty_folder(() => {
    write_file("chrome.ore", file_of([
      lab_reference(0, 20),
      measurement("chromite", 1, on_background(10, [(53, 100), (54, 100), (58, 11), (59, 11)])),
      measurement(
        "wad",
        8,
        on_background(10, [(53, 20), (54, 20), (58, 102), (59, 102)]),
        live_ms: 20_000,
      ),
    ]))

    command = "chrome.ore -w Cr=5.2:5.6 -w All=1:7 -w Mn=5.7:6.1"
      + " -b Cr=4.8:5.2 -b Mn=4.8:5.2 -b Mn=6.6:7 --overlap Mn=Cr:0.1 --csv"
    expect run_command(command) == printed_csv("""
      chromite,Cr,5.2,5.6,1,10.000,240,24.0000,1.5492,1,10.000,4.0000,0.0000,20.0000,1.6733,3.1708,detected
      chromite,All,1,7,1,10.000,822,82.2000,2.8671,,,,,,,,
      chromite,Mn,5.7,6.1,1,10.000,62,6.2000,0.7874,1,10.000,4.0000,2.0000,0.2000,0.9209,3.2167,not detected
      wad,Cr,5.2,5.6,1,20.000,80,4.0000,0.4472,1,20.000,2.0000,0.0000,2.0000,0.5477,1.5854,detected
      wad,All,1,7,1,20.000,844,42.2000,1.4526,,,,,,,,
      wad,Mn,5.7,6.1,1,20.000,244,12.2000,0.7810,1,20.000,2.0000,0.2000,10.0000,0.8142,1.4569,detected

      """)
  })
}

test "--csv leaves the five figures empty where a net rate isn't covered" with scenarios {
  in_empty_folder(() => {
    write_file("short.ore", file_of([
      lab_reference(0, 20),
      measurement("long", 1, on_background(10, [(63, 100), (64, 100)])),
      measurement("long", 8, on_background(10, [(63, 110), (64, 110)])[..67], live_ms: 20_000),
      measurement("short", 9, on_background(10, [(63, 50), (64, 50)])[..67]),
    ]))

    command = "short.ore --csv -w Fe=6.2:6.6 -b Fe=5.8:6 -b Fe=6.8:7"
    expect run_command(command) == printed_csv("""
      long,Fe,6.2,6.6,2,30.000,500,16.6667,0.7454,1,10.000,4.0000,0.0000,20.0000,1.6733,3.1708,detected
      short,Fe,6.2,6.6,1,10.000,140,14.0000,1.1832,0,0.000,,,,,,not covered

      """)
  })
}

test "--csv quotes names, and doesn't change the sums that are saved" with scenarios {
  in_empty_folder(() => {
    write_file("names.ore", file_of([
      lab_reference(0, 20),
      measurement("hole 7, 12 m", 1, on_background(10, [(63, 100), (64, 100)])),
      measurement(`pulp "B"`, 8, on_background(10, [(63, 50), (64, 50)])),
    ]))

    windows = "-w 'Fe, narrow=6.3:6.5' -w Fe=6.2:6.6 -w Fe=6:7"
    expect run_command("--csv names.ore -o sums.csv {windows}") == printed_csv("""
      "hole 7, 12 m","Fe, narrow",6.3,6.5,1,10.000,220,22.0000,1.4832,,,,,,,,
      "hole 7, 12 m",Fe,6.2,6.6,1,10.000,240,24.0000,1.5492,,,,,,,,
      "hole 7, 12 m",Fe,6,7,1,10.000,300,30.0000,1.7321,,,,,,,,
      "pulp ""B""\","Fe, narrow",6.3,6.5,1,10.000,120,12.0000,1.0954,,,,,,,,
      "pulp ""B""\",Fe,6.2,6.6,1,10.000,140,14.0000,1.1832,,,,,,,,
      "pulp ""B""\",Fe,6,7,1,10.000,200,20.0000,1.4142,,,,,,,,

      """)

    expect run_command("names.ore -o plain.csv {windows}").exit_code == 0
    expect read_file("sums.csv") is some(saved) and read_file("plain.csv") == saved
  })
}

test "--csv needs a window, and nothing is saved without one" with scenarios {
  in_empty_folder(() => {
    write_file("day.ore", day_file())
    expect run_command("day.ore --csv -o sums.csv") == refusal("--csv needs at least one --window")
    expect read_file("sums.csv") is none
  })
}

test "--csv still says why a measurement is set aside, even if none is left" with scenarios {
  with_small_files(() => {
    expect run_command("a.ore --csv -w Fe=6:7") == CommandResult {
      ..printed_csv(""),
      exit_code: 1,
      stderr: "orespec: A: X1@1970-01-01T00:10:00Z was set aside: "
        + "no reference has its detector and calibration\n",
    }
  })
}

test "--csv still says that a rate may be too low, which changes no exit code" with scenarios {
  with_small_files(() => {
    expect run_command("a.ore ref.ore --csv -w Sn=25:26") == CommandResult {
      ..printed_csv("A,Sn,25,26,1,40.000,0,0.0000,0.0000,,,,,,,,\n"),
      stderr: "orespec: A: the rate in Sn=25:26 may be too low: "
        + "not covered by 1 of 1 measurement\n",
    }
  })
}

test "a rate is marked if its repeats disagree, with or without --csv" with scenarios {
  in_empty_folder(() => {
    write_file("repeats.ore", file_of([
      lab_reference(0, 20),
      measurement("empty", 1, counts_from(63, [4392, 4608])),
      measurement("empty", 8, counts_from(63, [])),
      measurement("edge", 9, counts_from(63, [288, 512])),
      measurement("edge", 11, counts_from(63, [600, 600])),
      measurement("over", 22, counts_from(63, [600, 601])),
      measurement("over", 24, counts_from(63, [287, 512])),
      measurement("timed", 25, counts_from(63, [4402, 4608])),
      measurement("timed", 32, counts_from(63, [9010, 9010]), live_ms: 20_000),
      measurement("short", 33, counts_from(63, [4412, 4608])),
      measurement("short", 35, counts_from(63, [])[..40]),
      measurement("worst", 46, counts_from(63, [4422, 4608])),
      measurement("worst", 48, counts_from(63, [4432, 4608]), live_ms: 50),
      measurement("worst", 49, counts_from(63, [])[..40]),
    ]))

    expect run_command("repeats.ore -w Fe=6.2:6.6 -w Ti=4.3:4.7") == CommandResult {
      stdout: """
        Reference                  Verdict
        XRF1@2021-02-01T06:00:00Z  accepted: offset 0.0 eV, gain 100.0000 eV

        Sample  Measurement                Outcome
        edge    XRF1@2021-02-01T06:09:00Z  summed using XRF1@2021-02-01T06:00:00Z
        edge    XRF1@2021-02-01T06:11:00Z  summed using XRF1@2021-02-01T06:00:00Z
        empty   XRF1@2021-02-01T06:01:00Z  summed using XRF1@2021-02-01T06:00:00Z
        empty   XRF1@2021-02-01T06:08:00Z  summed using XRF1@2021-02-01T06:00:00Z
        over    XRF1@2021-02-01T06:22:00Z  summed using XRF1@2021-02-01T06:00:00Z
        over    XRF1@2021-02-01T06:24:00Z  summed using XRF1@2021-02-01T06:00:00Z
        short   XRF1@2021-02-01T06:33:00Z  summed using XRF1@2021-02-01T06:00:00Z
        short   XRF1@2021-02-01T06:35:00Z  summed using XRF1@2021-02-01T06:00:00Z
        timed   XRF1@2021-02-01T06:25:00Z  summed using XRF1@2021-02-01T06:00:00Z
        timed   XRF1@2021-02-01T06:32:00Z  summed using XRF1@2021-02-01T06:00:00Z
        worst   XRF1@2021-02-01T06:46:00Z  summed using XRF1@2021-02-01T06:00:00Z
        worst   XRF1@2021-02-01T06:48:00Z  summed using XRF1@2021-02-01T06:00:00Z
        worst   XRF1@2021-02-01T06:49:00Z  summed using XRF1@2021-02-01T06:00:00Z

        Sample  Summed  Live s  Below  Inside  Above  Total
        edge         2  20.000      0    2000      0   2000
        empty        2  20.000      0    9000      0   9000
        over         2  20.000      0    2000      0   2000
        short        2  20.000      0    9020      0   9020
        timed        2  30.000      0   27030      0  27030
        worst        3  20.050      0   18070      0  18070

        Sample  Window  keV      Counts  Per live s     +/-
        edge    Fe      6.2-6.6    2000    100.0000  2.2361
        edge    Ti      4.3-4.7       0      0.0000  0.0000
        empty   Fe      6.2-6.6    9000    450.0000  4.7434  repeats disagree: lowest XRF1@2021-02-01T06:08:00Z, highest XRF1@2021-02-01T06:01:00Z
        empty   Ti      4.3-4.7       0      0.0000  0.0000
        over    Fe      6.2-6.6    2000    100.0000  2.2361  repeats disagree: lowest XRF1@2021-02-01T06:24:00Z, highest XRF1@2021-02-01T06:22:00Z
        over    Ti      4.3-4.7       0      0.0000  0.0000
        short   Fe      6.2-6.6    9020    451.0000  4.7487  may be too low: not covered by 1 of 2 measurements
        short   Ti      4.3-4.7       0      0.0000  0.0000  may be too low: not covered by 1 of 2 measurements
        timed   Fe      6.2-6.6   27030    901.0000  5.4803
        timed   Ti      4.3-4.7       0      0.0000  0.0000
        worst   Fe      6.2-6.6   18070    901.2469  6.7045  may be too low: not covered by 1 of 3 measurements; repeats disagree: lowest XRF1@2021-02-01T06:46:00Z, highest XRF1@2021-02-01T06:48:00Z
        worst   Ti      4.3-4.7       0      0.0000  0.0000  may be too low: not covered by 1 of 3 measurements

        """,
    }

    printed = printed_csv("""
      edge,Fe,6.2,6.6,2,20.000,2000,100.0000,2.2361,,,,,,,,
      empty,Fe,6.2,6.6,2,20.000,9000,450.0000,4.7434,,,,,,,,
      over,Fe,6.2,6.6,2,20.000,2000,100.0000,2.2361,,,,,,,,
      short,Fe,6.2,6.6,2,20.000,9020,451.0000,4.7487,,,,,,,,
      timed,Fe,6.2,6.6,2,30.000,27030,901.0000,5.4803,,,,,,,,
      worst,Fe,6.2,6.6,3,20.050,18070,901.2469,6.7045,,,,,,,,

      """)

    expect run_command("repeats.ore --csv -w Fe=6.2:6.6") == CommandResult {
      ..printed,
      stderr: """
        orespec: empty: in Fe=6.2:6.6, repeats disagree: lowest XRF1@2021-02-01T06:08:00Z, highest XRF1@2021-02-01T06:01:00Z
        orespec: over: in Fe=6.2:6.6, repeats disagree: lowest XRF1@2021-02-01T06:24:00Z, highest XRF1@2021-02-01T06:22:00Z
        orespec: short: the rate in Fe=6.2:6.6 may be too low: not covered by 1 of 2 measurements
        orespec: worst: the rate in Fe=6.2:6.6 may be too low: not covered by 1 of 3 measurements
        orespec: worst: in Fe=6.2:6.6, repeats disagree: lowest XRF1@2021-02-01T06:46:00Z, highest XRF1@2021-02-01T06:48:00Z

        """,
    }
  })
}
