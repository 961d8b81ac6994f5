// Which references are accepted, and how far off in time one may be.
import server/scenarios { CommandResult, run_command, write_file }
import ../energy { Energy, Kev }
import ../fixtures { counts_of_lines, file_of, id_at, on_detector, reference_at, run_of }
import ../lab { counts_from, lab_reference, lab_run, measurement, wide_with_pairs }
import ../main { in_empty_folder, with_small_files }
import ../runs { Name, Run, RunId }

// Whether a.ore's measurement, which starts at minute 10, is summed with this as its reference.
fn is_summed_using(reference: Run, options: Str = "") -> Bool {
  write_file("only.ore", file_of([reference]))
  ran = run_command("a.ore only.ore {options}")
  is_summed = ran.stdout.contains("summed using")
  expect (ran.exit_code, ran.stderr) == (if is_summed { 0 } else { 1 }, "")
  is_summed
}

fn reference_after(age: Duration) -> Run {
  Run { ..reference_at(0), id: RunId { ..id_at(0), started: id_at(10).started + age } }
}

test "a reference may be as far off in time as --max-age, which is 8h by default" with scenarios {
  (options, limit) = each(("", 8h), ("--max-age 1s", 1s), ("--max-age 9000h", 9000h))
  with_small_files(() => {
    expect is_summed_using(reference_after(limit), options)
    expect not is_summed_using(reference_after(limit + 1ms), options)
  })
}

test "a peak may drift by --max-shift, which is 0.25 keV by default" with scenarios {
  (options, limit) = each(("", Kev(0.25)), ("--max-shift 0.005", 0.005), ("--max-shift 2", 2))
  with_small_files(() => {
    expect is_summed_using(reference_at(0, offset: limit - 0.001), options)
    expect not is_summed_using(reference_at(0, offset: limit + 0.001), options)
  })
}

// The best straight line misses its middle peak by `residual`, and the outer two by half of that.
fn bent_reference(residual: Kev) -> Run {
  middle = Kev(10) + Kev.units(residual.units * 3 / 2)
  run_of(:reference([5, 10, 15]), 0, counts_of_lines([5, middle, 15]))
}

test "the fit may miss a line by --max-residual, which is 0.02 keV by default" with scenarios {
  (options, limit) = each(
    ("", Kev(0.02)),
    ("--max-residual 0.002", 0.002),
    ("--max-residual 0.6 --max-shift 1", 0.6),
  )

  with_small_files(() => {
    expect is_summed_using(bent_reference(Kev.units(limit.units * 95 / 100)), options)
    expect not is_summed_using(bent_reference(Kev.units(limit.units * 105 / 100)), options)
  })
}

// The detector hasn't drifted, but titanium's strong line pushes the peak of its weak one aside.
test "a reference isn't used if its only two peaks disturb each other" with scenarios {
  counts = fixtures.counts_with_heights([(4.511 / 0.02, 5000.0), (4.932 / 0.02, 650.0)])
  with_small_files(() => {
    expect not is_summed_using(run_of(:reference([4.511, 4.932]), 0, counts))
  })
}

// Its known lines belong in channels 63 and 171, and the ones after those.
fn standard_on(detector: Name, peaks: [(Int, u32)]) -> Run {
  counts = wide_with_pairs(peaks.map(((first, height)) => (first, height, height)))
  on_detector(detector, lab_run(:reference([6.4, 17.2]), 0, counts))
}

test "a reference is rejected if each of its peaks may be a K-beta line" with scenarios {
  in_empty_folder(() => {
    write_file("beta.ore", file_of([
      standard_on("XRF1", [(56, 10_000), (63, 1400), (152, 10_000), (171, 1400)]),
      standard_on("XRF2", [(63, 10_000), (70, 1400), (171, 10_000), (192, 1400)]),
      standard_on("XRF3", [(56, 10_000), (63, 1400), (171, 10_000)]),
      standard_on("XRF4", [(56, 10_000), (63, 1400), (152, 2600), (171, 1400)]),
      measurement("core-1", 1, counts_from(56, [4392, 4608])),
      on_detector("XRF2", measurement("core-2", 1, counts_from(63, [4402, 4608]))),
      on_detector("XRF3", measurement("core-3", 1, counts_from(63, [4412, 4608]))),
      on_detector("XRF4", measurement("core-4", 1, counts_from(63, [4422, 4608]))),
    ]))

    expect run_command("beta.ore -w Fe=6.2:6.6") == CommandResult {
      exit_code: 1,
      stdout: """
        Reference                  Verdict
        XRF1@2021-02-01T06:00:00Z  rejected: its peaks may be K-beta lines
        XRF2@2021-02-01T06:00:00Z  accepted: offset 0.0 eV, gain 100.0000 eV
        XRF3@2021-02-01T06:00:00Z  accepted: offset 0.0 eV, gain 100.0000 eV
        XRF4@2021-02-01T06:00:00Z  accepted: offset 0.0 eV, gain 100.0000 eV

        Sample  Measurement                Outcome
        core-1  XRF1@2021-02-01T06:01:00Z  set aside: nearest reference XRF1@2021-02-01T06:00:00Z was rejected
        core-2  XRF2@2021-02-01T06:01:00Z  summed using XRF2@2021-02-01T06:00:00Z
        core-3  XRF3@2021-02-01T06:01:00Z  summed using XRF3@2021-02-01T06:00:00Z
        core-4  XRF4@2021-02-01T06:01:00Z  summed using XRF4@2021-02-01T06:00:00Z

        Sample  Summed  Live s  Below  Inside  Above  Total
        core-2       1  10.000      0    9010      0   9010
        core-3       1  10.000      0    9020      0   9020
        core-4       1  10.000      0    9030      0   9030

        Sample  Window  keV      Counts  Per live s     +/-
        core-2  Fe      6.2-6.6    9010    901.0000  9.4921
        core-3  Fe      6.2-6.6    9020    902.0000  9.4974
        core-4  Fe      6.2-6.6    9030    903.0000  9.5026

        """,
    }
  })
}

// It has 120 channels, and each peak is in one of these and the next.
fn reference_with(minute: Int, lines: [Energy], peaks: [Int], height: u32 = 10_000) -> Run {
  counts = wide_with_pairs(peaks.map(first => (first, height, height)))
  lab_run(:reference(lines), minute, counts[..120])
}

test "each bad reference has its reason, and --exclude and --max-residual can help" with scenarios {
  in_empty_folder(() => {
    write_file("refs.ore", file_of([
      lab_reference(0, 20),
      measurement("core-1", 1, counts_from(63, [4392, 4608])),
      lab_reference(8, 20),
      lab_reference(8, 19),
      reference_with(9, [2.1], [20]),
      reference_with(22, [2.1, 6.4], [18, 22, 63]),
      reference_with(35, [2.1, 6.4], [22, 61]),
      reference_with(46, [2.1, 6.4, 9], [20, 64, 89]),
      reference_with(59, [8.9, 9.5], [88, 94], height: 40),
    ]))

    expect run_command("refs.ore -w Fe=6.2:6.6") == CommandResult {
      exit_code: 1,
      stdout: """
        Reference                  Verdict
        XRF1@2021-02-01T06:00:00Z  accepted: offset 0.0 eV, gain 100.0000 eV
        XRF1@2021-02-01T06:08:00Z  rejected: its copies differ
        XRF1@2021-02-01T06:09:00Z  rejected: fewer than two known lines
        XRF1@2021-02-01T06:22:00Z  rejected: peaks and lines don't pair off near 2.1 keV
        XRF1@2021-02-01T06:35:00Z  rejected: the fitted scale is too far from the calibration
        XRF1@2021-02-01T06:46:00Z  rejected: the fitted scale misses the line at 6.4 keV
        XRF1@2021-02-01T06:59:00Z  rejected: its peaks are too faint or too close together to give the gain

        Sample  Measurement                Outcome
        core-1  XRF1@2021-02-01T06:01:00Z  set aside: reference XRF1@2021-02-01T06:08:00Z on its other side was rejected

        Sample  Summed  Live s  Below  Inside  Above  Total

        Sample  Window  keV  Counts  Per live s  +/-

        """,
    }

    command = "refs.ore -x XRF1@2021-02-01T06:08:00Z --max-residual 0.07 -w Fe=6.2:6.6"
    expect run_command(command) == CommandResult {
      stdout: """
        Excluded
        XRF1@2021-02-01T06:08:00Z

        Reference                  Verdict
        XRF1@2021-02-01T06:00:00Z  accepted: offset 0.0 eV, gain 100.0000 eV
        XRF1@2021-02-01T06:09:00Z  rejected: fewer than two known lines
        XRF1@2021-02-01T06:22:00Z  rejected: peaks and lines don't pair off near 2.1 keV
        XRF1@2021-02-01T06:35:00Z  rejected: the fitted scale is too far from the calibration
        XRF1@2021-02-01T06:46:00Z  accepted: offset -18.1 eV, gain 99.7405 eV
        XRF1@2021-02-01T06:59:00Z  rejected: its peaks are too faint or too close together to give the gain

        Sample  Measurement                Outcome
        core-1  XRF1@2021-02-01T06:01:00Z  summed using XRF1@2021-02-01T06:00:00Z

        Sample  Summed  Live s  Below  Inside  Above  Total
        core-1       1  10.000      0    9000      0   9000

        Sample  Window  keV      Counts  Per live s     +/-
        core-1  Fe      6.2-6.6    9000    900.0000  9.4868

        """,
    }
  })
}
