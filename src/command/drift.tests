// Measurements that are set aside because the scale moved around them.
import server/scenarios { CommandResult, run_command, write_file }
import ../fixtures { counts_of_lines, file_of, reference_at, run_of }
import ../lab { counts_from, lab_reference, lab_run, measurement, on_background, wide_with_pairs }
import ../main { in_empty_folder }

// The scale jumps at 11:00, so the measurement at 10:50 is nearer to a reference from after that.
test "a measurement is set aside if the scale jumped between its references" with scenarios {
  iron = run_of(:sample("A"), 650, counts_of_lines([6.4]))
  in_empty_folder(() => {
    write_file("jump.ore", file_of([reference_at(480), iron, reference_at(720, offset: 0.2)]))
    ran = run_command("jump.ore -w Fe=6.2:6.6")
    expect ran.exit_code == 1
    expect ran.stdout.contains(
      "set aside: the scale moved between X1@1970-01-01T08:00:00Z and X1@1970-01-01T12:00:00Z\n"
    )
  })
}

test "the drift may be as much as --max-drift, which is 0.03 keV by default" with scenarios {
  in_empty_folder(() => {
    write_file("jump.ore", file_of([
      lab_reference(0, 21),
      lab_reference(80, 18),
      measurement("core-1", 8, counts_from(63, [600, 4100, 4100, 600])),
      measurement("core-1", 9, counts_from(63, [600, 4101, 4100, 600])),
      measurement("core-1", 56, counts_from(63, [600, 4102, 4100, 600])),
      measurement("core-1", 73, counts_from(60, [600, 4103, 4100, 600])),
    ]))

    expect run_command("jump.ore -w Fe=6.2:6.6") == CommandResult {
      exit_code: 1,
      stdout: """
        Reference                  Verdict
        XRF1@2021-02-01T06:00:00Z  accepted: offset -100.0 eV, gain 100.0000 eV
        XRF1@2021-02-01T07:20:00Z  accepted: offset 200.0 eV, gain 100.0000 eV

        Sample  Measurement                Outcome
        core-1  XRF1@2021-02-01T06:08:00Z  summed using XRF1@2021-02-01T06:00:00Z
        core-1  XRF1@2021-02-01T06:09:00Z  set aside: the scale moved between XRF1@2021-02-01T06:00:00Z and XRF1@2021-02-01T07:20:00Z
        core-1  XRF1@2021-02-01T06:56:00Z  set aside: the scale moved between XRF1@2021-02-01T06:00:00Z and XRF1@2021-02-01T07:20:00Z
        core-1  XRF1@2021-02-01T07:13:00Z  summed using XRF1@2021-02-01T07:20:00Z

        Sample  Summed  Live s  Below  Inside  Above  Total
        core-1       2  20.000      0   18803      0  18803

        Sample  Window  keV      Counts  Per live s     +/-
        core-1  Fe      6.2-6.6   18803    940.1500  6.8562

        """,
    }

    expect run_command("jump.ore --max-drift 0.09 -w Fe=6.2:6.6") == CommandResult {
      stdout: """
        Reference                  Verdict
        XRF1@2021-02-01T06:00:00Z  accepted: offset -100.0 eV, gain 100.0000 eV
        XRF1@2021-02-01T07:20:00Z  accepted: offset 200.0 eV, gain 100.0000 eV

        Sample  Measurement                Outcome
        core-1  XRF1@2021-02-01T06:08:00Z  summed using XRF1@2021-02-01T06:00:00Z
        core-1  XRF1@2021-02-01T06:09:00Z  summed using XRF1@2021-02-01T06:00:00Z
        core-1  XRF1@2021-02-01T06:56:00Z  summed using XRF1@2021-02-01T07:20:00Z
        core-1  XRF1@2021-02-01T07:13:00Z  summed using XRF1@2021-02-01T07:20:00Z

        Sample  Summed  Live s  Below  Inside  Above  Total
        core-1       4  40.000      0   37606      0  37606

        Sample  Window  keV      Counts  Per live s     +/-
        core-1  Fe      6.2-6.6   28804    720.1000  4.2429  repeats disagree: lowest XRF1@2021-02-01T06:56:00Z, highest XRF1@2021-02-01T07:13:00Z

        """,
    }

    for bad in ["0", "1000.1"] {
      ran = run_command("jump.ore --max-drift {bad}")
      expect (ran.exit_code, ran.stdout) == (2, "") and ran.stderr.contains("above 0")
    }
  })
}

test "a rejected reference doesn't hide a jump, even if it's the last in --max-age" with scenarios {
  in_empty_folder(() => {
    write_file("shut.ore", file_of([
      lab_reference(0, 21),
      lab_run(:reference([2.1, 6.4]), 46, on_background(0, [])),
      lab_reference(80, 18),
      measurement("core-1", 11, counts_from(63, [600, 4100, 4100, 600])),
    ]))

    expect run_command("shut.ore -w Fe=6.2:6.6") == CommandResult {
      exit_code: 1,
      stdout: """
        Reference                  Verdict
        XRF1@2021-02-01T06:00:00Z  accepted: offset -100.0 eV, gain 100.0000 eV
        XRF1@2021-02-01T06:46:00Z  rejected: no clear peak near 2.1 keV
        XRF1@2021-02-01T07:20:00Z  accepted: offset 200.0 eV, gain 100.0000 eV

        Sample  Measurement                Outcome
        core-1  XRF1@2021-02-01T06:11:00Z  set aside: the scale moved between XRF1@2021-02-01T06:00:00Z and XRF1@2021-02-01T07:20:00Z

        Sample  Summed  Live s  Below  Inside  Above  Total

        Sample  Window  keV  Counts  Per live s  +/-

        """,
    }

    expect run_command("shut.ore --max-age 1h -w Fe=6.2:6.6") == CommandResult {
      exit_code: 1,
      stdout: """
        Reference                  Verdict
        XRF1@2021-02-01T06:00:00Z  accepted: offset -100.0 eV, gain 100.0000 eV
        XRF1@2021-02-01T06:46:00Z  rejected: no clear peak near 2.1 keV
        XRF1@2021-02-01T07:20:00Z  accepted: offset 200.0 eV, gain 100.0000 eV

        Sample  Measurement                Outcome
        core-1  XRF1@2021-02-01T06:11:00Z  set aside: reference XRF1@2021-02-01T06:46:00Z on its other side was rejected

        Sample  Summed  Live s  Below  Inside  Above  Total

        Sample  Window  keV  Counts  Per live s  +/-

        """,
    }
  })
}

test "a jump that's so large that the next reference is rejected is caught too" with scenarios {
  in_empty_folder(() => {
    write_file("jumped.ore", file_of([
      lab_reference(0, 20),
      lab_reference(80, 16),
      measurement("core-1", 8, counts_from(63, [4392, 4608])),
      measurement("core-1", 9, counts_from(63, [4402, 4608])),
      measurement("core-1", 11, counts_from(63, [4412, 4608])),
      measurement("core-1", 35, counts_from(59, [4422, 4608])),
      measurement("core-1", 56, counts_from(59, [4432, 4608])),
    ]))

    expect run_command("jumped.ore -w Fe=6.2:6.6") == CommandResult {
      exit_code: 1,
      stdout: """
        Reference                  Verdict
        XRF1@2021-02-01T06:00:00Z  accepted: offset 0.0 eV, gain 100.0000 eV
        XRF1@2021-02-01T07:20:00Z  rejected: no clear peak near 2.1 keV

        Sample  Measurement                Outcome
        core-1  XRF1@2021-02-01T06:08:00Z  summed using XRF1@2021-02-01T06:00:00Z
        core-1  XRF1@2021-02-01T06:09:00Z  summed using XRF1@2021-02-01T06:00:00Z
        core-1  XRF1@2021-02-01T06:11:00Z  set aside: reference XRF1@2021-02-01T07:20:00Z on its other side was rejected
        core-1  XRF1@2021-02-01T06:35:00Z  set aside: reference XRF1@2021-02-01T07:20:00Z on its other side was rejected
        core-1  XRF1@2021-02-01T06:56:00Z  set aside: nearest reference XRF1@2021-02-01T07:20:00Z was rejected

        Sample  Summed  Live s  Below  Inside  Above  Total
        core-1       2  20.000      0   18010      0  18010

        Sample  Window  keV      Counts  Per live s     +/-
        core-1  Fe      6.2-6.6   18010    900.5000  6.7101

        """,
    }

    expect run_command("jumped.ore --max-shift 0.2 --max-drift 0.0275 -w Fe=6.2:6.6")
      == CommandResult {
        exit_code: 1,
        stdout: """
          Reference                  Verdict
          XRF1@2021-02-01T06:00:00Z  accepted: offset 0.0 eV, gain 100.0000 eV
          XRF1@2021-02-01T07:20:00Z  rejected: no clear peak near 2.1 keV

          Sample  Measurement                Outcome
          core-1  XRF1@2021-02-01T06:08:00Z  summed using XRF1@2021-02-01T06:00:00Z
          core-1  XRF1@2021-02-01T06:09:00Z  summed using XRF1@2021-02-01T06:00:00Z
          core-1  XRF1@2021-02-01T06:11:00Z  summed using XRF1@2021-02-01T06:00:00Z
          core-1  XRF1@2021-02-01T06:35:00Z  set aside: reference XRF1@2021-02-01T07:20:00Z on its other side was rejected
          core-1  XRF1@2021-02-01T06:56:00Z  set aside: nearest reference XRF1@2021-02-01T07:20:00Z was rejected

          Sample  Summed  Live s  Below  Inside  Above  Total
          core-1       3  30.000      0   27030      0  27030

          Sample  Window  keV      Counts  Per live s     +/-
          core-1  Fe      6.2-6.6   27030    901.0000  5.4803

          """,
      }
  })
}

// The scale moves by 0.1 keV at the higher known line, 0.25 at lead's and 0.55 at tin's.
test "the drift is judged at every window and band, as well as at the known lines" with scenarios {
  stretched = on_background(0, [(20, 10_000), (21, 10_000), (62, 10_000), (63, 10_000)])
  in_empty_folder(() => {
    write_file("tin.ore", file_of([
      lab_reference(0, 20),
      lab_run(:reference([2.1, 6.4]), 80, stretched),
      measurement("core-1", 1, wide_with_pairs([
        (63, 4392, 4608),
        (125, 895, 1105),
        (252, 4392, 4608),
      ])),
      measurement("core-1", 8, wide_with_pairs([
        (63, 4402, 4608),
        (124, 895, 1115),
        (247, 4402, 4608),
      ])),
    ]))

    expect run_command("tin.ore -w Fe=6.2:6.6 -w Sn=25.1:25.5") == CommandResult {
      exit_code: 1,
      stdout: """
        Reference                  Verdict
        XRF1@2021-02-01T06:00:00Z  accepted: offset 0.0 eV, gain 100.0000 eV
        XRF1@2021-02-01T07:20:00Z  accepted: offset -50.0 eV, gain 102.3810 eV

        Sample  Measurement                Outcome
        core-1  XRF1@2021-02-01T06:01:00Z  summed using XRF1@2021-02-01T06:00:00Z
        core-1  XRF1@2021-02-01T06:08:00Z  set aside: the scale moved between XRF1@2021-02-01T06:00:00Z and XRF1@2021-02-01T07:20:00Z

        Sample  Summed  Live s  Below  Inside  Above  Total
        core-1       1  10.000      0   20000      0  20000

        Sample  Window  keV        Counts  Per live s     +/-
        core-1  Fe      6.2-6.6      9000    900.0000  9.4868
        core-1  Sn      25.1-25.5    9000    900.0000  9.4868

        """,
    }

    expect run_command("tin.ore -w Fe=6.2:6.6 -w Pb=12.4:12.8 -b Pb=15:15.4") == CommandResult {
      exit_code: 1,
      stdout: """
        Reference                  Verdict
        XRF1@2021-02-01T06:00:00Z  accepted: offset 0.0 eV, gain 100.0000 eV
        XRF1@2021-02-01T07:20:00Z  accepted: offset -50.0 eV, gain 102.3810 eV

        Sample  Measurement                Outcome
        core-1  XRF1@2021-02-01T06:01:00Z  summed using XRF1@2021-02-01T06:00:00Z
        core-1  XRF1@2021-02-01T06:08:00Z  set aside: the scale moved between XRF1@2021-02-01T06:00:00Z and XRF1@2021-02-01T07:20:00Z

        Sample  Summed  Live s  Below  Inside  Above  Total
        core-1       1  10.000      0   20000      0  20000

        Sample  Window  keV        Counts  Per live s     +/-
        core-1  Fe      6.2-6.6      9000    900.0000  9.4868
        core-1  Pb      12.4-12.8    2000    200.0000  4.4721

        Sample  Window  Used  Live s  Background  Overlap       Net     +/-   Limit
        core-1  Pb         1  10.000      0.0000   0.0000  200.0000  4.4721  0.9000  detected

        """,
    }

    expect run_command("tin.ore -w Fe=6.2:6.6 -w Pb=12.4:12.8") == CommandResult {
      stdout: """
        Reference                  Verdict
        XRF1@2021-02-01T06:00:00Z  accepted: offset 0.0 eV, gain 100.0000 eV
        XRF1@2021-02-01T07:20:00Z  accepted: offset -50.0 eV, gain 102.3810 eV

        Sample  Measurement                Outcome
        core-1  XRF1@2021-02-01T06:01:00Z  summed using XRF1@2021-02-01T06:00:00Z
        core-1  XRF1@2021-02-01T06:08:00Z  summed using XRF1@2021-02-01T06:00:00Z

        Sample  Summed  Live s  Below  Inside  Above  Total
        core-1       2  20.000      0   40030      0  40030

        Sample  Window  keV        Counts  Per live s     +/-
        core-1  Fe      6.2-6.6     18010    900.5000  6.7101
        core-1  Pb      12.4-12.8    4010    200.5000  3.1662

        """,
    }
  })
}
