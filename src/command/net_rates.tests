// Rates with their backgrounds and overlaps taken off.
import server/scenarios { CommandResult, read_file, run_command, write_file }
import ../fixtures { file_of }
import ../lab { lab_reference, measurement, on_background }
import ../main { in_empty_folder, refusal, with_small_files }

fn flat_file() -> List<u8> {
  file_of([
    lab_reference(0, 20),
    measurement("blank", 1, on_background(100, [])),
    measurement("heavy", 8, on_background(100, [(63, 256), (64, 256)])),
    measurement("light", 9, on_background(20, [(63, 256), (64, 256)])),
    measurement("light", 11, on_background(40, [(63, 512), (64, 512)]), live_ms: 20_000),
  ])
}

test "a net rate is the same in a light matrix and a heavy one" with scenarios {
  in_empty_folder(() => {
    write_file("flat.ore", flat_file())
    expect run_command("flat.ore -w Fe=6.2:6.6 -b Fe=5.8:6 -b Fe=6.8:7") == CommandResult {
      stdout: """
        Reference                  Verdict
        XRF1@2021-02-01T06:00:00Z  accepted: offset 0.0 eV, gain 100.0000 eV

        Sample  Measurement                Outcome
        blank   XRF1@2021-02-01T06:01:00Z  summed using XRF1@2021-02-01T06:00:00Z
        heavy   XRF1@2021-02-01T06:08:00Z  summed using XRF1@2021-02-01T06:00:00Z
        light   XRF1@2021-02-01T06:09:00Z  summed using XRF1@2021-02-01T06:00:00Z
        light   XRF1@2021-02-01T06:11:00Z  summed using XRF1@2021-02-01T06:00:00Z

        Sample  Summed  Live s  Below  Inside  Above  Total
        blank        1  10.000      0    7200      0   7200
        heavy        1  10.000      0    7712      0   7712
        light        2  30.000      0    5856      0   5856

        Sample  Window  keV      Counts  Per live s     +/-
        blank   Fe      6.2-6.6     400     40.0000  2.0000
        heavy   Fe      6.2-6.6     912     91.2000  3.0199
        light   Fe      6.2-6.6    1776     59.2000  1.4048

        Sample  Window  Used  Live s  Background  Overlap      Net     +/-   Limit
        blank   Fe         1  10.000     40.0000   0.0000   0.0000  2.8284  8.9472  not detected
        heavy   Fe         1  10.000     40.0000   0.0000  51.2000  3.6222  8.9472  detected
        light   Fe         2  30.000      8.0000   0.0000  51.2000  1.4967  2.3460  detected

        """,
    }
  })
}

test "two bands follow a sloping background, and one doesn't" with scenarios {
  slope = List.filled_by(72, channel => u32(120 - channel))
  var with_lines = copy slope
  for (channel, extra) in [(45, 256), (63, 512), (64, 256)] { with_lines[channel] += u32(extra) }
  in_empty_folder(() => {
    write_file("slope.ore", file_of([
      lab_reference(0, 20),
      measurement("bare", 1, slope),
      measurement("ore", 8, with_lines, live_ms: 30_000),
    ]))

    command = "slope.ore --background Fe=6.6:7.2 --step 1 --channels 10"
      + " -w Ti=4.3:4.7 -w All=1:7 -w Fe=6.2:6.6 -b Fe=5:5.2 -b Ti=3.85:4.15"
    expect run_command(command) == CommandResult {
      stdout: """
        Reference                  Verdict
        XRF1@2021-02-01T06:00:00Z  accepted: offset 0.0 eV, gain 100.0000 eV

        Sample  Measurement                Outcome
        bare    XRF1@2021-02-01T06:01:00Z  summed using XRF1@2021-02-01T06:00:00Z
        ore     XRF1@2021-02-01T06:08:00Z  summed using XRF1@2021-02-01T06:00:00Z

        Sample  Summed  Live s  Below  Inside  Above  Total
        bare         1  10.000      0    6084      0   6084
        ore          1  30.000      0    7108      0   7108

        Sample  Window  keV      Counts  Per live s     +/-
        bare    Ti      4.3-4.7     302     30.2000  1.7378
        bare    All     1-7        4830    483.0000  6.9498
        bare    Fe      6.2-6.6     226     22.6000  1.5033
        ore     Ti      4.3-4.7     558     18.6000  0.7874
        ore     All     1-7        5854    195.1333  2.5504
        ore     Fe      6.2-6.6     994     33.1333  1.0509

        Sample  Window  Used  Live s  Background  Overlap      Net     +/-   Limit
        bare    Ti         1  10.000     32.2667   0.0000  -2.0667  2.7060  8.6939  not detected
        bare    Fe         1  10.000     22.6000   0.0000   0.0000  1.8454  6.0043  not detected
        ore     Ti         1  30.000     10.7556   0.0000   7.8444  1.0479  2.8980  detected
        ore     Fe         1  30.000      7.5333   0.0000  25.6000  1.1098  2.0014  detected

        """,
    }
  })
}

test "a net that's just at its limit isn't detected" with scenarios {
  in_empty_folder(() => {
    write_file("edge.ore", file_of([
      lab_reference(0, 20),
      measurement("a", 1, on_background(0, [(63, 9)])),
      measurement("b", 8, on_background(0, [(63, 10)])),
      measurement("c", 9, on_background(0, [(59, 20), (63, 44)])),
      measurement("d", 11, on_background(0, [(59, 20), (63, 45)])),
      measurement("e", 22, on_background(0, [(59, 56), (63, 16)])),
      measurement("f", 24, on_background(0, [(59, 56), (63, 22)])),
    ]))

    expect run_command("edge.ore -w Fe=6.2:6.6 -b Fe=5.8:6.2") == CommandResult {
      stdout: """
        Reference                  Verdict
        XRF1@2021-02-01T06:00:00Z  accepted: offset 0.0 eV, gain 100.0000 eV

        Sample  Measurement                Outcome
        a       XRF1@2021-02-01T06:01:00Z  summed using XRF1@2021-02-01T06:00:00Z
        b       XRF1@2021-02-01T06:08:00Z  summed using XRF1@2021-02-01T06:00:00Z
        c       XRF1@2021-02-01T06:09:00Z  summed using XRF1@2021-02-01T06:00:00Z
        d       XRF1@2021-02-01T06:11:00Z  summed using XRF1@2021-02-01T06:00:00Z
        e       XRF1@2021-02-01T06:22:00Z  summed using XRF1@2021-02-01T06:00:00Z
        f       XRF1@2021-02-01T06:24:00Z  summed using XRF1@2021-02-01T06:00:00Z

        Sample  Summed  Live s  Below  Inside  Above  Total
        a            1  10.000      0       9      0      9
        b            1  10.000      0      10      0     10
        c            1  10.000      0      64      0     64
        d            1  10.000      0      65      0     65
        e            1  10.000      0      72      0     72
        f            1  10.000      0      78      0     78

        Sample  Window  keV      Counts  Per live s     +/-
        a       Fe      6.2-6.6       9      0.9000  0.3000
        b       Fe      6.2-6.6      10      1.0000  0.3162
        c       Fe      6.2-6.6      44      4.4000  0.6633
        d       Fe      6.2-6.6      45      4.5000  0.6708
        e       Fe      6.2-6.6      16      1.6000  0.4000
        f       Fe      6.2-6.6      22      2.2000  0.4690

        Sample  Window  Used  Live s  Background  Overlap      Net     +/-   Limit
        a       Fe         1  10.000      0.0000   0.0000   0.9000  0.3000  0.9000  not detected
        b       Fe         1  10.000      0.0000   0.0000   1.0000  0.3162  0.9000  detected
        c       Fe         1  10.000      2.0000   0.0000   2.4000  0.8000  2.4000  not detected
        d       Fe         1  10.000      2.0000   0.0000   2.5000  0.8062  2.4000  detected
        e       Fe         1  10.000      5.6000   0.0000  -4.0000  0.8485  3.6566  too much taken off
        f       Fe         1  10.000      5.6000   0.0000  -3.4000  0.8832  3.6566  not detected

        """,
    }
  })
}

test "other windows' lines are taken off, but overlaps can't be chained" with scenarios {
  chromium: List<(Int, u32)> = [(53, 5120), (54, 5120)]
  windows = "-w Cr=5.2:5.6 -w Mn=5.7:6.1 -w Fe=6.2:6.6"
  bands = "-b Cr=4.8:5 -b Mn=4.8:5 -b Mn=6.8:7 -b Fe=6.8:7"
  in_empty_folder(() => {
    write_file("chrome.ore", file_of([
      lab_reference(0, 20),
      measurement("chromite", 1, on_background(10, chromium + [(58, 512), (59, 512)])),
      measurement(
        "mixed",
        8,
        on_background(10, chromium + [(58, 768), (59, 768), (63, 2560), (64, 2560)]),
      ),
      measurement("odd", 9, on_background(10, chromium + [(58, 256), (59, 256)])),
      measurement("quartz", 11, List.filled_by(72, n => u32(if n is 53 | 54 { 4 } else { 10 }))),
    ]))

    command = "chrome.ore {windows} {bands} --overlap Mn=Cr:0.1 --overlap Mn=Fe:0.0125"
    expect run_command(command) == CommandResult {
      stdout: """
        Reference                  Verdict
        XRF1@2021-02-01T06:00:00Z  accepted: offset 0.0 eV, gain 100.0000 eV

        Sample    Measurement                Outcome
        chromite  XRF1@2021-02-01T06:01:00Z  summed using XRF1@2021-02-01T06:00:00Z
        mixed     XRF1@2021-02-01T06:08:00Z  summed using XRF1@2021-02-01T06:00:00Z
        odd       XRF1@2021-02-01T06:09:00Z  summed using XRF1@2021-02-01T06:00:00Z
        quartz    XRF1@2021-02-01T06:11:00Z  summed using XRF1@2021-02-01T06:00:00Z

        Sample    Summed  Live s  Below  Inside  Above  Total
        chromite       1  10.000      0   11984      0  11984
        mixed          1  10.000      0   17616      0  17616
        odd            1  10.000      0   11472      0  11472
        quartz         1  10.000      0     708      0    708

        Sample    Window  keV      Counts  Per live s      +/-
        chromite  Cr      5.2-5.6   10280   1028.0000  10.1390
        chromite  Mn      5.7-6.1    1064    106.4000   3.2619
        chromite  Fe      6.2-6.6      40      4.0000   0.6325
        mixed     Cr      5.2-5.6   10280   1028.0000  10.1390
        mixed     Mn      5.7-6.1    1576    157.6000   3.9699
        mixed     Fe      6.2-6.6    5160    516.0000   7.1833
        odd       Cr      5.2-5.6   10280   1028.0000  10.1390
        odd       Mn      5.7-6.1     552     55.2000   2.3495
        odd       Fe      6.2-6.6      40      4.0000   0.6325
        quartz    Cr      5.2-5.6      28      2.8000   0.5292
        quartz    Mn      5.7-6.1      40      4.0000   0.6325
        quartz    Fe      6.2-6.6      40      4.0000   0.6325

        Sample    Window  Used  Live s  Background   Overlap        Net      +/-    Limit
        chromite  Cr         1  10.000      4.0000    0.0000  1024.0000  10.1784   3.7670  detected
        chromite  Mn         1  10.000      4.0000  102.4000     0.0000   3.4751  10.8850  not detected
        chromite  Fe         1  10.000      4.0000    0.0000     0.0000   1.0954   3.7670  not detected
        mixed     Cr         1  10.000      4.0000    0.0000  1024.0000  10.1784   3.7670  detected
        mixed     Mn         1  10.000      4.0000  108.8000    44.8000   4.1478  11.1608  detected
        mixed     Fe         1  10.000      4.0000    0.0000   512.0000   7.2388   3.7670  detected
        odd       Cr         1  10.000      4.0000    0.0000  1024.0000  10.1784   3.7670  detected
        odd       Mn         1  10.000      4.0000  102.4000   -51.2000   2.6375  10.8850  too much taken off
        odd       Fe         1  10.000      4.0000    0.0000     0.0000   1.0954   3.7670  not detected
        quartz    Cr         1  10.000      4.0000    0.0000    -1.2000   1.0392   3.7670  not detected
        quartz    Mn         1  10.000      4.0000   -0.1200     0.1200   0.9005   3.1691  not detected
        quartz    Fe         1  10.000      4.0000    0.0000     0.0000   1.0954   3.7670  not detected

        """,
    }

    expect run_command("chrome.ore {windows} {bands} --overlap Mn=Cr:0.1 --overlap Fe=Mn:0.1")
      == refusal("Mn can't be both a NAME and an OTHER of --overlap")
    expect run_command("chrome.ore {windows} --overlap Mn=Cr:0.1")
      == refusal("Mn is in an overlap, so it needs a band")
  })
}

fn short_file() -> List<u8> {
  file_of([
    lab_reference(0, 20),
    measurement("a", 1, on_background(20, [(54, 512), (63, 256)])),
    measurement("a", 8, on_background(50, [(54, 1024), (63, 256)])[..68], live_ms: 20_000),
    measurement("a", 22, on_background(90, [(63, 256)])),
    measurement("b", 9, on_background(30, [(63, 256)])[..68]),
    lab_reference(72, 19),
  ])
}

test "a net rate leaves out a measurement that misses a band" with scenarios {
  in_empty_folder(() => {
    write_file("short.ore", short_file())
    expect run_command("short.ore -w Fe=6.2:6.6 -b Fe=5.8:6 -b Fe=6.8:7") == CommandResult {
      exit_code: 1,
      stdout: """
        Reference                  Verdict
        XRF1@2021-02-01T06:00:00Z  accepted: offset 0.0 eV, gain 100.0000 eV
        XRF1@2021-02-01T07:12:00Z  accepted: offset 100.0 eV, gain 100.0000 eV

        Sample  Measurement                Outcome
        a       XRF1@2021-02-01T06:01:00Z  summed using XRF1@2021-02-01T06:00:00Z
        a       XRF1@2021-02-01T06:08:00Z  summed using XRF1@2021-02-01T06:00:00Z
        a       XRF1@2021-02-01T06:22:00Z  set aside: the scale moved between XRF1@2021-02-01T06:00:00Z and XRF1@2021-02-01T07:12:00Z
        b       XRF1@2021-02-01T06:09:00Z  summed using XRF1@2021-02-01T06:00:00Z

        Sample  Summed  Live s  Below  Inside  Above  Total
        a            2  30.000      0    6888      0   6888
        b            1  10.000      0    2296      0   2296

        Sample  Window  keV      Counts  Per live s     +/-
        a       Fe      6.2-6.6     792     26.4000  0.9381
        b       Fe      6.2-6.6     376     37.6000  1.9391

        Sample  Window  Used  Live s  Background  Overlap      Net     +/-   Limit
        a       Fe         1  10.000      8.0000   0.0000  25.6000  2.0396  4.2713  detected
        b       Fe         0   0.000           -        -        -       -       -  not covered

        """,
    }
  })
}

test "a net rate leaves out a measurement that misses another window's band" with scenarios {
  in_empty_folder(() => {
    write_file("short.ore", short_file())
    command = "short.ore -w Cr=5.2:5.6 -w Fe=6.2:6.6 -w V=4.8:5.1"
      + " -b Cr=4:4.4 -b Fe=6.6:7 -b V=4:4.4 --overlap Cr=Fe:0.5"
    expect run_command(command) == CommandResult {
      exit_code: 1,
      stdout: """
        Reference                  Verdict
        XRF1@2021-02-01T06:00:00Z  accepted: offset 0.0 eV, gain 100.0000 eV
        XRF1@2021-02-01T07:12:00Z  accepted: offset 100.0 eV, gain 100.0000 eV

        Sample  Measurement                Outcome
        a       XRF1@2021-02-01T06:01:00Z  summed using XRF1@2021-02-01T06:00:00Z
        a       XRF1@2021-02-01T06:08:00Z  summed using XRF1@2021-02-01T06:00:00Z
        a       XRF1@2021-02-01T06:22:00Z  set aside: the scale moved between XRF1@2021-02-01T06:00:00Z and XRF1@2021-02-01T07:12:00Z
        b       XRF1@2021-02-01T06:09:00Z  summed using XRF1@2021-02-01T06:00:00Z

        Sample  Summed  Live s  Below  Inside  Above  Total
        a            2  30.000      0    6888      0   6888
        b            1  10.000      0    2296      0   2296

        Sample  Window  keV      Counts  Per live s     +/-
        a       Cr      5.2-5.6    1816     60.5333  1.4205
        a       Fe      6.2-6.6     792     26.4000  0.9381
        a       V       4.8-5.1     210      7.0000  0.4830
        b       Cr      5.2-5.6     120     12.0000  1.0954
        b       Fe      6.2-6.6     376     37.6000  1.9391
        b       V       4.8-5.1      90      9.0000  0.9487

        Sample  Window  Used  Live s  Background  Overlap      Net     +/-   Limit
        a       Cr         1  10.000      8.0000  12.8000  38.4000  2.7857  6.4067  detected
        a       Fe         1  10.000      8.0000   0.0000  25.6000  2.0396  4.2713  detected
        a       V          2  30.000      7.0000   0.0000   0.0000  0.6390  2.0729  not detected
        b       Cr         0   0.000           -        -        -       -       -  not covered
        b       Fe         0   0.000           -        -        -       -       -  not covered
        b       V          1  10.000      9.0000   0.0000   0.0000  1.2550  4.2418  not detected

        """,
    }
  })
}

test "the net rates' table has its header even if no sample has a sum" with scenarios {
  with_small_files(() => {
    ran = run_command("a.ore -w Fe=6:7 -b Fe=5:6")
    expect ran.exit_code == 1
    expect ran.stdout.ends_with(
      "\n\nSample  Window  Used  Live s  Background  Overlap  Net  +/-  Limit\n"
    )
  })
}

test "bad bands are refused, and nothing is saved" with scenarios {
  in_empty_folder(() => {
    write_file("flat.ore", flat_file())
    command = "flat.ore -o sums.csv -w Fe=6.2:6.6"
    expect run_command("{command} -b Fe=5:5.2 -b Fe=5.8:6")
      == refusal("the window Fe=6.2:6.6 may have one band on each side, and none that overlaps it")
    expect run_command("{command} -b Cu=5:6")
      == refusal("Cu must name exactly one window, but names 0")
    expect run_command("{command} -b Fe=40:41")
      == refusal("the band Fe=40:41 isn't inside the common channels, which cover 0 to 40.96 keV")
    expect run_command("{command} -b Fe=6:5").exit_code == 2
    expect read_file("sums.csv") is none
  })
}
