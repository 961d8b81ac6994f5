// The marks on a rate that may be too low, or whose repeats disagree.
import server/scenarios { CommandResult, run_command, write_file }
import ../fixtures { file_of, run_of }
import ../lab { counts_from, lab_reference, measurement }
import ../main { in_empty_folder, printed_csv, with_small_files }

test "a rate is marked if a measurement's channels stop short of its window" with scenarios {
  with_small_files(() => {
    write_file("short.ore", file_of([run_of(:sample("A"), 30, [10, 20, 30])]))
    write_file("long.ore", file_of([run_of(:sample("A"), 40, [10, 20, 30, 40, 50])]))
    windows = "-w Fe=0.12:0.14 -w Ag=0.16:0.18 -w Sn=25:26"
    expect run_command("long.ore short.ore ref.ore {windows}").stdout.ends_with("""
      A       Fe      0.12-0.14      40      0.5000  0.0791
      A       Ag      0.16-0.18      40      0.5000  0.0791  may be too low: not covered by 1 of 2 measurements
      A       Sn      25-26           0      0.0000  0.0000  may be too low: not covered by 2 of 2 measurements

      """)
  })
}

test "a rate is marked if its repeats disagree, with or without --csv" with scenarios {
  in_empty_folder(() => {
    write_file("repeats.ore", file_of([
      lab_reference(0, 20),
      measurement("empty", 1, counts_from(63, [4392, 4608])),
      measurement("empty", 8, counts_from(63, [])),
      measurement("edge", 9, counts_from(63, [288, 512])),
      measurement("edge", 11, counts_from(63, [600, 600])),
      measurement("over", 22, counts_from(63, [600, 601])),
      measurement("over", 24, counts_from(63, [287, 512])),
      measurement("timed", 25, counts_from(63, [4402, 4608])),
      measurement("timed", 32, counts_from(63, [9010, 9010]), live_ms: 20_000),
      measurement("short", 33, counts_from(63, [4412, 4608])),
      measurement("short", 35, counts_from(63, [])[..40]),
      measurement("worst", 46, counts_from(63, [4422, 4608])),
      measurement("worst", 48, counts_from(63, [4432, 4608]), live_ms: 50),
      measurement("worst", 49, counts_from(63, [])[..40]),
    ]))

    expect run_command("repeats.ore -w Fe=6.2:6.6 -w Ti=4.3:4.7") == CommandResult {
      stdout: """
        Reference                  Verdict
        XRF1@2021-02-01T06:00:00Z  accepted: offset 0.0 eV, gain 100.0000 eV

        Sample  Measurement                Outcome
        edge    XRF1@2021-02-01T06:09:00Z  summed using XRF1@2021-02-01T06:00:00Z
        edge    XRF1@2021-02-01T06:11:00Z  summed using XRF1@2021-02-01T06:00:00Z
        empty   XRF1@2021-02-01T06:01:00Z  summed using XRF1@2021-02-01T06:00:00Z
        empty   XRF1@2021-02-01T06:08:00Z  summed using XRF1@2021-02-01T06:00:00Z
        over    XRF1@2021-02-01T06:22:00Z  summed using XRF1@2021-02-01T06:00:00Z
        over    XRF1@2021-02-01T06:24:00Z  summed using XRF1@2021-02-01T06:00:00Z
        short   XRF1@2021-02-01T06:33:00Z  summed using XRF1@2021-02-01T06:00:00Z
        short   XRF1@2021-02-01T06:35:00Z  summed using XRF1@2021-02-01T06:00:00Z
        timed   XRF1@2021-02-01T06:25:00Z  summed using XRF1@2021-02-01T06:00:00Z
        timed   XRF1@2021-02-01T06:32:00Z  summed using XRF1@2021-02-01T06:00:00Z
        worst   XRF1@2021-02-01T06:46:00Z  summed using XRF1@2021-02-01T06:00:00Z
        worst   XRF1@2021-02-01T06:48:00Z  summed using XRF1@2021-02-01T06:00:00Z
        worst   XRF1@2021-02-01T06:49:00Z  summed using XRF1@2021-02-01T06:00:00Z

        Sample  Summed  Live s  Below  Inside  Above  Total
        edge         2  20.000      0    2000      0   2000
        empty        2  20.000      0    9000      0   9000
        over         2  20.000      0    2000      0   2000
        short        2  20.000      0    9020      0   9020
        timed        2  30.000      0   27030      0  27030
        worst        3  20.050      0   18070      0  18070

        Sample  Window  keV      Counts  Per live s     +/-
        edge    Fe      6.2-6.6    2000    100.0000  2.2361
        edge    Ti      4.3-4.7       0      0.0000  0.0000
        empty   Fe      6.2-6.6    9000    450.0000  4.7434  repeats disagree: lowest XRF1@2021-02-01T06:08:00Z, highest XRF1@2021-02-01T06:01:00Z
        empty   Ti      4.3-4.7       0      0.0000  0.0000
        over    Fe      6.2-6.6    2000    100.0000  2.2361  repeats disagree: lowest XRF1@2021-02-01T06:24:00Z, highest XRF1@2021-02-01T06:22:00Z
        over    Ti      4.3-4.7       0      0.0000  0.0000
        short   Fe      6.2-6.6    9020    451.0000  4.7487  may be too low: not covered by 1 of 2 measurements
        short   Ti      4.3-4.7       0      0.0000  0.0000  may be too low: not covered by 1 of 2 measurements
        timed   Fe      6.2-6.6   27030    901.0000  5.4803
        timed   Ti      4.3-4.7       0      0.0000  0.0000
        worst   Fe      6.2-6.6   18070    901.2469  6.7045  may be too low: not covered by 1 of 3 measurements; repeats disagree: lowest XRF1@2021-02-01T06:46:00Z, highest XRF1@2021-02-01T06:48:00Z
        worst   Ti      4.3-4.7       0      0.0000  0.0000  may be too low: not covered by 1 of 3 measurements

        """,
    }

    printed = printed_csv("""
      edge,Fe,6.2,6.6,2,20.000,2000,100.0000,2.2361,,,,,,,,
      empty,Fe,6.2,6.6,2,20.000,9000,450.0000,4.7434,,,,,,,,
      over,Fe,6.2,6.6,2,20.000,2000,100.0000,2.2361,,,,,,,,
      short,Fe,6.2,6.6,2,20.000,9020,451.0000,4.7487,,,,,,,,
      timed,Fe,6.2,6.6,2,30.000,27030,901.0000,5.4803,,,,,,,,
      worst,Fe,6.2,6.6,3,20.050,18070,901.2469,6.7045,,,,,,,,

      """)

    expect run_command("repeats.ore --csv -w Fe=6.2:6.6") == CommandResult {
      ..printed,
      stderr: """
        orespec: empty: in Fe=6.2:6.6, repeats disagree: lowest XRF1@2021-02-01T06:08:00Z, highest XRF1@2021-02-01T06:01:00Z
        orespec: over: in Fe=6.2:6.6, repeats disagree: lowest XRF1@2021-02-01T06:24:00Z, highest XRF1@2021-02-01T06:22:00Z
        orespec: short: the rate in Fe=6.2:6.6 may be too low: not covered by 1 of 2 measurements
        orespec: worst: the rate in Fe=6.2:6.6 may be too low: not covered by 1 of 3 measurements
        orespec: worst: in Fe=6.2:6.6, repeats disagree: lowest XRF1@2021-02-01T06:46:00Z, highest XRF1@2021-02-01T06:48:00Z

        """,
    }
  })
}

test "--csv still says that a rate may be too low, which changes no exit code" with scenarios {
  with_small_files(() => {
    expect run_command("a.ore ref.ore --csv -w Sn=25:26") == CommandResult {
      ..printed_csv("A,Sn,25,26,1,40.000,0,0.0000,0.0000,,,,,,,,\n"),
      stderr: "orespec: A: the rate in Sn=25:26 may be too low: "
        + "not covered by 1 of 1 measurement\n",
    }
  })
}
