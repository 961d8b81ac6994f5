// The table that --csv prints.
import server/scenarios { CommandResult, read_file, run_command, write_file }
import ../fixtures { file_of }
import ../lab { lab_reference, measurement, on_background }
import ../main { in_empty_folder, printed_csv, refusal, with_small_files }

fn day_file() -> List<u8> {
  file_of([
    lab_reference(0, 20),
    measurement("core-18", 1, on_background(10, [(44, 20), (63, 100), (64, 100)])),
    measurement("core-17", 8, on_background(5, [(62, 35), (63, 115), (64, 115), (65, 35)])),
    measurement(
      "core-17",
      9,
      on_background(5, [(62, 40), (63, 120), (64, 110), (65, 39)]),
      live_ms: 20_000,
    ),
  ])
}

test "--csv prints the rates in place of the report" with scenarios {
  in_empty_folder(() => {
    write_file("day.ore", day_file())
    expect run_command("day.ore --csv -w Fe=6.20:6.6 -w Ti=4.3:4.7") == printed_csv("""
      core-17,Fe,6.2,6.6,2,30.000,649,21.6333,0.8492,,,,,,,,
      core-17,Ti,4.3,4.7,2,30.000,40,1.3333,0.2108,,,,,,,,
      core-18,Fe,6.2,6.6,1,10.000,240,24.0000,1.5492,,,,,,,,
      core-18,Ti,4.3,4.7,1,10.000,60,6.0000,0.7746,,,,,,,,

      """)

    expect run_command("day.ore -w Fe=6.20:6.6 -w Ti=4.3:4.7") == CommandResult {
      stdout: """
        Reference                  Verdict
        XRF1@2021-02-01T06:00:00Z  accepted: offset 0.0 eV, gain 100.0000 eV

        Sample   Measurement                Outcome
        core-17  XRF1@2021-02-01T06:08:00Z  summed using XRF1@2021-02-01T06:00:00Z
        core-17  XRF1@2021-02-01T06:09:00Z  summed using XRF1@2021-02-01T06:00:00Z
        core-18  XRF1@2021-02-01T06:01:00Z  summed using XRF1@2021-02-01T06:00:00Z

        Sample   Summed  Live s  Below  Inside  Above  Total
        core-17       2  30.000      0    1329      0   1329
        core-18       1  10.000      0     940      0    940

        Sample   Window  keV      Counts  Per live s     +/-
        core-17  Fe      6.2-6.6     649     21.6333  0.8492
        core-17  Ti      4.3-4.7      40      1.3333  0.2108
        core-18  Fe      6.2-6.6     240     24.0000  1.5492
        core-18  Ti      4.3-4.7      60      6.0000  0.7746

        """,
    }
  })
}

test "--csv gives a net rate just for the windows that have bands" with scenarios {
  in_empty_folder(() => {
    write_file("chrome.ore", file_of([
      lab_reference(0, 20),
      measurement("chromite", 1, on_background(10, [(53, 100), (54, 100), (58, 11), (59, 11)])),
      measurement(
        "wad",
        8,
        on_background(10, [(53, 20), (54, 20), (58, 102), (59, 102)]),
        live_ms: 20_000,
      ),
    ]))

    command = "chrome.ore -w Cr=5.2:5.6 -w All=1:7 -w Mn=5.7:6.1"
      + " -b Cr=4.8:5.2 -b Mn=4.8:5.2 -b Mn=6.6:7 --overlap Mn=Cr:0.1 --csv"
    expect run_command(command) == printed_csv("""
      chromite,Cr,5.2,5.6,1,10.000,240,24.0000,1.5492,1,10.000,4.0000,0.0000,20.0000,1.6733,3.1708,detected
      chromite,All,1,7,1,10.000,822,82.2000,2.8671,,,,,,,,
      chromite,Mn,5.7,6.1,1,10.000,62,6.2000,0.7874,1,10.000,4.0000,2.0000,0.2000,0.9209,3.2167,not detected
      wad,Cr,5.2,5.6,1,20.000,80,4.0000,0.4472,1,20.000,2.0000,0.0000,2.0000,0.5477,1.5854,detected
      wad,All,1,7,1,20.000,844,42.2000,1.4526,,,,,,,,
      wad,Mn,5.7,6.1,1,20.000,244,12.2000,0.7810,1,20.000,2.0000,0.2000,10.0000,0.8142,1.4569,detected

      """)
  })
}

test "--csv leaves the five figures empty where a net rate isn't covered" with scenarios {
  in_empty_folder(() => {
    write_file("short.ore", file_of([
      lab_reference(0, 20),
      measurement("long", 1, on_background(10, [(63, 100), (64, 100)])),
      measurement("long", 8, on_background(10, [(63, 110), (64, 110)])[..67], live_ms: 20_000),
      measurement("short", 9, on_background(10, [(63, 50), (64, 50)])[..67]),
    ]))

    command = "short.ore --csv -w Fe=6.2:6.6 -b Fe=5.8:6 -b Fe=6.8:7"
    expect run_command(command) == printed_csv("""
      long,Fe,6.2,6.6,2,30.000,500,16.6667,0.7454,1,10.000,4.0000,0.0000,20.0000,1.6733,3.1708,detected
      short,Fe,6.2,6.6,1,10.000,140,14.0000,1.1832,0,0.000,,,,,,not covered

      """)
  })
}

test "--csv quotes names, and doesn't change the sums that are saved" with scenarios {
  in_empty_folder(() => {
    write_file("names.ore", file_of([
      lab_reference(0, 20),
      measurement("hole 7, 12 m", 1, on_background(10, [(63, 100), (64, 100)])),
      measurement(`pulp "B"`, 8, on_background(10, [(63, 50), (64, 50)])),
    ]))

    windows = "-w 'Fe, narrow=6.3:6.5' -w Fe=6.2:6.6 -w Fe=6:7"
    expect run_command("--csv names.ore -o sums.csv {windows}") == printed_csv("""
      "hole 7, 12 m","Fe, narrow",6.3,6.5,1,10.000,220,22.0000,1.4832,,,,,,,,
      "hole 7, 12 m",Fe,6.2,6.6,1,10.000,240,24.0000,1.5492,,,,,,,,
      "hole 7, 12 m",Fe,6,7,1,10.000,300,30.0000,1.7321,,,,,,,,
      "pulp ""B""\","Fe, narrow",6.3,6.5,1,10.000,120,12.0000,1.0954,,,,,,,,
      "pulp ""B""\",Fe,6.2,6.6,1,10.000,140,14.0000,1.1832,,,,,,,,
      "pulp ""B""\",Fe,6,7,1,10.000,200,20.0000,1.4142,,,,,,,,

      """)

    expect run_command("names.ore -o plain.csv {windows}").exit_code == 0
    expect read_file("sums.csv") is some(saved) and read_file("plain.csv") == saved
  })
}

test "--csv needs a window, and nothing is saved without one" with scenarios {
  in_empty_folder(() => {
    write_file("day.ore", day_file())
    expect run_command("day.ore --csv -o sums.csv") == refusal("--csv needs at least one --window")
    expect read_file("sums.csv") is none
  })
}

test "--csv still says why a measurement is set aside, even if none is left" with scenarios {
  with_small_files(() => {
    expect run_command("a.ore --csv -w Fe=6:7") == CommandResult {
      ..printed_csv(""),
      exit_code: 1,
      stderr: "orespec: A: X1@1970-01-01T00:10:00Z was set aside: "
        + "no reference has its detector and calibration\n",
    }
  })
}
