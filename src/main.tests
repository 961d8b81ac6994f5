// These tests run the real main on a simulated machine.
import server/scenarios {
  CommandResult, check_all_or_nothing, check_concurrent, read_file, run_command, write_file,
}
import ./fixtures { blank_reference_at, file_of, reference_at, run_of }

// Two common channels, which match the second and third of a corrected measurement.
const small_grid = "--start 0.12 --channels 2"

fn with_files(scene: fn()) {
  scenarios.run(main, autostart: false, () => {
    write_file("ref.ore", file_of([reference_at(0, offset: 0.1)]))
    write_file("a.ore", file_of([run_of(:sample("A"), 10, [1, 2, 3, 4])]))
    write_file("b.ore", file_of([run_of(:sample("A"), 20, [10, 20, 30, 40])]))
    scene()
  })
}

fn refusal(message: Str) -> CommandResult {
  CommandResult { exit_code: 2, stderr: "orespec: {message}\n" }
}

test "measurements from several files are summed, and a repeated file counts once" with scenarios {
  with_files(() => {
    ran = run_command("a.ore b.ore ref.ore a.ore {small_grid} -w Fe=0.12:0.16 -o sums.csv")
    expect ran.exit_code == 0
    expect ran.stdout.ends_with("A       Fe      0.12-0.16      55      0.6875  0.0927\n")
    expect read_file("sums.csv") == """
      sample,live_seconds,channel,from_kev,to_kev,counts
      A,80.000,below,,0.12,11
      A,80.000,0,0.12,0.14,22
      A,80.000,1,0.14,0.16,33
      A,80.000,above,0.16,,44

      """
  })
}

test "a measurement that's set aside gives no counts or live time, and exit code 1" with scenarios {
  with_files(() => {
    ran = run_command("a.ore b.ore ref.ore {small_grid} --max-age 15m")
    expect ran.exit_code == 1
    expect ran.stdout.ends_with("A            1  40.000      1       5      4     10\n")
    expect run_command("a.ore").stdout.contains("no reference has its detector and calibration")
    expect run_command("a.ore ref.ore --max-shift 0.09").stdout.contains("no clear peak near 5 keV")
  })
}

test "one bad file stops the run, and nothing is saved" with scenarios {
  with_files(() => {
    write_file("cut.ore", file_of([reference_at(0)])[..500])
    expect run_command("a.ore ref.ore cut.ore -o sums.csv")
      == refusal("cut.ore: its checksum is wrong, so it's damaged or incomplete")
    expect run_command("a.ore x.ore -o sums.csv") == refusal("x.ore: no such file or folder")
    expect run_command("ref.ore -o sums.csv") == refusal("there are no measurements to combine")
    expect read_file("sums.csv") is none
  })
}

test "bad options are refused" with scenarios {
  with_files(() => {
    expect run_command("a.ore ref.ore -w U=40:41")
      == refusal("the window U=40:41 isn't inside the common channels, which cover 0 to 40.96 keV")
    for bad in ["-w Fe", "--step 0", "--channels 0", "--channels 65537", "--max-age=-1s"] {
      expect run_command("a.ore ref.ore {bad}").exit_code == 2
    }

    expect run_command("").exit_code == 2
  })
}

test "an output that can't be saved gives exit code 3" with scenarios {
  with_files(() => {
    expect run_command("a.ore ref.ore -o missing/sums.csv").exit_code == 3
  })
}

test "whatever fails, the saved spectra are the old ones or the new ones" with scenarios {
  with_files(() => {
    write_file("sums.csv", "earlier results\n")
    check_all_or_nothing("a.ore ref.ore {small_grid} -o sums.csv")
  })
}

test "two runs that save to one file don't mix their spectra" with scenarios {
  with_files(
    () => check_concurrent(
      "a.ore ref.ore {small_grid} -o sums.csv",
      "b.ore ref.ore {small_grid} -o sums.csv",
    )
  )
}

test "a raw file is never overwritten, whether or not it's an input" with scenarios {
  with_files(() => {
    for out in ["a.ore", "b.ore"] {
      before = scenarios.read_file_bytes(out)
      expect run_command("-o {out} a.ore ref.ore")
        == refusal("--out names an .ore file, which won't be overwritten")
      expect scenarios.read_file_bytes(out) == before
    }
  })
}

fn expect_kept(out: Str, contents: [u8], description: Str) {
  write_file(out, contents)
  expect run_command("a.ore ref.ore -o {out}")
    == refusal("--out names {description}, which won't be overwritten")
  expect scenarios.read_file_bytes(out) == copy contents
}

fn raw_file() -> List<u8> { file_of([run_of(:sample("A"), 30, [1, 2])]) }

test "a damaged raw file is known by its name" with scenarios {
  with_files(() => {
    for contents in [concat(["X", raw_file()[1..]]), concat(["OR"]), []] {
      for out in ["dam.ore", "DAM.ORE"] { expect_kept(out, contents, "an .ore file") }
    }
  })
}

test "a raw file under another name is known by its contents, even if damaged" with scenarios {
  with_files(() => {
    for contents in [raw_file(), raw_file()[..4]] {
      expect_kept("run.dat", contents, "an .ore file")
    }

    for contents in [
      concat(["X", raw_file()[1..]]),
      concat([List.filled(8192, u8(0)), raw_file()]),
      concat([List.filled(4095, u8(0xff)), [0]]),
    ] {
      expect_kept("run.dat", contents, "a binary file that may be a damaged .ore file")
    }
  })
}

test "an empty file, a text or an earlier result is replaced" with scenarios {
  with_files(() => {
    expect run_command("a.ore ref.ore -o fresh.csv").exit_code == 0
    fresh = read_file("fresh.csv") else panic("it was saved")
    expect run_command("b.ore ref.ore -o earlier.csv").exit_code == 0
    write_file("empty.csv", "")
    write_file("a.ore.txt", "OREGANO\n")
    for out in ["earlier.csv", "empty.csv", "a.ore.txt"] {
      expect run_command("a.ore ref.ore -o {out}").exit_code == 0
      expect read_file(out) == fresh
    }
  })
}

test "an output that can't be looked at is left alone" with scenarios {
  with_files(() => {
    write_file("run.dat", raw_file())
    scenarios.main_host().edit_disk(disk => { disk.denied = ["run.dat"] })
    expect run_command("a.ore ref.ore -o run.dat").exit_code == 3
    expect scenarios.read_file_bytes("run.dat") == raw_file()
  })
}

test "excluding a spoiled reference lets the next nearest serve" with scenarios {
  with_files(() => {
    write_file("blank.ore", file_of([blank_reference_at(9)]))
    expect run_command("a.ore ref.ore blank.ore").exit_code == 1
    ran = run_command("a.ore ref.ore blank.ore -x X1@1970-01-01T00:09:00Z")
    without_it = run_command("a.ore ref.ore").stdout
    expect ran == CommandResult { stdout: "Excluded\nX1@1970-01-01T00:09:00Z\n\n{without_it}" }
  })
}

test "an excluded measurement isn't summed, and a mistyped one is refused" with scenarios {
  with_files(() => {
    exclude = "-x X1@1970-01-01T00:20:00Z"
    ran = run_command("a.ore b.ore ref.ore {small_grid} {exclude} {exclude}")
    expect ran.stdout.ends_with("A            1  40.000      1       5      4     10\n")
    expect run_command("a.ore ref.ore {exclude}")
      == refusal("X1@1970-01-01T00:20:00Z can't be excluded, since no file holds it")
  })
}
