// What --out replaces, what it refuses to, and saves that fail.
import server/scenarios {
  CommandResult, check_all_or_nothing, check_concurrent, read_file, run_command, write_file,
}
import ../fixtures { file_of, run_of }
import ../lab { counts_from, lab_reference, measurement, on_background }
import ../main { in_empty_folder, refusal, small_grid, with_small_files }

test "an empty file, a text or an earlier result is replaced" with scenarios {
  with_small_files(() => {
    expect run_command("a.ore ref.ore -o fresh.csv").exit_code == 0
    fresh = read_file("fresh.csv") else panic("it was saved")
    expect run_command("b.ore ref.ore -o earlier.csv").exit_code == 0
    write_file("empty.csv", "")
    write_file("a.ore.txt", "OREGANO\n")
    for out in ["earlier.csv", "empty.csv", "a.ore.txt"] {
      expect run_command("a.ore ref.ore -o {out}").exit_code == 0
      expect read_file(out) == fresh
    }
  })
}

test "a raw file is never overwritten, whether or not it's an input" with scenarios {
  with_small_files(() => {
    for out in ["a.ore", "b.ore"] {
      before = scenarios.read_file_bytes(out)
      expect run_command("-o {out} a.ore ref.ore")
        == refusal("--out names an .ore file, which won't be overwritten")
      expect scenarios.read_file_bytes(out) == before
    }
  })
}

fn expect_kept(out: Str, contents: [u8], description: Str) {
  write_file(out, contents)
  expect run_command("a.ore ref.ore -o {out}")
    == refusal("--out names {description}, which won't be overwritten")
  expect scenarios.read_file_bytes(out) == copy contents
}

fn raw_file() -> List<u8> { file_of([run_of(:sample("A"), 30, [1, 2])]) }

test "a damaged raw file is known by its name" with scenarios {
  with_small_files(() => {
    for contents in [concat(["X", raw_file()[1..]]), concat(["OR"]), []] {
      for out in ["dam.ore", "DAM.ORE"] { expect_kept(out, contents, "an .ore file") }
    }
  })
}

test "a raw file under another name is known by its contents, even if damaged" with scenarios {
  with_small_files(() => {
    for contents in [raw_file(), raw_file()[..4]] {
      expect_kept("run.dat", contents, "an .ore file")
    }

    for contents in [
      concat(["X", raw_file()[1..]]),
      concat([List.filled(8192, u8(0)), raw_file()]),
      concat([List.filled(4095, u8(0xff)), [0]]),
    ] {
      expect_kept("run.dat", contents, "a binary file that may be a damaged .ore file")
    }
  })
}

test "an output that can't be looked at is left alone" with scenarios {
  with_small_files(() => {
    write_file("run.dat", raw_file())
    scenarios.main_host().edit_disk(disk => { disk.denied = ["run.dat"] })
    expect run_command("a.ore ref.ore -o run.dat").exit_code == 3
    expect scenarios.read_file_bytes("run.dat") == raw_file()
  })
}

test "an output that can't be saved gives exit code 3" with scenarios {
  with_small_files(() => {
    expect run_command("a.ore ref.ore -o missing/sums.csv").exit_code == 3
  })
}

test "whatever fails, the saved spectra are the old ones or the new ones" with scenarios {
  with_small_files(() => {
    write_file("sums.csv", "earlier results\n")
    check_all_or_nothing("a.ore ref.ore {small_grid} -o sums.csv")
  })
}

test "two runs that save to one file don't mix their spectra" with scenarios {
  with_small_files(
    () => check_concurrent(
      "a.ore ref.ore {small_grid} -o sums.csv",
      "b.ore ref.ore {small_grid} -o sums.csv",
    )
  )
}

fn sieve_file() -> List<u8> {
  peak: List<(Int, u32)> = [(62, 101), (63, 520), (64, 521), (65, 100)]
  file_of([
    lab_reference(0, 20),
    measurement("-80 mesh", 1, on_background(0, peak + [(10, 7), (70, 5)])),
    measurement("pulp", 8, counts_from(62, [1, 2, 3, 4]), live_ms: 20_000),
  ])
}

test "--out /dev/stdout prints the sums ahead of the rates" with scenarios {
  in_empty_folder(() => {
    write_file("sieve.ore", sieve_file())
    command = "sieve.ore --start 6.25 --step 0.1 --channels 3 -o /dev/stdout --csv -w Fe=6.3:6.5"
    expect run_command(command) == CommandResult {
      stdout: """
        sample,live_seconds,channel,from_kev,to_kev,counts
        "'-80 mesh","10.000","below","","6.25","58"
        "'-80 mesh","10.000","0","6.25","6.35","310"
        "'-80 mesh","10.000","1","6.35","6.45","521"
        "'-80 mesh","10.000","2","6.45","6.55","310"
        "'-80 mesh","10.000","above","6.55","","55"
        pulp,20.000,below,,6.25,1
        pulp,20.000,0,6.25,6.35,1
        pulp,20.000,1,6.35,6.45,3
        pulp,20.000,2,6.45,6.55,3
        pulp,20.000,above,6.55,,2
        sample,window,from_kev,to_kev,summed,live_seconds,counts,rate,rate_sd,net_used,net_live_seconds,background,overlap,net,net_sd,limit,verdict
        "'-80 mesh","Fe",6.3,6.5,1,10.000,1041,104.1000,3.2265,,,,,,,,
        pulp,Fe,6.3,6.5,1,20.000,5,0.2500,0.1118,,,,,,,,

        """,
    }
  })
}

test "a cut file, a raw --out or a mistyped --exclude changes no file" with scenarios {
  in_empty_folder(() => {
    write_file("sieve.ore", sieve_file())
    write_file("cut.ore", sieve_file()[..400])
    write_file("backup.dat", sieve_file())
    expect run_command("sieve.ore cut.ore -o sums.csv -w Fe=6.2:6.6")
      == refusal("cut.ore: its checksum is wrong, so it's damaged or incomplete")
    expect run_command("sieve.ore -o backup.dat")
      == refusal("--out names an .ore file, which won't be overwritten")
    expect run_command("sieve.ore -x XRF1@2021-02-01T06:02:00Z -o sums.csv")
      == refusal("XRF1@2021-02-01T06:02:00Z can't be excluded, since no file holds it")
    expect read_file("sums.csv") is none
    expect scenarios.read_file_bytes("backup.dat") == sieve_file()
  })
}
