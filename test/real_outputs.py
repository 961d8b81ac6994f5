#!/usr/bin/env python3
"""Sends the built program's results to links, a pipe and a full disk."""
import concurrent.futures
import itertools
import os
import pathlib

import program
import simulate


def run(*arguments, **streams):
    return program.run("monday.ore", *arguments, **streams)


simulate.write_monday()

# A large raw file whose first byte is damaged is kept, by whatever name it's reached.
damaged = b"X" + pathlib.Path("monday.ore").read_bytes()[1:] * 20
pathlib.Path("dam.ore").write_bytes(damaged)
os.symlink("dam.ore", "symbolic.csv")
os.link("dam.ore", "hard.csv")
for out in ["dam.ore", "symbolic.csv", "hard.csv"]:
    ran = run("-o", out)
    assert (ran.returncode, ran.stdout) == (2, "") and "won't be overwritten" in ran.stderr, ran
    assert pathlib.Path(out).read_bytes() == damaged

# A pipe isn't read for signs of a raw file, and gets what a file would.
report = run("-o", "sums.csv").stdout
read_end, write_end = os.pipe()
with concurrent.futures.ThreadPoolExecutor() as pool:
    piped = pool.submit(open(read_end).read)  # The sums are more than a pipe holds.
    with open(write_end, "w"):
        ran = run("-o", f"/dev/fd/{write_end}", pass_fds=[write_end])

assert piped.result() == pathlib.Path("sums.csv").read_text()
assert (ran.stdout, ran.returncode) == (report, 1), ran

# The sums don't replace the file that the rates go to.
ran = run("--csv", "-w", "Fe=6.2:6.6", "-o", "r.csv", stdout=open("r.csv", "w"))
assert (ran.returncode, pathlib.Path("r.csv").read_text()) == (2, ""), ran
assert "standard output" in ran.stderr, ran

# Whatever --out is called, either all that's printed and saved can be found afterward, or the run
# is refused and nothing is changed.
os.mkdir("folder")
os.link("r.csv", "hard")
links = {"soft": "r.csv", "softer": "soft", "folder/up": "../r.csv", "here": "."}
links["out"] = "/dev/stdout"
for link, target in links.items():
    os.symlink(target, link)

same = ["r.csv", "./r.csv", "folder/../r.csv", os.path.abspath("r.csv"), "here/r.csv"]
same += ["hard", "soft", "softer", "folder/up"]
streams = ["/dev/stdout", "/dev/fd/1", "out", *filter(os.path.exists, ["/proc/self/fd/1"])]
sums = pathlib.Path("sums.csv").read_text()
for form, mode, out in itertools.product([[], ["--csv"]], "wa", [*same, *streams, "sums.csv"]):
    printed = run("-w", "Fe=6.2:6.6", *form).stdout
    pathlib.Path("r.csv").write_text("earlier\n")
    ran = run("-w", "Fe=6.2:6.6", *form, "-o", out, stdout=open("r.csv", mode))
    added = "" if out in same else sums * (out in streams) + printed
    assert pathlib.Path("r.csv").read_text() == "earlier\n" * (mode == "a") + added, (mode, out)
    assert os.path.samefile("r.csv", "hard") and pathlib.Path("sums.csv").read_text() == sums, out
    assert ran.returncode == (2 if out in same else 1), ran
    assert ("the file that standard output goes to" in ran.stderr) == (out in same), ran

# Only a regular file can be replaced.
assert run("-o", "/dev/stdout").stdout == sums + report
assert run("-o", "/dev/null", stdout=open("/dev/null", "w")).returncode == 1

if os.path.exists("/dev/full"):
    ran = run(stdout=open("/dev/full", "w"))
    assert ran.returncode == 3 and "the report is incomplete" in ran.stderr, ran
    ran = run("--csv", "-w", "Fe=6.2:6.6", stdout=open("/dev/full", "w"))
    assert ran.returncode == 3 and "the report is incomplete" in ran.stderr, ran

    # Rates aren't printed without the warnings that go with them.
    ran = run("--csv", "-w", "Fe=6.2:6.6", stderr=open("/dev/full", "w"))
    assert (ran.returncode, ran.stdout) == (3, ""), ran

    # That holds where the only warning is that repeats disagree.
    head = simulate.calibration("XRF1", 0, simulate.GAIN, simulate.RESOLUTION)
    simulate.save("empty.ore", [head, simulate.measurement("core-17", 7, 50_000, [0] * 2048)])
    spoiled = "empty.ore --csv -w Fe=6.2:6.6 -x XRF1@2027-01-04T14:00:00Z --max-drift 1".split()
    ran = run(*spoiled)
    assert ran.returncode == 0 and ran.stderr.count("repeats disagree") == 1, ran
    ran = run(*spoiled, stderr=open("/dev/full", "w"))
    assert (ran.returncode, ran.stdout) == (3, ""), ran
