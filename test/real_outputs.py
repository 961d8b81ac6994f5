#!/usr/bin/env python3
"""Checks, on real files and streams, that the built program overwrites and loses nothing.

--out may not replace a raw file or standard output's file, by any name, but it may be a pipe or a
device. A report, a table or a warning that can't be written gives exit code 3.
"""
import concurrent.futures
import itertools
import os
import pathlib

import program
import simulate

IRON = ["-w", "Fe=6.2:6.6"]


def run(*arguments, **streams):
    return program.run("monday.ore", *arguments, **streams)


def text_of(file):
    return pathlib.Path(file).read_text()


def check_raw_file_is_kept():
    """A large raw file whose first byte is damaged is kept, by whatever name it's reached."""
    damaged = b"X" + pathlib.Path("monday.ore").read_bytes()[1:] * 20
    pathlib.Path("dam.ore").write_bytes(damaged)
    os.symlink("dam.ore", "symbolic.csv")
    os.link("dam.ore", "hard.csv")
    for out in ["dam.ore", "symbolic.csv", "hard.csv"]:
        ran = run("-o", out)
        assert (ran.returncode, ran.stdout) == (2, "") and "won't be overwritten" in ran.stderr, ran
        assert pathlib.Path(out).read_bytes() == damaged


def check_pipe(sums, report):
    """A pipe isn't read for signs of a raw file, and gets what a file would."""
    read_end, write_end = os.pipe()
    with concurrent.futures.ThreadPoolExecutor() as pool:
        piped = pool.submit(open(read_end).read)  # The sums are more than a pipe holds.
        with open(write_end, "w"):
            ran = run("-o", f"/dev/fd/{write_end}", pass_fds=[write_end])

    assert piped.result() == sums
    assert (ran.stdout, ran.returncode) == (report, 1), ran


def check_rates_file_is_kept():
    """The sums don't replace the file that the rates go to."""
    ran = run("--csv", *IRON, "-o", "rates.csv", stdout=open("rates.csv", "w"))
    assert (ran.returncode, text_of("rates.csv")) == (2, ""), ran
    assert "standard output" in ran.stderr, ran


def make_names():
    """Makes r.csv, and returns names for that file, and names for standard output's stream."""
    pathlib.Path("r.csv").touch()
    os.mkdir("folder")
    os.link("r.csv", "hard")
    links = {"soft": "r.csv", "softer": "soft", "folder/up": "../r.csv", "here": "."}
    links["out"] = "/dev/stdout"
    for link, target in links.items():
        os.symlink(target, link)

    same = ["r.csv", "./r.csv", "folder/../r.csv", os.path.abspath("r.csv"), "here/r.csv"]
    same += ["hard", "soft", "softer", "folder/up"]
    streams = ["/dev/stdout", "/dev/fd/1", "out", *filter(os.path.exists, ["/proc/self/fd/1"])]
    return same, streams


def check_every_name(sums):
    """Whatever --out is called, either all that's printed and saved can be found afterward, or the
    run is refused and nothing is changed."""
    same, streams = make_names()
    for form, mode, out in itertools.product([[], ["--csv"]], "wa", [*same, *streams, "sums.csv"]):
        printed = run(*IRON, *form).stdout
        pathlib.Path("r.csv").write_text("earlier\n")
        ran = run(*IRON, *form, "-o", out, stdout=open("r.csv", mode))
        added = "" if out in same else sums * (out in streams) + printed
        assert text_of("r.csv") == "earlier\n" * (mode == "a") + added, (mode, out)
        assert os.path.samefile("r.csv", "hard") and text_of("sums.csv") == sums, out
        assert ran.returncode == (2 if out in same else 1), ran
        assert ("the file that standard output goes to" in ran.stderr) == (out in same), ran


def check_shared_pipe_or_device(sums, report):
    """Only a regular file can be replaced, so --out may share anything else with the report."""
    assert run("-o", "/dev/stdout").stdout == sums + report
    assert run("-o", "/dev/null", stdout=open("/dev/null", "w")).returncode == 1


def check_lost_results():
    for form in [[], ["--csv", *IRON]]:
        ran = run(*form, stdout=open("/dev/full", "w"))
        assert ran.returncode == 3 and "the report is incomplete" in ran.stderr, ran


def check_lost_warnings():
    """Rates aren't printed without the warnings that go with them."""
    ran = run("--csv", *IRON, stderr=open("/dev/full", "w"))
    assert (ran.returncode, ran.stdout) == (3, ""), ran

    # That holds where the only warning is that repeats disagree.
    head = simulate.calibration("XRF1", 0, simulate.GAIN, simulate.RESOLUTION)
    simulate.save("empty.ore", [head, simulate.measurement("core-17", 7, 50_000, [0] * 2048)])
    spoiled = "empty.ore --csv -w Fe=6.2:6.6 -x XRF1@2027-01-04T14:00:00Z --max-drift 1".split()
    ran = run(*spoiled)
    assert ran.returncode == 0 and ran.stderr.count("repeats disagree") == 1, ran
    ran = run(*spoiled, stderr=open("/dev/full", "w"))
    assert (ran.returncode, ran.stdout) == (3, ""), ran


def main():
    simulate.write_monday()
    report = run("-o", "sums.csv").stdout
    sums = text_of("sums.csv")

    check_raw_file_is_kept()
    check_pipe(sums, report)
    check_rates_file_is_kept()
    check_every_name(sums)
    check_shared_pipe_or_device(sums, report)
    if os.path.exists("/dev/full"):
        check_lost_results()
        check_lost_warnings()


main()
