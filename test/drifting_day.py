#!/usr/bin/env python3
"""Checks the built program's results against what a simulated detector was really shown."""
import csv

import program
import simulate

usable = simulate.write_monday()
ran = program.run(*"monday.ore monday.ore -o sums.csv -w Fe=6.2:6.6".split())
assert (ran.returncode, ran.stderr) == (1, ""), ran
assert ran.stdout.count("set aside") == 2, ran.stdout

for sample, lines in simulate.SAMPLES.items():
    rows = [row for row in csv.DictReader(open("sums.csv")) if row["sample"] == sample]
    total = sum(sum(counts) for name, _, counts in usable if name == sample)
    live_seconds = sum(live_ms for name, live_ms, _ in usable if name == sample) / 1000
    assert sum(int(row["counts"]) for row in rows) == total

    # The iron peak is where it should be, and no wider than the detector makes it.
    iron = [(float(row["from_kev"]) + 0.01, int(row["counts"])) for row in rows[311:331]]
    counts = sum(count for _, count in iron)
    center = sum(kev * count for kev, count in iron) / counts
    deviation = (sum((kev - center) ** 2 * count for kev, count in iron) / counts) ** 0.5
    assert abs(center - 6.404) < 0.002, center
    assert abs(deviation * 2.355 - simulate.RESOLUTION) < 0.005, deviation

    [reported] = [line.split() for line in ran.stdout.splitlines() if f"{sample}  Fe" in line]
    assert reported[3:5] == [str(counts), f"{counts / live_seconds:.4f}"], reported
    assert abs(counts / live_seconds / lines[6.404] - 1) < 0.02
