#!/usr/bin/env python3
"""Runs the built program on the widest, fullest spectra, and on a great many small ones."""
import csv

import program
from simulate import calibration, measurement, reference, save

FULL = 2**32 - 1


def spiked_reference(channels, lines, minute=0):
    """Returns a reference that's empty, but for the third channel from each end, which is full."""
    counts = [0] * channels
    counts[2] = counts[-3] = FULL
    return reference(lines, minute, 1, counts)


def check_sums(file, channels, gain, measurements, are_copies=False):
    """Either every count is in the saved sums, or every measurement is set aside as a copy."""
    lines = [2 * gain + 0.07, (channels - 3) * gain + 0.09]
    full, total = [FULL] * channels, 0
    records = [calibration("XRF1", 0, gain, gain)]
    for n in range(measurements):
        if n % 20 == 0:
            records.append(spiked_reference(channels, lines, 2 * n))
        if not are_copies:
            full[0] = FULL - n
            total += sum(full)
        records.append(measurement(f"S{n % 3}", 2 * n + 1, 1, full))

    save(file, records)
    arguments = f"{file} -o sums.csv --start 1 --step {gain / 2} --channels {channels}".split()
    ran = program.run(*arguments)
    assert ran.returncode == (1 if are_copies else 0), ran.stderr
    assert ran.stdout.count("the same counts") == (measurements if are_copies else 0)
    saved = sum(int(row["counts"]) for row in csv.DictReader(open("sums.csv")))
    assert saved == total, saved

    if are_copies:
        ran = program.run(*arguments, "--csv", "-w", "W=1:2")
        assert (ran.returncode, ran.stderr.count("the same counts")) == (1, measurements)


def check_net_rates(samples, others):
    """Every channel is full, so each net is 0. No two weights have the same denominator."""
    records = [calibration("XRF1", 0, 7.8125, 7.8125)]
    records.append(spiked_reference(128, [2.5 * 7.8125, 125.5 * 7.8125]))
    records += [measurement(f"S{n}", n + 1, n + 1, [FULL] * 128) for n in range(samples)]
    save("net.ore", records)
    arguments = ["net.ore", "--step", "1000", "--channels", "1", "--max-age", "9000h"]
    for n in range(others + 1):
        arguments += f"-w W{n}=400:600 -b W{n}=0:399.{n:08}1 -b W{n}=600.{n:08}7:1000".split()
        arguments += [f"--overlap=W0=W{n}:9.999999"] if n > 0 else []

    for form in [[], ["--csv"]]:
        ran = program.run(*arguments, *form)
        assert ran.returncode == 0, ran.stderr
        assert ran.stdout.count("not detected") == samples * (others + 1)


def check_repeats(measurements, windows):
    """Every channel is full, and the live times rise from 1 ms, so every rate is marked."""
    records = [calibration("XRF1", 0, 0.25, 0.25), spiked_reference(128, [0.625, 31.375])]
    records += [measurement("S", n + 1, n + 1, [FULL] * 128) for n in range(measurements)]
    save("repeats.ore", records)
    arguments = ["repeats.ore", "--max-age", "9000h", "--channels", "1600"]
    arguments += [f"--window=W{n}=0:31.{n:04}" for n in range(windows)]
    ran = program.run(*arguments)
    assert ran.returncode == 0, ran.stderr
    assert ran.stdout.count("highest XRF1@2027-01-04T08:01:00Z") == windows


check_sums("wide.ore", channels=65_536, gain=0.001, measurements=300)
check_sums("many.ore", channels=128, gain=0.25, measurements=100_000)
check_sums("copies.ore", channels=128, gain=0.25, measurements=100_000, are_copies=True)
check_net_rates(samples=50_000, others=2)
check_net_rates(samples=3, others=1000)
check_repeats(measurements=60_000, windows=10)
check_repeats(measurements=500, windows=2000)
