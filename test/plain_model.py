#!/usr/bin/env python3
"""Compares the built program's CSV and report with a plain model in exact fractions.

The proofs stop at the values in memory, so this checks the numbers that are written. Each day's
runs are dealt into several files, with copies and conflicts, and the files are named in two orders.
What --csv prints is compared with the report for the same files and options.
"""
import collections
import csv
import datetime
import decimal
import math
import os
import random
from fractions import Fraction

import program
import simulate

# A reference has no sample. `scale` is its true offset and gain, or none if it has no peaks.
Run = collections.namedtuple("Run", "detector minute sample live_ms counts scale")
CHANNELS = 130
SPIKES = [10, 120]
MAX_SHIFT = Fraction(6, 10)

# Three reasons to set a measurement aside, and a mark, that the drawn days have to bring up.
PHRASES = ["the scale moved", "the same counts", "its other side", "repeats disagree"]


def nearest(value):
    return math.floor(value + Fraction(1, 2))


def counts_below(counts, offset, gain, energy):
    reach = (energy - offset) / gain
    return nearest(sum(count * min(max(reach - n, 0), 1) for n, count in enumerate(counts)))


def summed_below(summed, scales, energy):
    return sum(counts_below(run.counts, *scales[run], energy) for run in summed)


def random_run(rng):
    place = rng.choice(["X1", "X2"]), 120 * rng.randrange(24)
    if rng.random() < 0.6:
        counts = [rng.randrange(rng.choice([2, 1000, 2**32])) for _ in range(rng.randint(1, 12))]
        live_ms = rng.choice([0, 1, 60_000, 60_001] + rng.sample(range(1, 60_000), 8))
        return Run(*place, rng.choice("ABC"), live_ms, tuple(counts), None)

    if rng.random() < 0.2:
        return Run(*place, None, 1, (0,) * CHANNELS, None)

    scale = Fraction(rng.randint(-90, 90), 1000), Fraction(rng.randint(960, 1040), 10_000)
    return Run(*place, None, 1, tuple(1000 * (n in SPIKES) for n in range(CHANNELS)), scale)


def record(run):
    head = simulate.calibration(run.detector, 0, 0.1, 0.1)
    if run.sample:
        return head + simulate.measurement(run.sample, run.minute, run.live_ms, run.counts)

    return head + simulate.reference(lines_of(run), run.minute, run.live_ms, run.counts)


def lines_of(reference):
    offset, gain = reference.scale or (0, 1)
    return [offset + gain * (n + Fraction(1, 2)) for n in SPIKES]


def drift(run, used, other, spans):
    (offset, gain), (other_offset, other_gain) = used.scale, other.scale
    energies = lines_of(used) + [end for span in spans for end in span]
    movement = max(abs(other_offset + other_gain * (at - offset) / gain - at) for at in energies)
    return movement * abs(run.minute - used.minute) / abs(other.minute - used.minute)


def copies_of(run, runs):
    """Every run here has the same real time."""
    return [
        other for other in runs
        if other.sample and other[:2] != run[:2] and sum(other.counts) >= 1000
        and (other.live_ms, other.counts) == (run.live_ms, run.counts)
    ]


def scale_for(run, runs, max_drift, spans):
    """Returns the scale on which a measurement is summed, or none if it's set aside."""
    def is_alone(one):
        return all(other == one for other in runs if other[:2] == one[:2])

    def distance(other):
        return abs(other.minute - run.minute), other.minute

    def is_usable(other):
        return other.scale and is_alone(other) and abs(other.minute - run.minute) <= 480

    references = [other for other in runs if not other.sample and other.detector == run.detector]
    if not (references and is_alone(run) and 0 < run.live_ms <= 60_000):
        return None

    best = min(references, key=distance)
    if not is_usable(best) or copies_of(run, runs):
        return None

    across = [one for one in references if (one.minute < run.minute) != (best.minute < run.minute)]
    other = min(filter(is_usable, across), key=distance, default=None)
    if other and drift(run, best, other, spans) > max_drift:
        return None

    other = min(across, key=distance, default=None)
    if other and abs(other.minute - run.minute) <= 480 and not is_usable(other):
        if MAX_SHIFT * abs(run.minute - best.minute) / abs(other.minute - best.minute) > max_drift:
            return None

    return best.scale


def covers(run, scales, window):
    offset, gain = scales[run]
    return offset <= window[0] and window[1] <= offset + gain * len(run.counts)


def run_id(run):
    start = datetime.datetime(2027, 1, 4, 8) + datetime.timedelta(minutes=run.minute)
    return f"{run.detector}@{start.isoformat()}Z"


def warning(summed, scales, window):
    """Returns the words after a rate, if some runs miss part of its window or the rest differ."""
    marks = []
    counts = {
        run: summed_below([run], scales, window[1]) - summed_below([run], scales, window[0])
        for run in sorted(summed) if covers(run, scales, window)
    }
    if short := len(summed) - len(counts):
        noun = "measurement" if len(summed) == 1 else "measurements"
        marks.append(f"may be too low: not covered by {short} of {len(summed)} {noun}")

    total, live_ms = sum(counts.values()), sum(run.live_ms for run in counts)
    shares = {run: Fraction(total * run.live_ms, live_ms) for run in counts}
    if any(abs(counts[run] - share) > share / 10 + 100 for run, share in shares.items()):
        rates = {run_id(run): Fraction(counts[run], run.live_ms) for run in counts}
        lowest, highest = min(rates, key=rates.get), max(rates, key=rates.get)
        marks.append(f"repeats disagree: lowest {lowest}, highest {highest}")

    return parsed(["; ".join(marks).split()])[0]


def model(runs, edges, windows, max_drift):
    """Returns the exit code, the CSV's rows, and the rows of the report's sums and rates."""
    scales = {run: scale_for(run, runs, max_drift, windows.values()) for run in runs if run.sample}
    saved, sums, rates = [], [], []
    for sample in sorted({run.sample for run in scales if scales[run]}):
        summed = [run for run in scales if scales[run] and run.sample == sample]
        live = Fraction(sum(run.live_ms for run in summed), 1000)
        total = sum(sum(run.counts) for run in summed)
        below = [summed_below(summed, scales, at) for at in edges]
        channels = [high - low for low, high in zip(below, below[1:])]
        saved.append([sample, live, "below", "", edges[0], below[0]])
        saved += [[sample, live, n, *edges[n:n + 2], count] for n, count in enumerate(channels)]
        saved.append([sample, live, "above", edges[-1], "", total - below[-1]])
        sums.append([sample, len(summed), live, below[0], sum(channels), total - below[-1], total])
        for name, window in windows.items():
            low, high = [summed_below(summed, scales, at) for at in window]
            rate = Fraction(nearest((high - low) / live * 10_000), 10_000)
            noise = Fraction(f"{math.sqrt(high - low) * 1000 / int(live * 1000):.4f}")
            rates.append([sample, name, "-".join(map(kev, window)), high - low, rate, noise])
            rates[-1] += warning(summed, scales, window)

    return 0 if all(scales.values()) else 1, saved, sums, rates


def weights(window, bands):
    """Returns what each band's counts are multiplied by, to give the window's background."""
    def background(counts):
        points = [((low + high) / 2, n / (high - low)) for (low, high), n in zip(bands, counts)]
        (x0, y0), (x1, y1) = points[0], points[-1]
        slope = (y1 - y0) / (x1 - x0) if len(bands) == 2 else 0
        return (y0 + slope * (sum(window) / 2 - x0)) * (window[1] - window[0])

    return [background([int(band == one) for band in bands]) for one in bands]


def root(value):
    with decimal.localcontext() as context:
        context.prec = 200
        whole = decimal.Decimal(value.numerator * value.denominator).sqrt()
        return Fraction(whole) / value.denominator


def net_row(name, summed, scales, windows, bands, overlaps):
    """Returns the words of a net rate's row, from its Used column on."""
    def figures(one):
        def counts(span):
            return summed_below(used, scales, span[1]) - summed_below(used, scales, span[0])

        weighted = list(zip(weights(windows[one], bands[one]), map(counts, bands[one])))
        background = sum(weight * count for weight, count in weighted)
        variance = counts(windows[one]) + sum(weight**2 * count for weight, count in weighted)
        overlap = 0
        for other, factor in overlaps[one].items():
            _, _, other_net, other_variance = figures(other)
            overlap += factor * other_net
            variance += factor**2 * other_variance

        return background, overlap, counts(windows[one]) - background - overlap, variance

    needed = [span for one in [name, *overlaps[name]] for span in [windows[one], *bands[one]]]
    used = [run for run in summed if all(covers(run, scales, span) for span in needed)]
    if not used:
        return "0 0.000 - - - - - not covered".split()

    live = Fraction(sum(run.live_ms for run in used), 1000)
    background, overlap, net, variance = figures(name)
    limit = Fraction(9, 2) + 3 * root(max(variance - net, 0) + Fraction(9, 4))
    verdict = "detected" if net > limit else "not detected"
    verdict = "too much taken off" if net < -limit else verdict
    parts = [nearest(n / live * 10_000) for n in [background, overlap, net, root(variance), limit]]
    rates = [f"{'-' * (n < 0)}{abs(n) // 10_000}.{abs(n) % 10_000:04}" for n in parts]
    return [str(len(used)), f"{float(live):.3f}", *rates, *verdict.split()]


def kev(energy):
    return f"{float(energy):.9f}".rstrip("0").rstrip(".")


def parsed(rows):
    return [[Fraction(c) if c.replace(".", "", 1).isdigit() else c for c in row] for row in rows]


def as_csv(report):
    """Returns the rows and the warnings that --csv should give in place of this report."""
    tables = [[row.split() for row in table.splitlines()[1:]] for table in report.split("\n\n")]
    _, outcomes, sums, rates, *net_table = tables
    summed = {row[0]: row[1:3] for row in sums}
    nets = {
        (row[0], row[1]): [*("" if cell == "-" else cell for cell in row[2:9]), " ".join(row[9:])]
        for table in net_table for row in table
    }
    rows, warnings = [], []
    for sample, run, *words in outcomes:
        if words[0] != "summed":
            warnings.append(f"orespec: {sample}: {run} was {' '.join(words)}")

    for sample, name, ends, counts, rate, noise, *words in rates:
        low, high = ends.split("-")
        net = nets.get((sample, name), [""] * 8)
        rows.append([sample, name, low, high, *summed[sample], counts, rate, noise, *net])
        for mark in filter(None, " ".join(words).split("; ")):
            place = "in {}," if mark.startswith("repeats") else "the rate in {}"
            warnings.append(f"orespec: {sample}: {place.format(f'{name}={low}:{high}')} {mark}")

    return rows, warnings


def run_program(files, options):
    options += f" -o sums.csv --max-shift {kev(MAX_SHIFT)}"
    arguments = [*files, *options.split()]
    ran = program.run(*arguments)
    assert ran.stderr == "", ran
    saved = open("sums.csv").read()

    os.remove("sums.csv")
    with_csv = program.run(*arguments, "--csv")
    assert (with_csv.returncode, open("sums.csv").read()) == (ran.returncode, saved), with_csv
    rows = [line.split(",") for line in with_csv.stdout.splitlines()[1:]]
    assert (rows, with_csv.stderr.splitlines()) == as_csv(ran.stdout), with_csv
    return ran.returncode, ran.stdout, saved


def check_day(seed):
    rng = random.Random(seed)
    runs = [random_run(rng) for _ in range(rng.randint(1, 30))]
    runs.append(Run("X1", 60, "A", 60_000, (1, 2, 3), None))
    for run in rng.choices(runs, k=rng.randrange(3)):
        runs.append(run._replace(detector=rng.choice(["X1", "X2"]), minute=120 * rng.randrange(24)))

    dealt = runs + rng.choices(runs, k=3)
    rng.shuffle(dealt)
    files = [f"{n}.ore" for n in range(3)]
    for n, file in enumerate(files):
        simulate.save(file, map(record, dealt[n::3]))

    start, step = Fraction(rng.randint(0, 30), 100), Fraction(rng.randint(1, 300), 1000)
    edges = [start + step * n for n in range(rng.randint(2, 12))]
    tenths = [start + step * n / 10 for n in range(10 * len(edges) - 9)]
    windows = {name: sorted(rng.sample(tenths, 2)) for name in ["Zn", "Fe"]}
    options = f"--start {kev(start)} --step {kev(step)} --channels {len(edges) - 1}"
    max_drift = Fraction(rng.randint(1, 200), 1000)
    options += f" --max-drift {kev(max_drift)}"
    for name, (low, high) in windows.items():
        options += f" -w {name}={kev(low)}:{kev(high)}"

    code, report, saved = run_program(files, options)
    assert run_program(files[::-1], options) == (code, report, saved), seed
    tables = [[row.split() for row in table.splitlines()[1:]] for table in report.split("\n\n")]
    _, outcomes, sums, rates = map(parsed, tables)
    rows = parsed(csv.reader(saved.splitlines()[1:]))
    assert (code, rows, sums, rates) == model(runs, edges, windows, max_drift), seed

    assert len(outcomes) == len({run[:3] for run in runs if run.sample}), seed
    called_summed = collections.Counter(row[0] for row in outcomes if row[2] == "summed")
    assert called_summed == {row[0]: row[1] for row in sums}, seed
    return collections.Counter({phrase: report.count(phrase) for phrase in PHRASES}, sums=len(sums))


def random_corrections(rng):
    """Returns the windows, each one's bands, and each one's factor for each of its others."""
    grain = rng.choice([Fraction(1, 10), Fraction(1, 10**9)])
    windows, bands = {}, {}
    for name in rng.sample(["Cr", "Mn", "Fe", "Cu", "Zn"], 5):
        ends = sorted(grain * n for n in rng.sample(range(int(Fraction(12, 10) / grain)), 6))
        windows[name] = ends[2], ends[3]
        sides = [(ends[0], ends[rng.choice([1, 2])]), (ends[rng.choice([3, 4])], ends[5])]
        bands[name] = rng.sample(sides, rng.randint(name == "Fe", 2))

    banded = [name for name in windows if bands[name]]
    others = rng.sample(banded, len(banded) // 2)
    overlaps = {name: {} for name in banded}
    for name in banded:
        for other in others:
            if name not in others and rng.random() < 0.7:
                overlaps[name][other] = Fraction(rng.randint(1, rng.choice([10**5, 10**7])), 10**6)

    return windows, bands, overlaps


def check_net_rates(seed):
    rng = random.Random(seed)
    runs = [random_run(rng) for _ in range(10)]
    for minute in range(1, 13):
        most = rng.choice([2, 30, 1000, 2**32])
        counts = tuple(rng.randrange(most) for _ in range(rng.randint(9, 15)))
        place = rng.choice(["X1", "X2"]), 120 * rng.randrange(24) + minute
        runs.append(Run(*place, rng.choice("ABC"), rng.randint(1, 60_000), counts, None))

    simulate.save("net.ore", map(record, runs))
    windows, bands, overlaps = random_corrections(rng)
    plain = "--channels 2 --step 1 --max-drift 1"
    plain += "".join(f" -w {name}={kev(low)}:{kev(high)}" for name, (low, high) in windows.items())
    added = [f"-b {name}={kev(low)}:{kev(high)}" for name in bands for low, high in bands[name]]
    for name, factors in overlaps.items():
        added += [f"--overlap {name}={other}:{kev(factor)}" for other, factor in factors.items()]

    rng.shuffle(added)
    code, report, saved = run_program(["net.ore"], " ".join([*added, plain]))
    earlier_tables, last_table = report.rsplit("\n\n", 1)
    assert run_program(["net.ore"], plain) == (code, earlier_tables + "\n", saved), seed

    spans = [*windows.values(), *(band for own in bands.values() for band in own)]
    scales = {run: scale_for(run, runs, 1, spans) for run in runs if run.sample}
    expected, marks, seen = [], [], collections.Counter()
    for sample in sorted({run.sample for run in scales if scales[run]}):
        summed = [run for run in scales if scales[run] and run.sample == sample]
        marks += [warning(summed, scales, window) for window in windows.values()]
        for name in overlaps:
            row = net_row(name, summed, scales, windows, bands, overlaps)
            expected.append([sample, name, *row])
            seen[" ".join(row[7:])] += 1
            seen["some left out"] += 0 < int(row[0]) < len(summed)
            seen["several others"] += int(row[0]) > 0 and len(overlaps[name]) > 1

    assert [row.split() for row in last_table.splitlines()[1:]] == expected, seed
    rate_rows = earlier_tables.split("\n\n")[-1].splitlines()[1:]
    assert parsed(row.split()[6:] for row in rate_rows) == marks, seed
    seen["both marks"] = report.count("; repeats disagree")
    return seen


def check_many(check, days, more_than, kinds):
    """Checks this many drawn days, and that each kind of result came up often enough in them."""
    seen = sum(map(check, range(days)), collections.Counter())
    assert set(seen) == set(kinds) and min(seen.values()) > more_than, seen
    return seen


seen = check_many(check_day, days=300, more_than=20, kinds=["sums", *PHRASES])
assert seen["sums"] > 300, seen

check_many(check_net_rates, days=200, more_than=50, kinds=[
    "detected", "not detected", "too much taken off", "not covered",
    "some left out", "several others", "both marks",
])
