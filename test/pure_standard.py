#!/usr/bin/env python3
"""Gets FACTOR as README.md says, and checks net rates against what a detector was really shown."""
import random
import statistics

import program
import simulate

OPTIONS = "-w Cu=7.85:8.25 -w Zn=8.45:8.85 -b Cu=7.2:7.6 -b Cu=9.2:9.6 -b Zn=7.2:7.6 -b Zn=9.2:9.6"


def net_rates(arguments):
    """Returns the net, its +/- and its verdict, by sample and window."""
    ran = program.run(*arguments.split(), *OPTIONS.split())
    assert ran.returncode == 0, ran
    rows = [row.split(maxsplit=9) for row in ran.stdout.split("\n\n")[-1].splitlines()[1:]]
    return {(row[0], row[1]): (float(row[6]), float(row[7]), row[9]) for row in rows}


simulate.write_tuesday()
plain = net_rates("tuesday.ore")
assert plain["core-19", "Zn"][2] == "detected", plain

overlap = f"--overlap Zn=Cu:{plain['copper', 'Zn'][0] / plain['copper', 'Cu'][0]:.6f}"
corrected = net_rates(f"tuesday.ore {overlap}")
for sample, (_, lines) in simulate.TUESDAY.items():
    for window, line in [("Cu", 8.048), ("Zn", 8.639)]:
        net, noise, verdict = corrected[sample, window]
        assert verdict == ("detected" if line in lines else "not detected"), (sample, window)
        assert abs(net - lines.get(line, 0)) < 3 * noise + net / 100, (sample, window)

# When a sample is measured again and again, its nets scatter by as much as +/- says.
rng = random.Random(2)
background, lines = simulate.TUESDAY["core-20"]
records = [simulate.calibration("XRF1", 0, simulate.GAIN, simulate.RESOLUTION)]
for n in range(300):
    counts = simulate.detect(rng, lines, 50_000, 0.01, simulate.GAIN, background)
    records.append(simulate.measurement(f"again-{n}", 1500 + n, 50_000, counts))

simulate.save("again.ore", records)
again = net_rates(f"tuesday.ore again.ore {overlap}")
scatter = statistics.stdev(again[f"again-{n}", "Zn"][0] for n in range(300))
assert abs(scatter / corrected["core-20", "Zn"][1] - 1) < 0.12, scatter
