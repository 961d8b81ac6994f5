"""Writes two days' runs in the current folder: monday.ore, on a drifting detector, and tuesday.ore,
whose samples differ in background and in copper.

It follows FORMAT.md, and shares no code with the program.
"""
import math
import random
import struct
import zlib

MORNING_MS = 1_799_049_600_000  # 2027-01-04 08:00 UTC
RESOLUTION = 0.16
GAIN = 0.02

# Each source's lines, as keV: counts per live second.
STANDARD = {4.511: 400, 8.048: 600, 17.479: 300}
SAMPLES = {"core-17": {6.404: 900, 8.048: 250}, "core-18": {6.404: 400, 8.639: 120}}

# Each sample's background, and its lines. Copper's second line reaches into zinc's window.
TUESDAY = {
    "blank": (15_000, {}),
    "copper": (5000, {8.048: 9000, 8.905: 1200}),
    "core-19": (9000, {8.048: 3000, 8.905: 400}),
    "core-20": (9000, {8.048: 3000, 8.905: 400, 8.639: 40}),
}


def energy(kev):
    return struct.pack("<q", round(kev * 1e9))


def name(text):
    return bytes([len(text.encode())]) + text.encode()


def calibration(detector, offset, gain, resolution):
    return b"C" + name(detector) + energy(offset) + energy(gain) + energy(resolution)


def run(minute, live_ms, counts):
    start = MORNING_MS + minute * 60_000
    return struct.pack(f"<qIII{len(counts)}I", start, 60_000, live_ms, len(counts), *counts)


def reference(lines, minute, live_ms, counts):
    return b"R" + bytes([len(lines)]) + b"".join(map(energy, lines)) + run(minute, live_ms, counts)


def measurement(sample, minute, live_ms, counts):
    return b"M" + name(sample) + run(minute, live_ms, counts)


def save(path, records):
    contents = b"ORES" + struct.pack("<H", 1) + b"".join(records)
    with open(path, "wb") as file:
        file.write(contents + struct.pack("<I", zlib.crc32(contents)))


def detect(rng, lines, live_ms, offset, gain, background=300):
    """Returns noisy counts from a detector whose true scale has this offset and gain."""
    spread = RESOLUTION / 2.355 * math.sqrt(2)

    def rate_below(kev):
        peaks = sum(rate * math.erf((kev - line) / spread) / 2 for line, rate in lines.items())
        return peaks - background * math.exp(-kev / 15)

    edges = [rate_below(offset + gain * n) * live_ms / 1000 for n in range(2049)]
    means = [high - low for low, high in zip(edges, edges[1:])]
    return [max(0, round(rng.gauss(mean, math.sqrt(mean)))) for mean in means]


def write_monday():
    """Returns (sample, live_ms, counts) for each measurement that has a good reference."""
    rng = random.Random(1)
    records, usable = [calibration("XRF1", 0, GAIN, RESOLUTION)], []
    sessions = [
        (0, 0.01, GAIN * 0.99, 55_000, True),
        (180, 0.05, GAIN * 1.01, 38_000, True),
        (360, 0.06, GAIN * 1.01, 50_000, False),
    ]
    for minute, offset, gain, live_ms, is_shutter_open in sessions:
        counts = detect(rng, STANDARD if is_shutter_open else {}, live_ms, offset, gain)
        records.append(reference(STANDARD, minute, live_ms, counts))
        for turn, (sample, lines) in enumerate(SAMPLES.items(), 1):
            counts = detect(rng, lines, live_ms, offset, gain)
            records.append(measurement(sample, minute + 5 * turn, live_ms, counts))
            if is_shutter_open:
                usable.append((sample, live_ms, counts))

    save("monday.ore", records)
    return usable


def write_tuesday():
    rng = random.Random(1)
    records = [calibration("XRF1", 0, GAIN, RESOLUTION)]
    records.append(reference(STANDARD, 1440, 50_000, detect(rng, STANDARD, 50_000, 0.01, GAIN)))
    for turn, (sample, (background, lines)) in enumerate(TUESDAY.items(), 1):
        counts = detect(rng, lines, 50_000, 0.01, GAIN, background)
        records.append(measurement(sample, 1440 + 5 * turn, 50_000, counts))

    save("tuesday.ore", records)


if __name__ == "__main__":
    write_monday()
    write_tuesday()
