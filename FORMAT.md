# The .ore file format

Numbers are little-endian, with no padding between them.

| Part | Bytes |
|-|-|
| signature | `ORES` |
| version | u16, which is 1 |
| records | any number of those below, each of which begins with a letter |
| checksum | u32, the CRC-32 (as in gzip) of all the bytes before it |

## Values
- An **energy** is an i64 in micro-electronvolts, so 1 keV is 1,000,000,000. It's at most 1,000 keV.
- A **name** is a u8 size and then that many bytes of UTF-8. It can't be empty, begin or end with a
  space, or hold a control character, a line or paragraph separator, or a mark that changes the
  direction of text.
- A **run** is one period of counting, with these fields:

  | Field | Bytes |
  |-|-|
  | start | i64, milliseconds since 1970 began in UTC, up to the end of the year 9999 |
  | real time | u32, milliseconds by the clock |
  | live time | u32, milliseconds in which the detector was able to count |
  | channels | u32, from 1 to 65,536 |
  | counts | a u32 for each channel |

## Records
**`C`, a calibration,** applies to the runs after it, until the next `C`. One has to come before a
file's first run. Channel n, counted from 0, covers the energies from offset + n × gain up to
offset + (n + 1) × gain.

| Field | Value |
|-|-|
| detector | a name |
| offset | an energy, the only one that may be negative (down to -1,000 keV) |
| gain | an energy above 0, the width of a channel |
| resolution | an energy above 0, the full width of a peak at half its height |

**`R`, a reference,** is a u8 number of known lines, the true energy of each, and then a run.

**`M`, a measurement,** is the sample's name, and then a run.
