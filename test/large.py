#!/usr/bin/env python3
"""Runs each command on a large log, whose file has only a bottom chain to begin with.

The file is written here in the first format, from its description, and recovery converts it.
An argument sets the number of treatments."""
import datetime
import os
import random
import struct
import sys

from turf import expect

COUNT = int(sys.argv[1]) if len(sys.argv) > 1 else 100_000
PLOTS = 100


def crc_table_entry(value):
    for _ in range(8):
        value = (value >> 1) ^ (0x82F63B78 if value & 1 else 0)
    return value


CRC_TABLE = [crc_table_entry(byte) for byte in range(256)]


def crc32c(crc, data):
    crc ^= 0xFFFFFFFF
    for byte in data:
        crc = CRC_TABLE[(crc ^ byte) & 0xFF] ^ (crc >> 8)
    return crc ^ 0xFFFFFFFF


def word(number):
    return struct.pack("<QQ", number, ~(number ^ number << 21 ^ number << 42) % 2**64)


def add_node(file, key, value, height, is_last):
    covered = struct.pack("<BII", height, len(key), len(value)) + key + value
    rest = struct.pack("<I", crc32c(len(file), covered)) + covered + b"\xee" * 8 * height
    file += 2 * word(0 if is_last else len(file) + 32 + len(rest)) + rest


def expect_salvaged(damaged, kept):
    with open("log/records.skip", "wb") as out:
        out.write(damaged)
    errors = "turf: the log is damaged, so treatments may be missing\n"
    expect(["salvage"], lines_of(kept), 3, errors)


def lines_of(rows):
    return "".join("\t".join(row) + "\n" for row in rows)


days = [str(datetime.date(2000, 1, 1) + datetime.timedelta(day)) for day in range(COUNT // PLOTS)]
rows = [(f"plot-{plot:03}", day, "spray", "iron, 2 kg") for plot in range(PLOTS) for day in days]

file = bytearray(b"turf skiplist 1\n" + bytes(16))
add_node(file, b"", b"", 15, False)
for row in rows:
    add_node(file, "\t".join(row[:3]).encode(), row[3].encode(), 0, row is rows[-1])
os.mkdir("log")

last = list(rows[-1][:3])
expect_salvaged(bytes(100) + file[100:-1], rows[:-1])
with open("log/records.skip", "wb") as out:
    out.write(file)
expect(["find", *last], lines_of(rows[-1:]))
expect(["recover"], f"recovered {len(rows):,} treatments\n")
expect(["find", *last], lines_of(rows[-1:]))
expect(["remove", *last], "removed\n")
expect(["add", *rows[-1]], "added\n")
expect(["scan"], lines_of(rows))
expect(["scan", "--from", days[-1]], lines_of(row for row in rows if row[1] == days[-1]))
expect(
    ["scan", "plot-050", "--from", days[100], "--to", days[464]],
    lines_of(row for row in rows if row[0] == "plot-050" and days[100] <= row[1] <= days[464]),
)
expect(["salvage"], lines_of(rows))

with open("log/records.skip", "rb") as saved:
    file = saved.read()
expect_salvaged(bytes(100) + file[100:], rows)
expect_salvaged(file.replace(b"spray", b"sprat"), [])

# Each of these covers the first half of the plots. The last two state a large node at many offsets.
half = file.index(b"plot-050") - 45
for pattern in [b"\0", random.Random(1).randbytes(half), b"\1", b"\0\0\0\x20\0\0\0\0\0"]:
    damage = (pattern * (half // len(pattern) + 1))[:half]
    expect_salvaged(damage + file[half:], rows[len(rows) // 2 :])
