#!/usr/bin/env python3
"""Simulates probes on a bad radio link, and checks every row that $PROGRAM prints.

The model never parses the capture or compares sequence numbers. It knows which packets it damaged,
and the order in which they were really sent. An argument sets how many packets are sent.
"""
import datetime
import decimal
import os
import random
import subprocess
import sys
import time

sys.dont_write_bytecode = True
sys.path.insert(0, os.path.join(os.path.dirname(os.path.abspath(__file__)), "..", "examples"))
from make_capture import packet

PACKETS = int(sys.argv[1]) if len(sys.argv) > 1 else 100_000
PROBES = range(50)
START = 1767225600  # 2026-01-01T00:00:00Z
DAY = 86400
rng = random.Random(1)
decimal.getcontext().prec = 100


def stamp(seconds):
    moment = datetime.datetime.fromtimestamp(seconds, datetime.timezone.utc)
    return moment.strftime("%Y-%m-%dT%H:%M:%SZ")


def write_table():
    """Writes the rows in no order. Some sensors have none, and others have none at first."""
    table = {
        (probe, channel): [
            (START + day * DAY, f"{rng.uniform(-5, 5):.3f}", f"{rng.uniform(0, 0.002):.14E}")
            for day in rng.sample(range(-10, 30), rng.randrange(6))
        ]
        for probe in PROBES
        for channel in range(8)
    }
    lines = [
        f"{probe},{channel},{stamp(effective)[:10]},{offset},{scale}\n"
        for (probe, channel), rows in table.items()
        for effective, offset, scale in rows
    ]
    rng.shuffle(lines)
    with open("table.csv", "w") as file:
        file.writelines(["probe,channel,effective,offset,scale\n"] + lines)
    return table


def arrivals():
    """Yields (order sent, packet fields), with repeats and stragglers among them."""
    boots = {probe: 0 for probe in PROBES}
    sequences = {probe: 2**32 - rng.randrange(1, 300) for probe in PROBES}
    sent = []
    for order in range(PACKETS):
        probe = rng.choice(PROBES)
        sequences[probe] = (sequences[probe] + 1) % 2**32
        if rng.random() < 0.001:
            boots[probe] += 1
            sequences[probe] = 0
        counts = {channel: rng.randrange(65536) for channel in range(8) if rng.random() < 0.5}
        seconds = START + order // 50 * 1200
        sent.append((order, (probe, boots[probe], sequences[probe], seconds, counts)))
        if rng.random() < 0.95:
            yield sent[-1]
        if rng.random() < 0.1:
            yield rng.choice(sent[-200:])


def damage(intact):
    at = rng.randrange(2, 37)
    inside = at + 1  # A start mark that's inserted at byte 2 would begin an undamaged packet.
    return rng.choice([
        intact[:at] + bytes([intact[at] ^ rng.randrange(1, 256)]) + intact[at + 1:],
        intact[:at] + intact[at + 1:],
        intact[:inside] + b"\xa5\x47" + intact[inside:],
        intact[:at],
        rng.randbytes(at),
    ])


def expected_rows(table, probe, boot, sequence, seconds, counts):
    for channel, count in counts.items():
        middle = f",uncalibrated,{count},"
        if in_effect := [row for row in table[probe, channel] if row[0] <= seconds]:
            effective, offset, scale = max(in_effect)
            value = (count * decimal.Decimal(scale) + decimal.Decimal(offset)).normalize()
            middle = f"{value:f},calibrated,{count},{stamp(effective)}"
        yield f"{stamp(seconds)},{probe},{channel},{middle},{boot},{sequence}"


def main():
    table = write_table()
    newest, rows, accepted, rejected, damaged_bytes = {}, [], 0, 0, 0
    with open("capture.bin", "wb") as capture:
        for order, fields in arrivals():
            if rng.random() < 0.05:
                damaged_bytes += capture.write(damage(packet(*fields)))
                continue
            capture.write(packet(*fields))
            if order > newest.get(fields[0], -1):
                newest[fields[0]] = order
                accepted += 1
                rows.extend(expected_rows(table, *fields))
            else:
                rejected += 1

    started = time.monotonic()
    command = [os.environ["PROGRAM"], "capture.bin", "-c", "table.csv"]
    result = subprocess.run(command, capture_output=True, text=True)
    summary = result.stderr.splitlines()[-1]
    print(f"{time.monotonic() - started:.1f} s: {summary}")

    for actual, expected in zip(result.stdout.splitlines()[1:], rows, strict=True):
        assert actual == expected, f"expected {expected}, but got {actual}"
    uncalibrated = sum(",uncalibrated," in row for row in rows)
    assert summary == (
        f"{accepted:,} packets accepted, {rejected:,} rejected, "
        f"{damaged_bytes:,} damaged bytes skipped; "
        f"{len(rows):,} readings, {uncalibrated:,} uncalibrated"
    )
    assert result.stderr.count(": rejected: ") == rejected
    assert result.returncode == 1


main()
