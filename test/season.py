#!/usr/bin/env python3
"""Simulates probes on a bad radio link, and checks every line that $PROGRAM prints.

The model never parses the capture or the table. It knows which packets it damaged, and it counts
each probe's packets with a number that never rolls over. An argument sets how many are sent.
"""
import collections
import datetime
import decimal
import os
import random
import signal
import subprocess
import sys
import time

sys.dont_write_bytecode = True
sys.path.insert(0, os.path.join(os.path.dirname(os.path.abspath(__file__)), "..", "examples"))
from make_capture import packet

PACKETS = int(sys.argv[1]) if len(sys.argv) > 1 else 100_000
STEADY = range(50)
JUMPY = [2**16, 2**24 + 1, 2**31, 2**32 - 1]  # These skip about half the range now and then.
PROBES = [*STEADY, *JUMPY]
RANGE = 2**32
HALF = RANGE // 2
START = 1767225600  # 2026-01-01T00:00:00Z
DAY = 86400
INTERVAL = 1200
rng = random.Random(1)
decimal.getcontext().prec = 100
seen = collections.Counter()  # How often each kind of case came up.

Sent = collections.namedtuple("Sent", "order probe boot number seconds counts")
Cut = collections.namedtuple("Cut", "offset row_count last_accepted")


def stamp(seconds):
    moment = datetime.datetime.fromtimestamp(seconds, datetime.timezone.utc)
    return moment.strftime("%Y-%m-%dT%H:%M:%SZ")


def effective_time(day):
    """Returns midnight, or a time within a second of one at which the probes measure."""
    time_of_day = rng.randrange(INTERVAL, DAY, INTERVAL) + rng.choice([-1, 0, 1])
    return START + day * DAY + rng.choice([0, time_of_day])


def effective_cell(seconds):
    if seconds % DAY == 0 and rng.random() < 0.8:
        return stamp(seconds)[:10]
    if rng.random() < 0.2:
        return stamp(seconds)
    zone = datetime.timezone(datetime.timedelta(minutes=rng.choice([-720, -210, 0, 60, 345, 840])))
    return datetime.datetime.fromtimestamp(seconds, zone).isoformat()


def write_table():
    """Writes the rows in no order. Some sensors have none, and others have none at first."""
    table = {
        (probe, channel): [
            (effective_time(day), f"{rng.uniform(-5, 5):.3f}", f"{rng.uniform(0, 0.002):.14E}")
            for day in rng.sample(range(-10, 30), rng.randrange(6))
        ]
        for probe in PROBES
        for channel in range(8)
    }
    lines = [
        f"{probe},{channel},{effective_cell(effective)},{offset},{scale}\n"
        for (probe, channel), rows in table.items()
        for effective, offset, scale in rows
    ]
    rng.shuffle(lines)
    with open("table.csv", "w") as file:
        file.writelines(["probe,channel,effective,offset,scale\n"] + lines)
    return table


def arrivals():
    """Yields the packets that arrive, with repeats and stragglers among them."""
    boots = {probe: 0 for probe in PROBES}
    numbers = {probe: RANGE - rng.randrange(1, 300) for probe in PROBES}
    clock_lags = {probe: 0 for probe in PROBES}
    sent = []
    for order in range(PACKETS):
        probe = rng.choice(PROBES)
        is_jump = probe in JUMPY and rng.random() < 0.1
        numbers[probe] += HALF + rng.randrange(-3, 3) if is_jump else 1
        if rng.random() < 0.001:
            boots[probe] += 1
            numbers[probe] = 0
        if rng.random() < 0.01:
            clock_lags[probe] = rng.choice([0, 0, 0, 1, 3 * INTERVAL, 5 * DAY, START])
        counts = {channel: rng.randrange(65536) for channel in range(8) if rng.random() < 0.5}
        seconds = START + order // 50 * INTERVAL - clock_lags[probe]
        sent.append(Sent(order, probe, boots[probe], numbers[probe], seconds, counts))
        if rng.random() < 0.95:
            yield sent[-1]
        if rng.random() < 0.1:
            yield rng.choice(sent[-200:])


def damage(intact):
    at = rng.randrange(2, 37)
    inside = at + 1  # A start mark that's inserted at byte 2 would begin an undamaged packet.
    return rng.choice([
        intact[:at] + bytes([intact[at] ^ rng.randrange(1, 256)]) + intact[at + 1:],
        intact[:at] + intact[at + 1:],
        intact[:inside] + b"\xa5\x47" + intact[inside:],
        intact[:at],
        rng.randbytes(at),
    ])


def verdict(last, sent):
    """Returns the kind of verdict, and the words of its notice if it has one."""
    if last is None:
        return "first", None
    if sent.boot > last.boot:
        return "restart", "accepted: the probe has restarted"
    if sent.boot < last.boot:
        return "old boot", f"rejected: straggler from before the restart to boot {last.boot}"

    # The counter can't show whole turns, so the shorter way round is the one that counts.
    ahead, behind = (sent.number - last.number) % RANGE, (last.number - sent.number) % RANGE
    if abs(ahead - HALF) <= 1:
        seen[f"half the range {ahead - HALF:+}"] += 1
    if ahead == 0:
        return "repeat", "rejected: repeat of the last accepted sequence number"
    if ahead == 1:
        return "fresh", None
    sequence = last.number % RANGE
    if ahead < behind:
        packets = "1 packet" if ahead == 2 else f"{ahead - 1:,} packets"
        return "gap", f"accepted: {packets} missing after sequence {sequence}"
    if behind < ahead:
        return "straggler", f"rejected: straggler, behind sequence {sequence}"
    reason = f"ambiguous, exactly half the counter's range from sequence {sequence}"
    return "ambiguous", f"rejected: {reason}"


def expected_rows(table, sent):
    for channel, count in sent.counts.items():
        middle = f",uncalibrated,{count},"
        history = table[sent.probe, channel]
        seen["measured a second too early"] += any(row[0] == sent.seconds + 1 for row in history)
        if in_effect := [row for row in history if row[0] <= sent.seconds]:
            effective, offset, scale = max(in_effect)
            seen["measured at the very second"] += effective == sent.seconds
            value = (count * decimal.Decimal(scale) + decimal.Decimal(offset)).normalize()
            middle = f"{value:f},calibrated,{count},{stamp(effective)}"
        position = f"{sent.boot},{sent.number % RANGE}"
        yield f"{stamp(sent.seconds)},{sent.probe},{channel},{middle},{position}"


def damage_notices(start, end):
    if start < end:
        yield f"byte {start}: damaged: skipped {end - start:,} bytes with no intact packet"


def write_capture(capture, table):
    """Returns the lines that are expected on each stream, and some places to cut the capture."""
    last_accepted, rows, notices, cuts = {}, [], [], []
    accepted, rejected, damaged_bytes, last_packet_end = 0, 0, 0, 0
    for index, sent in enumerate(arrivals()):
        if index % (PACKETS // 5) in [0, 1, 40]:  # The short parts leave some probes silent.
            cuts.append(Cut(capture.tell(), len(rows), dict(last_accepted)))
        sequence = sent.number % RANGE
        intact = packet(sent.probe, sent.boot, sequence, sent.seconds, sent.counts)
        if rng.random() < 0.05:
            damaged_bytes += capture.write(damage(intact))
            continue
        offset = capture.tell()
        notices.extend(damage_notices(last_packet_end, offset))
        last_packet_end = offset + capture.write(intact)

        last = last_accepted.get(sent.probe)
        kind, words = verdict(last, sent)
        seen[kind] += 1
        if words:
            heading = f"byte {offset}: probe {sent.probe}, boot {sent.boot}, sequence {sequence}"
            notices.append(f"{heading}: {words}")

        # Without jumps, the verdict follows from the order in which packets were really sent.
        is_accepted = kind in ["first", "restart", "fresh", "gap"]
        assert sent.probe in JUMPY or is_accepted == (last is None or sent.order > last.order)
        if is_accepted:
            seen["clock set back"] += last is not None and sent.seconds < last.seconds
            seen["rollover"] += kind in ["fresh", "gap"] and sequence < last.number % RANGE
            last_accepted[sent.probe] = sent
            accepted += 1
            rows.extend(expected_rows(table, sent))
        else:
            rejected += 1

    notices.extend(damage_notices(last_packet_end, capture.tell()))
    uncalibrated = sum(",uncalibrated," in row for row in rows)
    summary = (
        f"{accepted:,} packets accepted, {rejected:,} rejected, "
        f"{damaged_bytes:,} damaged bytes skipped; "
        f"{len(rows):,} readings, {uncalibrated:,} uncalibrated"
    )
    header = "time,probe,channel,concentration,status,counts,calibration,boot,sequence"
    cuts.append(Cut(capture.tell(), len(rows), last_accepted))
    return [header] + rows, notices + [summary], cuts


def expect_lines(text, lines):
    for actual, expected in zip(text.splitlines(), lines, strict=True):
        assert actual == expected, f"expected {expected}, but got {actual}"


def command_with_state(capture):
    return [os.environ["PROGRAM"], capture, "-c", "table.csv", "--state", "state.csv"]


def expect_state(last_accepted):
    lines = [
        f"{probe},{last.boot},{last.number % RANGE},{stamp(last.seconds)}"
        for probe, last in sorted(last_accepted.items())
    ]
    with open("state.csv") as file:
        expect_lines(file.read(), ["probe,boot,sequence,time"] + lines)


def check_stopped_runs():
    """The readings don't fit in a pipe, so each run is stopped while it's still writing."""
    command = command_with_state("capture.bin")
    for stop, cause in [
        (lambda run: run.stdout.close(), signal.SIGPIPE),
        (lambda run: run.kill(), signal.SIGKILL),
    ]:
        with subprocess.Popen(command, stdout=subprocess.PIPE, stderr=subprocess.DEVNULL) as run:
            run.stdout.read(10_000)
            stop(run)
            assert run.wait() == -cause, run.returncode
        assert not os.path.exists("state.csv")


def check_parts(rows, cuts):
    header, *readings = rows
    with open("capture.bin", "rb") as capture:
        for start, end in zip(cuts, cuts[1:]):
            part = capture.read(end.offset - start.offset)
            result = subprocess.run(command_with_state("-"), input=part, capture_output=True)
            expect_lines(result.stdout.decode(), [header] + readings[start.row_count:end.row_count])
            expect_state(end.last_accepted)

            silent = [
                f"probe {probe}: silent: nothing accepted since {stamp(last.seconds)}"
                for probe, last in sorted(start.last_accepted.items())
                if end.last_accepted[probe] is last
            ]
            notices = result.stderr.decode().splitlines()
            assert [line for line in notices if "silent" in line] == silent
            seen["silent"] += len(silent)

    assert seen["silent"] >= 10


def check_one_probe_at_a_time(rows, notices):
    """Each run takes one probe's readings, and leaves them all for the daily run."""
    header, *readings = rows
    for probe in [STEADY[1], JUMPY[-1]]:
        own = [row for row in readings if row.split(",")[1] == str(probe)]
        command = command_with_state("capture.bin") + ["--probe", str(probe)]
        result = subprocess.run(command, capture_output=True, text=True)
        expect_lines(result.stdout, [header] + own)
        assert own and result.returncode == 1

        packets = notices[-1].split("; ")[0]
        uncalibrated = sum(",uncalibrated," in row for row in own)
        summary = f"{packets}; {len(own):,} readings, {uncalibrated:,} uncalibrated"
        expect_lines(result.stderr, ["no state file yet", *notices[:-1], summary])
        assert not os.path.exists("state.csv")


def main():
    table = write_table()
    with open("capture.bin", "wb") as capture:
        rows, notices, cuts = write_capture(capture, table)

    # A change to the simulation mustn't quietly lose a kind of case.
    for case in [
        "first", "fresh", "restart", "old boot", "repeat", "straggler", "ambiguous", "rollover",
        "half the range -1", "half the range +0", "half the range +1", "clock set back",
        "measured at the very second", "measured a second too early", "gap",
    ]:
        assert seen[case] >= 10, f"the season has only {seen[case]} of: {case}"

    started = time.monotonic()
    command = [os.environ["PROGRAM"], "capture.bin", "-c", "table.csv"]
    result = subprocess.run(command, capture_output=True, text=True)
    print(f"{time.monotonic() - started:.1f} s: {result.stderr.splitlines()[-1]}")

    expect_lines(result.stdout, rows)
    expect_lines(result.stderr, notices)
    assert result.returncode == 1

    check_stopped_runs()
    check_parts(rows, cuts)

    os.remove("state.csv")
    check_one_probe_at_a_time(rows, notices)
    result = subprocess.run(command_with_state("capture.bin"), capture_output=True, text=True)
    expect_lines(result.stdout, rows)
    expect_lines(result.stderr, ["starting a new state file"] + notices)
    expect_state(cuts[-1].last_accepted)


main()
