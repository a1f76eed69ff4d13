"""Writes the example captures, and shows how to make a packet.

python3 examples/make_capture.py > examples/capture.bin
python3 examples/make_capture.py next > examples/next_capture.bin
"""
import struct
import sys
import zlib


def packet(probe, boot, sequence, seconds, counts):
    """Returns one packet. `counts` maps each measured channel to its raw counts."""
    mask = sum(1 << channel for channel in counts)
    slots = [counts.get(channel, 0) for channel in range(8)]
    body = struct.pack(">2s4IB8H", b"\xa5\x47", probe, boot, sequence, seconds, mask, *slots)
    return body + struct.pack(">IB", zlib.crc32(body), 0x0A)


if __name__ == "__main__":
    midnight = 1772409600  # 2026-03-02T00:00:00Z
    before_rollover = packet(101, 4, 0xFFFFFFFF, midnight - 600, {0: 2750, 1: 1500})
    after_rollover = packet(101, 4, 0, midnight, {0: 2800, 1: 1525})
    cut_short = packet(101, 4, 1, midnight + 600, {0: 2810, 1: 1530})[:17]
    uncalibrated = packet(102, 1, 77, midnight + 630, {0: 310})
    restarted = packet(101, 5, 0, midnight + 1200, {0: 2900})
    after_gap = packet(101, 5, 3, midnight + 3000, {0: 2950})
    if sys.argv[1:] == ["next"]:
        sys.stdout.buffer.write(restarted + after_gap)
    else:
        sys.stdout.buffer.write(
            before_rollover + after_rollover + after_rollover + cut_short + uncalibrated
            + before_rollover + restarted
        )
