#!/usr/bin/env python3
"""Checks that the built program's memory doesn't grow with its files, in any format."""
import ctypes
import os
import subprocess

MIB = 1 << 20
PR_SET_CHILD_SUBREAPER = 36


def save(name, format, bytes_at):
    """Raw and gmp files are sparse, but hex has to have its zeros written out."""
    top = max(bytes_at)
    with open(name, "wb") as file:
        if format == "gmp":
            file.write((top + 1).to_bytes(4, "big"))
            file.truncate(4 + top + 1)
        if format == "hex":
            file.write(b"00" * (top + 1))
        for offset, byte in bytes_at.items():
            file.seek({"raw": offset, "gmp": 4 + top - offset, "hex": 2 * (top - offset)}[format])
            file.write(b"%02x" % byte if format == "hex" else bytes([byte]))


def peak_kib(command, format, options, numbers):
    names = "abcd"[: len(numbers)]
    for name, number in zip(names, numbers):
        save(name, format, number)

    # A child's peak starts at its parent's size, and Python is larger than the program. So a shell
    # starts the program and exits, which leaves it for this script to wait for.
    launch = 'exec 3<&0; { read go <&3; exec "$@" > /dev/null; } &'
    arguments = [os.environ["PROGRAM"], command, "--format", format, *options, *names]
    shell = subprocess.Popen(["sh", "-c", launch, "sh", *arguments], stdin=subprocess.PIPE)
    shell.wait()
    shell.stdin.close()
    _, status, usage = os.wait3(0)
    assert os.waitstatus_to_exitcode(status) == 3, f"the {command} got no repair"
    return usage.ru_maxrss


def peaks(format, high, options=()):
    """With x = 256^high, runs each command on a result whose top word is damaged."""
    a, b = {0: 3, high: 5}, {0: 7, high: 11}  # 5x + 3 and 11x + 7
    dividend = {0: 21, high: 69, 2 * high: 55}  # their product, and x more
    return {
        "sum": peak_kib("sum", format, options, [a, b, {0: 10, high: 17}]),
        "product": peak_kib("product", format, options, [a, b, {0: 21, high: 68, 2 * high: 54}]),
        "division": peak_kib("division", format, options, [dividend, b, {0: 3, high: 4}, {high: 1}]),
    }


def main():
    assert ctypes.CDLL(None).prctl(PR_SET_CHILD_SUBREAPER, 1, 0, 0, 0) == 0

    # Each core has its own buffers, so the smaller files have to be enough to keep them all busy.
    os.sched_setaffinity(0, sorted(os.sched_getaffinity(0))[:4])
    for format, low, high in ("raw", 128, 2048), ("gmp", 128, 512), ("hex", 16, 64):
        small, large = peaks(format, low * MIB), peaks(format, high * MIB)
        saving = peaks(format, 32 * MIB, ["--save", "fixed"])  # A saved file isn't sparse.
        print(format, "peak KiB:", small, large, saving)
        for command in small:
            assert large[command] <= small[command] + 2 * 1024, (format, command)
            assert large[command] <= 8 * 1024, (format, command)
            assert saving[command] <= 8 * 1024, (format, command)


main()
