#!/usr/bin/env python3
"""Tries the built program on each side of the limits on a file's size."""
import os
import re
import subprocess
import time

LIMIT = 1 << 48
COMMANDS = {"sum": 3, "product": 3, "division": 4}


def start(command, sizes, format="raw", head=b""):
    """Starts a command on sparse files. They're in memory, as ext4 can't hold one this large."""
    files = [os.memfd_create("number") for _ in sizes]
    for file, size in zip(files, sizes):
        os.write(file, head)
        os.ftruncate(file, size)
    names = [f"/dev/fd/{file}" for file in files]
    arguments = [os.environ["PROGRAM"], command, "--format", format, *names]
    pipe = subprocess.PIPE
    return subprocess.Popen(arguments, pass_fds=files, stdout=pipe, stderr=pipe, text=True), files


def expect_no_verdict(run, file, reason):
    try:
        out, err = run.communicate(timeout=30)
    finally:
        run.kill()
    expected = f'limbcheck: "/dev/fd/{file}": {reason}\n'
    assert (run.returncode, out, err) == (2, "", expected), (run.args, run.returncode, out, err)


def expect_refusal(command, sizes, place, format="raw"):
    run, files = start(command, sizes, format)
    expect_no_verdict(run, files[place], "it's too large")


def bytes_read(run):
    with open(f"/proc/{run.pid}/io") as counts:
        return int(counts.readline().removeprefix("rchar:"))


def expect_streaming(command, sizes):
    """Reading it all would take hours, so once that's under way, this cuts the first file short."""
    run, files = start(command, sizes)
    deadline = time.monotonic() + 30
    try:
        while bytes_read(run) < 1 << 26:
            assert run.poll() is None, (run.args, run.returncode, run.stderr.read())
            assert time.monotonic() < deadline, run.args
            time.sleep(0.01)
    finally:
        os.ftruncate(files[0], 0)
    expect_no_verdict(run, files[0], "it has changed since it was read")


def try_largest_gmp(command, count):
    """The files hold zero, so only the division is wrong."""
    largest = (1 << 31) - 1
    run, _ = start(command, [4 + largest] * count, "gmp", largest.to_bytes(4, "big"))
    out, err = run.communicate()
    assert ("the divisor is zero" if command == "division" else "PASSED") in out, (out, err)

    run, files = start(command, [4 + largest + 1] * count, "gmp", (largest + 1).to_bytes(4, "big"))
    expect_no_verdict(run, files[0], "it's negative")


def try_largest_hex(command, count):
    """A sparse file has no digits, so the run ends at the first chunk that it streams."""
    run, _ = start(command, [LIMIT] * count, "hex")
    out, err = run.communicate()
    stray = re.search(r": byte (\d+) isn't a hex digit\n", err)
    assert run.returncode == 2 and out == "" and stray and int(stray[1]) < LIMIT, (out, err)


def main():
    expect_refusal("sum", [1 << 55] * 3, 0)
    for command, count in COMMANDS.items():
        expect_streaming(command, [LIMIT] * count)

        # The other files are as large as they may be, so streaming any of them would time out.
        for place in range(count):
            for size in LIMIT + 1, 1 << 56, (1 << 63) - 1:
                expect_refusal(command, [size if i == place else LIMIT for i in range(count)], place)

        try_largest_gmp(command, count)
        try_largest_hex(command, count)
        for format in "gmp", "hex":
            expect_refusal(command, [LIMIT + 1] * count, 0, format)


main()
