#!/usr/bin/env python3
"""Gives the built program a standard output that can't take its report."""
import os
import resource
import subprocess
from pathlib import Path


def run(arguments, stdout, prepare=None):
    done = subprocess.run(
        [os.environ["PROGRAM"], *arguments], stdout=stdout, stderr=subprocess.PIPE, preexec_fn=prepare
    )
    return done.returncode, done.stderr.decode()


def to_full_disk(arguments):
    with open("/dev/full", "wb") as full:
        return run(arguments, full)


def to_nothing(arguments):
    return run(arguments, None, lambda: os.close(1))


def to_file_with_room_for_a_part(arguments):
    with open("report", "wb") as file:
        outcome = run(arguments, file, lambda: resource.setrlimit(resource.RLIMIT_FSIZE, (20, 20)))
    assert os.path.getsize("report") == 20
    return outcome


def to_closed_pipe(arguments):
    reader, writer = os.pipe()
    os.close(reader)
    with open(writer, "wb") as pipe:
        return run(arguments, pipe)


def main():
    product = (200 * 100).to_bytes(8, "little")
    files = {"a": [200], "b": [100], "right": product, "repairable": [1], "wrong": [1] * 16}
    for name, contents in files.items():
        Path(name).write_bytes(bytes(contents))

    for result, verdict in ("repairable", 3), ("wrong", 1), ("right", 0):
        for options in [], ["--save", "fixed"]:
            arguments = ["product", *options, "a", "b", result]
            assert run(arguments, subprocess.DEVNULL) == (verdict, ""), arguments
            for lose in to_full_disk, to_nothing, to_file_with_room_for_a_part, to_closed_pipe:
                Path("fixed").write_bytes(b"older")
                code, err = lose(arguments)
                expected = (141, False) if lose is to_closed_pipe else (101, True)
                assert (code, "write" in err) == expected, (arguments, lose.__name__, code, err)
                is_saved = options and verdict == 3
                assert Path("fixed").read_bytes() == (product if is_saved else b"older"), arguments


main()
