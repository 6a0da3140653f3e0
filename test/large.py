#!/usr/bin/env python3
"""Runs the built program on large numbers, with Python's arithmetic as the reference."""
import os
import random
import re
import subprocess
from pathlib import Path

MIB = 1 << 20
rng = random.Random(1)


def run(command, names):
    done = subprocess.run([os.environ["PROGRAM"], command, *names], capture_output=True, text=True)
    assert done.stderr == "", done.stderr
    return done.returncode, done.stdout


def encode(format, value):
    if format == "hex":
        return f"{value:#x}\r\n".encode()
    size = (value.bit_length() + 7) // 8
    if format == "gmp":
        return size.to_bytes(4, "big") + value.to_bytes(size, "big")
    return value.to_bytes(size, "little")


def write_files(formats, values):
    """Writes the numbers to files named a, b, c and so on, and returns those names."""
    names = "abcd"[: len(values)]
    for name, format, value in zip(names, formats, values):
        Path(name).write_bytes(encode(format, value))
    return names


def flip_bits(name, position, mask):
    """Changes a word of a file, and returns what it was."""
    with open(name, "r+b") as file:
        file.seek(8 * position)
        word = int.from_bytes(file.read(8), "little")
        file.seek(8 * position)
        file.write((word ^ mask).to_bytes(8, "little"))
    return word


def expect_pass(command, names):
    code, out = run(command, names)
    assert code == 0 and "probabilistic" in out, out


def expect_repair(command, names, name, position, mask):
    right = flip_bits(name, position, mask)
    code, out = run(command, names)
    assert code == 3, out
    assert f"file      {name}\n" in out and f"word      {position} (" in out, out
    assert f"proposed  0x{right:016x}" in out, out
    expect_save(command, names, out, Path(name).read_bytes())
    assert flip_bits(name, position, mask) == right ^ mask


def try_damage(command, values, results):
    names = write_files(["raw"] * len(values), values)
    expect_pass(command, names)

    for name in results:
        top = (os.path.getsize(name) - 1) // 8
        for position in [0, rng.randrange(top), top]:
            for mask in [1 << rng.randrange(64), rng.getrandbits(64)]:
                expect_repair(command, names, name, position, mask)

        flip_bits(name, 0, 1)
        flip_bits(name, top, 1)
        code, out = run(command, names)
        assert code == 1 and "no single word" in out, out
        flip_bits(name, 0, 1)
        flip_bits(name, top, 1)


def follow(report, data):
    """Makes a report's changes, going only by what it says."""
    data = bytearray(data)
    if step := re.search(r"first     insert (\d+) zero (byte|digit)s? at byte (\d+)", report):
        at = int(step[3])
        data[at:at] = (b"0" if step[2] == "digit" else b"\0") * int(step[1])
    if count := re.search(r"set the count to (\d+)\n", report):
        data[:4] = int(count[1]).to_bytes(4, "big")
    first, last = map(int, re.search(r"\(bytes (\d+) to (\d+)\)", report).groups())
    unit, word = re.search(r"as (bytes|digits) +(.*)", report).groups()
    data[first : last + 1] = word.encode() if unit == "digits" else bytes.fromhex(word)
    return data


def decode(format, data):
    if format == "hex":
        return int(data, 16)
    assert int.from_bytes(data[:4], "big") == len(data) - 4
    return int.from_bytes(data[4:], "big")


def expect_save(command, arguments, report, damaged):
    code, out = run(command, ["--save", "fixed", *arguments])
    saved = report.replace("\nThe repair", "\n  saved as  fixed\nThe repair")
    assert (code, out) == (3, saved.replace(" No file was changed.", "")), out
    assert Path("fixed").read_bytes() == follow(report, damaged), out


def try_formats(command, formats, values):
    """Damages the last number, which is in gmp or hex, and repairs it in its own terms."""
    names = write_files(formats, values)
    arguments = ["--format", ",".join(formats), *names]
    expect_pass(command, arguments)
    name, format, value = names[-1], formats[-1], values[-1]

    # The last change clears the top word, which shortens the file.
    top = (value.bit_length() - 1) // 64
    for mask in [1, rng.getrandbits(64) << 64 * rng.randrange(top), value >> 64 * top << 64 * top]:
        damaged = encode(format, value ^ mask)
        Path(name).write_bytes(damaged)
        code, out = run(command, arguments)
        assert code == 3 and f"file      {name}\n" in out, out
        assert decode(format, follow(out, damaged)) == value, out
        expect_save(command, arguments, out, damaged)


def try_stray_bytes(command, values):
    names = write_files(["hex"] * len(values), values)
    for name in names:
        sound = Path(name).read_bytes()
        for at in [2, rng.randrange(2, len(sound) - 2), len(sound) - 3]:
            Path(name).write_bytes(sound[:at] + b"g" + sound[at + 1 :])
            arguments = [os.environ["PROGRAM"], command, "--format", "hex", *names]
            done = subprocess.run(arguments, capture_output=True, text=True)
            error = f'limbcheck: "{name}": byte {at} isn\'t a hex digit\n'
            assert (done.returncode, done.stdout, done.stderr) == (2, "", error), done
        Path(name).write_bytes(sound)


def main():
    large, other = rng.getrandbits(8 * (9 * MIB + 3)), rng.getrandbits(8 * 5 * MIB)
    small = rng.getrandbits(8 * 301)
    ones = (1 << 8 * 9 * MIB) - 1
    try_damage("sum", [large, other, large + other], "c")
    try_damage("sum", [ones, ones, 2 * ones], "c")
    try_damage("product", [large, small, large * small], "c")
    try_damage("division", [large, small, *divmod(large, small)], "cd")

    # This remainder differs from its divisor only in the lowest words.
    try_damage("division", [small * large + large - 1, large, small, large - 1], "cd")

    division = [small * large + other, large, small, other]
    try_formats("sum", ["gmp", "raw", "hex"], [large, other, large + other])
    try_formats("product", ["hex", "hex", "gmp"], [large, small, large * small])
    try_formats("division", ["hex", "gmp", "raw", "hex"], division)
    try_stray_bytes("sum", [other, large, large + other])
    try_stray_bytes("division", division)


main()
