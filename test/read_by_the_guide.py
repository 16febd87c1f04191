#!/usr/bin/env python3
"""Reads tapes as a stranger would, each by its own guide alone, to show that the guide is enough.

tests/archive.tests expects the package to find the same files on the sample.
"""
import io
import struct
import subprocess
import zlib


def number(stream):
    return struct.unpack("<q", stream.read(8))[0]


def sized(stream):
    return stream.read(number(stream))


def load(saved):
    """Returns the blocks of an image's two partitions, and nothing else about its cartridge."""
    image = io.BytesIO(saved[32:])
    sized(image)
    if saved.startswith(b"SIMTAPE2"):
        number(image)
    return [[sized(image) for _ in range(number(image))] for _ in range(2)]


def record(partition, start, kind):
    """Returns the complete record of that kind which starts at a block, or None."""
    found, expected = b"", None
    for at, block in enumerate(partition[start:], start):
        if len(block) < 13:
            return None
        crc, letter, more, size = struct.unpack("<IcII", block[:13])
        if (crc, letter, size) != (zlib.crc32(block[4:], at), kind, len(block) - 13):
            return None
        if expected not in (None, more):
            return None
        found += block[13:]
        if more == 0:
            return found
        kind, expected = b"+", more - 1


def last_start(partition, kind):
    return max(at for at in range(len(partition)) if record(partition, at, kind))


def fetch(data, block_size, address, size):
    """Gives a ? for each lost byte. No file on these tapes has one of its own."""
    places = (divmod(at, block_size - 13) for at in range(address, address + size))
    return b"".join((record(data, block, b"D") or b"")[n : n + 1] or b"?" for block, n in places)


def read_index(data, start, block_size):
    """Returns an index's generation, its link, and each path's contents, or None for a folder."""
    index = io.BytesIO(record(data, start, b"I"))
    if block_size is None:
        version, block_size = struct.unpack("<ii", index.read(8))
        assert version == 2
    else:
        assert number(index) == 1
    generation, time, previous = (number(index) for _ in range(3))
    assert time == generation * 86_400_000_000
    files, folders = {}, [""]
    for folder in folders:
        for _ in range(number(index)):
            path = f"{folder}/{sized(index).decode()}"
            if index.read(1) == b"d":
                folders.append(path)
                files[path] = None
            else:
                extents = [(number(index), number(index)) for _ in range(number(index))]
                files[path] = b"".join(fetch(data, block_size, *extent) for extent in extents)
    assert index.read() == b""
    return generation, previous, files


def read_tape(saved, block_size=None):
    """Returns each index's files, and the front's copies. Only version 1 is given a block size."""
    front, data = load(saved)
    guide = record(data, last_start(data, b"G"), b"G")
    assert guide.startswith(b"TAPEFS, VERSION 1" if block_size else b"TAPEFS, VERSION 2")
    newest = last_start(data, b"I")
    history, start = {}, newest
    while start != -1:
        generation, start, history[generation] = read_index(data, start, block_size)

    whole = record(front, 0, b"F")
    rest, copies = io.BytesIO(whole), []
    assert (number(rest), number(rest)) == (len(data), newest)
    assert sized(rest) == record(data, newest, b"I")
    block_size = block_size or struct.unpack("<ii", record(data, newest, b"I")[:8])[1]
    while rest.tell() < len(whole):
        address, copy = number(rest), sized(rest)
        assert fetch(data, block_size, address, len(copy)) == copy
        copies.append(copy)
    return history, copies


line = b"41.5 " * 60
second = {"/lines": None, "/lines/øst": None, "/lines/øst/1": line, "/about": b"North Sound"}
third = {**second, "/lines/øst/1": b"41.5 39.0" + line[9:], "/about": b"North Sound, revised"}
history, copies = {1: {}, 2: second, 3: third}, [b"North Sound", b", revised"]
with open("tests/version1.tape", "rb") as sample:
    assert read_tape(sample.read(), 128) == (history, copies)

printed = subprocess.check_output(["stet", "run", "tests/print_tapes.stet"], text=True)
changed, new, cut_off, copied, damaged = map(bytes.fromhex, printed.split())
assert read_tape(changed, 128) == ({**history, 4: {**third, "/new": b"hello"}}, copies)
assert read_tape(new) == read_tape(cut_off) == ({1: {}, 2: {"/big": b"B" * 4860, "/a": b"hello"}}, [])

a, b, lost = b"A" * 243, b"B" * 243, b"?" * 243
second = {"/lines": None, "/lines/a": a * 3, "/about": b"North Sound"}
fourth = {**second, "/lines/a": a + b + a}
history = {1: {}, 2: second, 3: {**fourth, "/b": b"hello"}, 4: fourth}
assert read_tape(copied) == (history, [b"North Sound"])
history = {1: {}, 2: {**second, "/lines/a": a + lost * 2}, 4: {**fourth, "/lines/a": a + b + lost}}
assert read_tape(damaged) == (history, [b"North Sound"])
