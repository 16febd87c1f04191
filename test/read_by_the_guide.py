#!/usr/bin/env python3
"""Reads the sample tape as a stranger would, by FORMAT.txt alone, to show that the guide is enough.

tests/archive.tests expects the package to find the same files on it.
"""
import io
import struct
import zlib


def number(stream):
    return struct.unpack("<q", stream.read(8))[0]


def sized(stream):
    return stream.read(number(stream))


def load(path):
    with open(path, "rb") as image:
        assert image.read(8) == b"SIMTAPE1"
        block_size, _, _, _ = number(image), number(image), number(image), sized(image)
        return block_size, *([sized(image) for _ in range(number(image))] for _ in range(2))


def record(partition, start, kind):
    """Returns the complete record of that kind which starts at a block, or None."""
    found, expected = b"", None
    for at, block in enumerate(partition[start:], start):
        if len(block) < 13:
            return None
        crc, letter, more, size = struct.unpack("<IcII", block[:13])
        if (crc, letter, size) != (zlib.crc32(block[4:], at), kind, len(block) - 13):
            return None
        if expected not in (None, more):
            return None
        found += block[13:]
        if more == 0:
            return found
        kind, expected = b"+", more - 1


block_size, front, data = load("tests/version1.tape")


def fetch(address, size):
    places = (divmod(at, block_size - 13) for at in range(address, address + size))
    return bytes(record(data, block, b"D")[n] for block, n in places)


def read_index(start):
    """Returns an index's generation, its link, and each path's contents, or None for a folder."""
    index = io.BytesIO(record(data, start, b"I"))
    version, generation, time, previous = (number(index) for _ in range(4))
    assert (version, time) == (1, generation * 86_400_000_000)
    files, folders = {}, [""]
    for folder in folders:
        for _ in range(number(index)):
            path = f"{folder}/{sized(index).decode()}"
            if index.read(1) == b"d":
                folders.append(path)
                files[path] = None
            else:
                extents = [(number(index), number(index)) for _ in range(number(index))]
                files[path] = b"".join(fetch(*extent) for extent in extents)
    assert index.read() == b""
    return generation, previous, files


assert record(data, 0, b"G").startswith(b"TAPEFS, VERSION 1")
newest = max(at for at in range(len(data)) if record(data, at, b"I"))
history, start = {}, newest
while start != -1:
    generation, start, history[generation] = read_index(start)

line = b"41.5 " * 60
second = {"/lines": None, "/lines/øst": None, "/lines/øst/1": line, "/about": b"North Sound"}
third = {**second, "/lines/øst/1": b"41.5 39.0" + line[9:], "/about": b"North Sound, revised"}
assert history == {1: {}, 2: second, 3: third}

rest = io.BytesIO(record(front, 0, b"F"))
assert (number(rest), number(rest), sized(rest)) == (len(data), newest, record(data, newest, b"I"))
for expected in (b"North Sound", b", revised"):
    assert fetch(number(rest), len(expected)) == sized(rest) == expected
assert rest.read() == b""
