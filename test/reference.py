#!/usr/bin/env python3
"""Checks the built program against Python's own floats, and runs it on large inputs."""
import bisect
import io
import math
import os
import random
import re
import resource
import struct
import subprocess
import zlib

rng = random.Random(1)
HALVES = sorted(x for x in struct.unpack("<65536e", struct.pack("<65536H", *range(65536))) if math.isfinite(x))


def run(*arguments):
    return subprocess.run([os.environ["PROGRAM"], *arguments], check=True, stdout=subprocess.PIPE, text=True).stdout


# A tree is a list of nodes in preorder. A node is (feature, number), and a leaf's feature is None.
def export(names, trees, rows, copies=1):
    with open("model", "w") as out:
        out.writelines(f"feature {name}\n" for name in names)
        for tree in trees:
            out.write("tree\n")
            for feature, number in tree:
                out.write(f"leaf {number}\n" if feature is None else f"split {names[feature]} <= {number}\n")
    with open("csv", "w") as out:
        out.write(",".join(names) + "\n")
        out.write("".join(",".join(map(str, row)) + "\n" for row in rows) * copies)
    return run("export", "model", "csv", "out")


# Follows the layout in README.md.
def read_back():
    data = open("out", "rb").read()
    assert data[:4] == b"HTR\x01" and data[-4:] == struct.pack("<I", zlib.crc32(data[:-4]))
    body = io.BytesIO(data[4:-4])

    def varint():
        byte = body.read(1)[0]
        return byte if byte < 128 else byte - 128 + 128 * varint()

    def number(form):
        return struct.unpack(form, body.read(struct.calcsize(form)))[0]

    def node():
        tag = varint()
        return (tag // 2 - 1 if tag >= 2 else None, number("<d" if tag % 2 else "<e"))

    assert number("<d") == 0
    names = [body.read(varint()).decode() for _ in range(varint())]
    trees = [[node() for _ in range(varint())] for _ in range(varint())]
    assert body.read() == b""
    return names, trees


def random_tree(depth, threshold_for, features):
    if depth == 0 or rng.random() < 0.03:
        return [(None, rng.gauss(0, 0.1))]
    feature = rng.randrange(features)
    left, right = (random_tree(depth - 1, threshold_for, features) for _ in range(2))
    return [(feature, threshold_for(feature))] + left + right


def check_against_plain_version():
    draws = [
        lambda: rng.gauss(0, 1),
        lambda: rng.randrange(5),
        lambda: rng.gauss(0, 1e-6),
        lambda: rng.gauss(0, 6e4),
        lambda: 1_700_000_000 + rng.randrange(99) / 2,
    ]
    names = [f"f{i}" for i in range(len(draws))]
    rows = [[draw() for draw in draws] for _ in range(10_000)]
    trees = [random_tree(7, lambda feature: draws[feature](), len(draws)) for _ in range(30)]
    report = export(names, trees, rows)
    saved_names, saved_trees = read_back()
    assert saved_names == names and list(map(len, saved_trees)) == list(map(len, trees))

    before, after, kept = [0.0] * len(rows), [0.0] * len(rows), []
    for index, (tree, saved) in enumerate(zip(trees, saved_trees)):
        waiting = [range(len(rows))]
        for at, ((feature, old), (saved_feature, new)) in enumerate(zip(tree, saved)):
            reaching = waiting.pop()
            assert saved_feature == feature
            if feature is None:
                assert new == struct.unpack("<e", struct.pack("<e", old))[0]
                for i in reaching:
                    before[i] += old
                    after[i] += new
                continue

            assert all((rows[i][feature] <= old) == (rows[i][feature] <= new) for i in reaching)
            left = [i for i in reaching if rows[i][feature] <= old]
            right = [i for i in reaching if rows[i][feature] > old]
            waiting += [right, left]
            low = max((rows[i][feature] for i in left), default=-math.inf)
            high = min((rows[i][feature] for i in right), default=math.inf)
            fitting = HALVES[bisect.bisect_left(HALVES, low) : bisect.bisect_left(HALVES, high)]
            if fitting:
                assert new in fitting and abs(new - old) == min(abs(x - old) for x in fitting)
            else:
                assert new == old
                kept.append((str(index + 1), str(at + 1)))

    assert kept and re.findall(r"^tree (\d+), node (\d+):", report, re.M) == kept
    changes = [abs(new - old) for old, new in zip(before, after)]
    largest, worst, mean = re.search(r"largest (\S+) \(sample (\d+)\), mean (\S+)", report).groups()
    assert float(largest) == max(changes) and int(worst) == changes.index(max(changes)) + 1

    # Newer versions of Python round a sum differently.
    assert math.isclose(float(mean), sum(changes) / len(changes), rel_tol=1e-11)


def check_many_samples():
    names = [f"f{i}" for i in range(20)]
    rows = [[round(rng.gauss(0, 1), 4) for _ in names] for _ in range(5000)]
    trees = [random_tree(6, lambda _: rng.gauss(0, 1), len(names)) for _ in range(100)]
    export(names, trees, rows)
    once = read_back()
    assert "samples: 1000000," in export(names, trees, rows, copies=200)
    assert read_back() == once


def check_deep_tree():
    depth = 200_000
    chain = [(0, 1000.0)] * depth + [(None, 0.5)] * (depth + 1)
    assert f"splits: {depth} half" in export(["a"], [chain], [[1], [2000]])
    assert read_back() == (["a"], [chain])
    assert run("show", "out").count("split a <= 1000 ") == depth


def check_many_features():
    names = [f"f{i}" for i in range(100_000)]
    export(names, [[(99_999, 2048.5), (None, 1), (None, 2)]], [[0] * 99_999 + [2048.25]], copies=20)
    assert read_back() == (names, [[(99_999, 2050), (None, 1), (None, 2)]])


# Exports 380 MB of one row. Returns the result and its processor time, which a busy machine changes little.
def export_repeated(row):
    with open("model", "w") as out:
        out.write("feature a\ntree\nsplit a <= 1\nleaf 1\nleaf 2\n")
    with open("csv", "w") as out:
        out.write("note,a\n")
        out.writelines(["x" * 1000 + row + "\n"] * 380_000)
    before = resource.getrusage(resource.RUSAGE_CHILDREN).ru_utime
    result = subprocess.run([os.environ["PROGRAM"], "export", "model", "csv", "out"], capture_output=True, text=True)
    return result, resource.getrusage(resource.RUSAGE_CHILDREN).ru_utime - before


def check_refusal_is_quick():
    exported, export_seconds = export_repeated(",1")
    assert exported.returncode == 0
    for row, message in [
        (",", "expected a finite number for 'a'"),
        (",1,2", "expected 2 cells, but found 3"),
        ('"",1', "an unquoted cell contains a quote"),
    ]:
        refused, seconds = export_repeated(row)
        assert (refused.returncode, refused.stderr) == (1, f"halftree: csv: line 2: {message}\n")
        assert seconds < 3 * export_seconds + 0.5, f"{message}: {seconds:.1f} s, against {export_seconds:.1f} s"


check_against_plain_version()
check_many_samples()
check_deep_tree()
check_many_features()
check_refusal_is_quick()
