#!/usr/bin/env python3
"""Checks the built program against Python's own floats, and runs it on large inputs."""
import bisect
import functools
import io
import math
import operator
import os
import random
import re
import resource
import struct
import subprocess
import sys
import zlib
from collections import namedtuple

rng = random.Random(1)
HALVES = sorted(x for x in struct.unpack("<65536e", struct.pack("<65536H", *range(65536))) if math.isfinite(x))


def run(*arguments):
    return subprocess.run([os.environ["PROGRAM"], *arguments], check=True, stdout=subprocess.PIPE, text=True).stdout


# A tree is a list of nodes in preorder. A leaf's feature is None, and a row's missing value is a NaN.
Node = namedtuple("Node", "feature number side", defaults=[None])


def goes_left(split, row):
    value = row[split.feature]
    return split.side == "left" if math.isnan(value) else value <= split.number


def write_csv(path, names, rows, copies=1):
    with open(path, "w") as out:
        out.write(",".join(names) + "\n")
        out.write("".join(",".join(map(str, row)) + "\n" for row in rows) * copies)


def export(names, trees, rows, copies=1):
    with open("model", "w") as out:
        out.writelines(f"feature {name}\n" for name in names)
        for tree in trees:
            out.write("tree\n")
            for feature, number, side in tree:
                ending = f" missing {side}" if side else ""
                out.write(f"leaf {number}\n" if feature is None else f"split {names[feature]} <= {number}{ending}\n")
    write_csv("csv", names, rows, copies)
    return run("export", "model", "csv", "out")


# Follows the layout in README.md.
def read_back():
    data = open("out", "rb").read()
    assert data[:3] == b"HTR" and data[-4:] == struct.pack("<I", zlib.crc32(data[:-4]))
    body = io.BytesIO(data[4:-4])

    def varint():
        byte = body.read(1)[0]
        return byte if byte < 128 else byte - 128 + 128 * varint()

    def number(form):
        return struct.unpack(form, body.read(struct.calcsize(form)))[0]

    def node():
        tag = varint()
        return Node(tag // 2 - 1 if tag >= 2 else None, number("<d" if tag % 2 else "<e"))

    assert number("<d") == 0
    names = [body.read(varint()).decode() for _ in range(varint())]
    trees = [[node() for _ in range(varint())] for _ in range(varint())]
    splits = [(tree, at) for tree in trees for at, node in enumerate(tree) if node.feature is not None]
    rest = body.read()
    assert (data[3], len(rest)) == ((2, (len(splits) + 3) // 4) if any(rest) else (1, 0))
    codes = [byte >> shift & 3 for byte in rest for shift in (0, 2, 4, 6)]
    assert not any(codes[len(splits) :])
    for (tree, at), code in zip(splits, codes):
        tree[at] = tree[at]._replace(side=[None, "left", "right"][code])
    return names, trees


def random_tree(depth, threshold_for, features):
    if depth == 0 or rng.random() < 0.03:
        return [Node(None, rng.gauss(0, 0.1))]
    feature = rng.randrange(features)
    left, right = (random_tree(depth - 1, threshold_for, features) for _ in range(2))
    return [Node(feature, threshold_for(feature))] + left + right


# Every split on the first three features names a side, and only some of the others do.
def with_side(node):
    if node.feature is None:
        return node
    return node._replace(side=rng.choice(["left", "right"] + [None] * (node.feature >= 3)))


# For each row, the leaf that it reaches in each tree.
def leaves_reached(trees, rows):
    leaves = [[] for _ in rows]
    for tree in trees:
        waiting = [range(len(rows))]
        for at, node in enumerate(tree):
            reaching = waiting.pop()
            if node.feature is None:
                for i in reaching:
                    leaves[i].append(at)
            else:
                waiting.append([i for i in reaching if not goes_left(node, rows[i])])
                waiting.append([i for i in reaching if goes_left(node, rows[i])])
    return leaves


# Newer versions of Python round `sum` differently.
def added_up(numbers):
    return functools.reduce(operator.add, numbers, 0.0)


# Checks a report's two lines on some rows, which were written `copies` times. Returns how many changed sides.
def check_figures(lines, prefix, trees, compact_trees, rows, copies=1):
    def predict(model, leaves):
        return added_up(tree[at].number for tree, at in zip(model, leaves))

    pairs = list(zip(leaves_reached(trees, rows), leaves_reached(compact_trees, rows)))
    changed = sum(old != new for old, new in pairs) * copies
    changes = [abs(predict(compact_trees, new) - predict(trees, old)) for old, new in pairs] * copies
    counts, drift = lines
    assert counts == f"{prefix}samples: {len(changes)}, {changed or 'none'} changed sides"
    if any(changes):
        figures = re.fullmatch(rf"{prefix}prediction change: largest (\S+) \(sample (\d+)\), mean (\S+)", drift)
        mean = min(added_up(changes) / len(changes), max(changes))
        expected = [max(changes), changes.index(max(changes)) + 1, mean]
        assert list(map(float, figures.groups())) == expected
    else:
        assert drift == f"{prefix}prediction change: none"
    return changed


# Repeats the last export, whose report is given, with held-out rows whose columns are reversed. Returns how
# many changed sides.
def check_held_out(names, trees, report, rows, copies=1):
    write_csv("held", names[::-1], [row[::-1] for row in rows], copies)
    longer = run("export", "model", "csv", "measured", "--holdout", "held")
    assert longer.startswith(report) and open("measured", "rb").read() == open("out", "rb").read()
    return check_figures(longer[len(report) :].splitlines(), "held-out ", trees, read_back()[1], rows, copies)


# Checks a threshold against the values that reach its split. Returns whether any half float fits.
def check_threshold(old, new, values):
    low = max((value for value in values if value <= old), default=-math.inf)
    high = min((value for value in values if value > old), default=math.inf)
    fitting = HALVES[bisect.bisect_left(HALVES, low) : bisect.bisect_left(HALVES, high)]
    if not fitting:
        assert new == old
        return False

    above = bisect.bisect(fitting, old)
    neighbors = fitting[max(above - 1, 0) : above + 1]
    assert new in neighbors and abs(new - old) == min(abs(x - old) for x in neighbors)
    return True


# Checks how each of a tree's nodes was rounded. Returns the indexes of those that keep full precision.
def check_nodes(tree, compact_tree, rows):
    assert len(compact_tree) == len(tree)
    waiting, kept = [rows], []
    for at, (node, compact) in enumerate(zip(tree, compact_tree)):
        reaching = waiting.pop()
        assert (compact.feature, compact.side) == (node.feature, node.side)
        if node.feature is None:
            assert compact.number == struct.unpack("<e", struct.pack("<e", node.number))[0]
            continue

        assert all(goes_left(node, row) == goes_left(compact, row) for row in reaching)
        waiting.append([row for row in reaching if not goes_left(node, row)])
        waiting.append([row for row in reaching if goes_left(node, row)])
        values = [row[node.feature] for row in reaching if not math.isnan(row[node.feature])]
        if not check_threshold(node.number, compact.number, values):
            kept.append(at)
    return kept


# Checks the last export's file and its report.
def check_export(names, trees, report, rows):
    compact_names, compact_trees = read_back()
    assert compact_names == names and len(compact_trees) == len(trees)
    kept = [
        (str(index + 1), str(at + 1))
        for index, tree in enumerate(trees)
        for at in check_nodes(tree, compact_trees[index], rows)
    ]
    assert kept and re.findall(r"^tree (\d+), node (\d+):", report, re.M) == kept
    assert check_figures(report.splitlines()[-3:-1], "", trees, compact_trees, rows) == 0


# How each feature's values and thresholds are drawn.
DRAWS = [
    lambda: rng.gauss(0, 1),
    lambda: rng.randrange(5),
    lambda: rng.gauss(0, 1e-6),
    lambda: rng.gauss(0, 6e4),
    lambda: 1_700_000_000 + rng.randrange(99) / 2,
]


def random_rows(count):
    return [[draw() for draw in DRAWS] for _ in range(count)]


# Only the first three features may be missing, as `with_side` allows.
def with_missing_values(row):
    return [math.nan if rng.random() < 0.3 else value for value in row[:3]] + row[3:]


# Returns trees, training samples and held-out rows.
def random_case(has_missing):
    rows = random_rows(10_000)
    trees = [random_tree(7, lambda feature: DRAWS[feature](), len(DRAWS)) for _ in range(30)]
    if not has_missing:
        return trees, rows, random_rows(4000)

    trees = [list(map(with_side, tree)) for tree in trees]

    # The first blocks of rows have no missing value, and so take the walk's other branch.
    rows[6000:] = map(with_missing_values, rows[6000:])
    return trees, rows, list(map(with_missing_values, random_rows(4000)))


def check_against_plain_version(has_missing):
    names = [f"f{i}" for i in range(len(DRAWS))]
    trees, rows, held = random_case(has_missing)
    report = export(names, trees, rows)
    check_export(names, trees, report, rows)
    assert check_held_out(names, trees, report, held) > 0
    assert check_held_out(names, trees, report, rows[-1000:]) == 0


def check_many_samples():
    names = [f"f{i}" for i in range(20)]
    rows = [[round(rng.gauss(0, 1), 4) for _ in names] for _ in range(5000)]
    trees = [random_tree(6, lambda _: rng.gauss(0, 1), len(names)) for _ in range(100)]
    report = export(names, trees, rows)
    once = read_back()
    held = [[round(rng.gauss(0, 1), 4) for _ in names] for _ in range(500)]
    assert check_held_out(names, trees, report, held, copies=2000) > 0
    assert "samples: 1000000," in export(names, trees, rows, copies=200)
    assert read_back() == once


def check_many_equal_changes():
    report = export(["a"], [[Node(None, 0.1)]], [[0]], copies=1_000_000)
    assert "largest 0.00002441406250000555 (sample 1), mean 0.00002441406250000555\n" in report


def check_deep_tree():
    depth = 200_000
    chain = [Node(0, 1000.0)] * depth + [Node(None, 0.5)] * (depth + 1)
    report = export(["a"], [chain], [[1], [2000]])
    assert f"splits: {depth} half" in report
    assert check_held_out(["a"], [chain], report, [[1000], [1001]]) == 0
    assert read_back() == (["a"], [chain])
    assert run("show", "out").count("split a <= 1000 ") == depth


def check_many_features():
    names = [f"f{i}" for i in range(100_000)]
    trees = [[Node(99_999, 2048.5), Node(None, 1), Node(None, 2)]]
    report = export(names, trees, [[0] * 99_999 + [2048.25]], copies=20)
    assert check_held_out(names, trees, report, [[0] * 99_999 + [2049]]) == 1
    assert read_back() == (names, [[Node(99_999, 2050), Node(None, 1), Node(None, 2)]])


# Grows a tree as a trainer does, by splitting one leaf at a time. Returns the lists that it would save.
def grown_tree(leaf_count, features, choose_leaf):
    def any_float():
        number = struct.unpack("<d", rng.randbytes(8))[0]
        return rng.choice([number if math.isfinite(number) else 0.0, -0.0, rng.gauss(0, 1)])

    left, right, parents = [], [], {}
    for split in range(leaf_count - 1):
        leaf = ~choose_leaf(split + 1)
        if leaf in parents:
            children, parent = parents[leaf]
            children[parent] = split
        left.append(leaf)
        right.append(~(split + 1))
        parents[leaf], parents[right[-1]] = (left, split), (right, split)

    return {
        "num_leaves": [leaf_count],
        "split_feature": [rng.randrange(features) for _ in left],
        "threshold": [math.inf if rng.random() < 0.1 else any_float() for _ in left],
        "decision_type": [rng.choice([0, 2, 8, 10]) for _ in left],
        "left_child": left,
        "right_child": right,
        "leaf_value": [any_float() for _ in range(leaf_count)],
    }


# Compares each number that's printed, by its bits, with the one that was saved.
def check_import(names, trees):
    with open("saved", "w") as out:
        out.write(f"feature_names={' '.join(names)}\n")
        for index, tree in enumerate(trees):
            out.write(f"Tree={index}\n")
            out.writelines(f"{key}={' '.join(format(x, '.17g') for x in entries)}\n" for key, entries in tree.items())
        out.write("end of trees\n")

    start, *printed_trees = re.split(r"\ntree  # \d+\n", run("import", "saved"))
    assert start.splitlines() == [f"feature {name}" for name in names] + ["base 0"]
    assert len(printed_trees) == len(trees)
    for tree, printed in zip(trees, printed_trees):
        waiting = [0 if tree["threshold"] else -1]
        for line in printed.splitlines():
            words, place = line.partition("#")[0].split(), waiting.pop()
            if place < 0:
                assert float(words.pop(1)).hex() == tree["leaf_value"][~place].hex() and words == ["leaf"]
                continue

            threshold = tree["threshold"][place]
            side = {8: "right", 10: "left"}.get(tree["decision_type"][place], "left" if 0 <= threshold else "right")
            assert float(words.pop(3)).hex() == min(threshold, sys.float_info.max).hex()
            assert words == ["split", names[tree["split_feature"][place]], "<=", "missing", side]
            waiting += [tree["right_child"][place], tree["left_child"][place]]

        assert not waiting


def check_imports():
    names = [f"f{i}" for i in range(100_000)]
    check_import(names, [grown_tree(rng.randrange(1, 64), len(names), rng.randrange) for _ in range(2000)])
    check_import(["a"], [grown_tree(200_000, 1, lambda count: count - 1)])


# Exports 380 MB of one row. Returns the result and its processor time, which a busy machine changes little.
def export_repeated(row):
    with open("model", "w") as out:
        out.write("feature a\ntree\nsplit a <= 1\nleaf 1\nleaf 2\n")
    with open("csv", "w") as out:
        out.write("note,a\n")
        out.writelines(["x" * 1000 + row + "\n"] * 380_000)
    before = resource.getrusage(resource.RUSAGE_CHILDREN).ru_utime
    result = subprocess.run([os.environ["PROGRAM"], "export", "model", "csv", "out"], capture_output=True, text=True)
    return result, resource.getrusage(resource.RUSAGE_CHILDREN).ru_utime - before


def check_refusal_is_quick():
    exported, export_seconds = export_repeated(",1")
    assert exported.returncode == 0
    for row, message in [
        (",", "expected a finite number for 'a'"),
        (",1,2", "expected 2 cells, but found 3"),
        ('"",1', "an unquoted cell contains a quote"),
    ]:
        refused, seconds = export_repeated(row)
        assert (refused.returncode, refused.stderr) == (1, f"halftree: csv: line 2: {message}\n")
        assert seconds < 3 * export_seconds + 0.5, f"{message}: {seconds:.1f} s, against {export_seconds:.1f} s"


check_against_plain_version(has_missing=False)
check_against_plain_version(has_missing=True)
check_many_samples()
check_many_equal_changes()
check_deep_tree()
check_many_features()
check_imports()
check_refusal_is_quick()
