#!/usr/bin/env python3
# Runs the built program on the examples and on a large drawing, and checks the files that it saves
# against the typed text, with none of the program's own code.
import os
import re
import subprocess
from pathlib import Path

EXAMPLES = Path(__file__).resolve().parent.parent / "examples"
GUTTER = 4
BLACK = bytes(3)


def read_ppm(path):
    magic, size, most, body = Path(path).read_bytes().split(b"\n", 3)
    width, height = map(int, size.split())
    assert (magic, most, len(body)) == (b"P6", b"255", 3 * width * height), path
    pixels = [body[at:at + 3] for at in range(0, len(body), 3)]
    return [pixels[y * width:(y + 1) * width] for y in range(height)]


def silhouette(rows, blank):
    return [[item != blank for item in row] for row in rows]


def declared_overlaps(header):
    for line in header.splitlines():
        fronts, found, backs = line.replace(",", " ").partition(" in front of ")
        if found and not line.startswith("#"):
            yield from ((front, back) for front in fronts.split() for back in backs.split())


def part_of(letter, hosts):
    return part_of(hosts[letter], hosts) if letter in hosts else letter


def check(drawing, scale, *options):
    command = [os.environ["PROGRAM"], drawing, "maps", "--scale", str(scale), *options]
    printed = subprocess.run(command, check=True, stdout=subprocess.PIPE, text=True).stdout
    header, grid = Path(drawing).read_text().split("\ngrid\n")
    hosts = dict(re.findall(r"^([A-Z]).*: \w+ on ([A-Z])", header, re.MULTILINE))
    letters = [
        [part_of(letter, hosts) for letter in row for _ in range(scale)]
        for row in grid.upper().split()
        for _ in range(scale)
    ]
    width, height = len(letters[0]), len(letters)
    typed = silhouette(letters, ".")

    heights = read_ppm("maps/height.ppm")
    assert silhouette(heights, BLACK) == typed
    assert silhouette(read_ppm("maps/normal.ppm"), BLACK) == typed
    assert silhouette(read_ppm("maps/color.ppm"), BLACK) == typed
    panels = silhouette(read_ppm("maps/preview.ppm"), BLACK)
    for panel in range(9):
        left, top = panel % 3 * (width + GUTTER), panel // 3 * (height + GUTTER)
        assert [row[left:left + width] for row in panels[top:top + height]] == typed

    overlaps, met = set(declared_overlaps(header)), set()
    for y in range(height):
        for x in range(width):
            for v in range(max(y - 1, 0), min(y + 2, height)):
                for u in range(max(x - 1, 0), min(x + 2, width)):
                    pair = (letters[y][x], letters[v][u])
                    if pair in overlaps:
                        met.add(pair)
                        assert heights[y][x][0] > heights[v][u][0], (drawing, pair, x, y)
    assert met == overlaps, f"{drawing} has parts that never meet: {overlaps - met}"
    return printed


def saved(*names):
    return [Path("maps", name).read_bytes() for name in names]


def write_crossed_bands(path, side, is_marked):
    def ink(x, y):
        part, marking = "CF" if abs(x - y) < 5 else "BE" if abs(x + y - side) < 20 else "AD"
        return marking if is_marked and (x // 7 + y // 7) % 2 else part

    rows = ["".join(ink(x, y) for x in range(side)) for y in range(side)]
    header = "A: round\nB: creased\nC: flat\nB in front of A\nC in front of B\ngrid\n"
    if is_marked:
        header = "D: raised on A 1000%\nE: sunken on B 1000%\nF: painted on C black\n" + header
    Path(path).write_text(header + "\n".join(rows))


for name in ["beetle.txt", "grass.txt", "ladybird.txt"]:
    check(EXAMPLES / name, 1)
    check(EXAMPLES / name, 3)
    fitted = saved("normal.ppm", "color.ppm")
    for gray, is_cut in [("0.15", True), ("2", False)]:
        assert ("too tall" in check(EXAMPLES / name, 3, "--gray", gray)) == is_cut
        assert saved("normal.ppm", "color.ppm") == fitted

for is_marked in [False, True]:
    write_crossed_bands("large.txt", 400, is_marked)
    check("large.txt", 1)

check("large.txt", 1, "--gray", "2")
