#!/usr/bin/env python3
"""Takes the built program, PROGRAM, through whole studies on a pseudo-terminal."""
import fcntl
import json
import os
import pathlib
import pty
import re
import select
import struct
import subprocess
import tempfile
import termios

PROGRAM = os.path.abspath(os.environ["PROGRAM"])
DOWN = "\x1b[B"


def plain(drawn):
    """Returns the words that were drawn, without escape sequences or runs of spaces."""
    text = re.sub(r"\x1b\[[0-9;?]*[A-Za-z]", "", drawn.decode(errors="replace"))
    return re.sub(" +", " ", text)


def open_terminal():
    ours, theirs = pty.openpty()
    fcntl.ioctl(theirs, termios.TIOCSWINSZ, struct.pack("HHHH", 40, 100, 0, 0))
    return ours, theirs


def press(terminal, keys, expected):
    """Types the keys, and waits for the text to be drawn."""
    os.write(terminal, keys.encode())
    drawn = b""
    while expected not in plain(drawn):
        assert select.select([terminal], [], [], 60)[0], f"no {expected} in {plain(drawn)}"
        drawn += os.read(terminal, 65536)


def session(path, *steps):
    """Types each step's keys and waits for its text to be drawn, and then quits."""
    ours, theirs = open_terminal()
    modes = termios.tcgetattr(theirs)
    child = subprocess.Popen([PROGRAM, path], stdin=theirs, stdout=theirs, stderr=theirs)
    try:
        for keys, expected in [("", "quit"), *steps]:
            press(ours, keys, expected)

        os.write(ours, b"q")
        while child.poll() is None and select.select([ours], [], [], 1)[0]:
            os.read(ours, 65536)
        assert child.wait(30) == 0
        assert termios.tcgetattr(theirs) == modes, "the terminal wasn't put back"
    finally:
        child.kill()
        os.close(ours)
        os.close(theirs)

    with open(path, encoding="utf-8") as file:
        return json.load(file)


def measurements(tiles, drift=0):
    """Heat adds 12, and grinding × cooling adds 6."""
    keys = ""
    for tile in tiles:
        a, _, c, _, e, _, _ = (1 if level == "high" else -1 for level in tile["levels"])
        keys += f"\r{50 + drift + 6 * a + 3 * c * e}\r"
    return keys


def making_order(path):
    sheet = subprocess.check_output([PROGRAM, path, "--order"], encoding="utf-8")
    return [int(line.split()[1]) for line in sheet.splitlines()[1:]]


def whole_study(path):
    tiles = session(path)["tiles"]
    assert sorted(making_order(path)) == list(range(1, 17))

    tiles = session(
        path,
        (measurements(tiles) + "2", "AB + CE + DF together"),
        (f"3{DOWN}\r", "In batch 2, 6 more tiles would clear"),
        ("a", "Added tiles 17 to 22."),
    )["tiles"]
    assert sorted(making_order(path)) == list(range(17, 23))

    keys = DOWN * 16 + measurements(tiles[16:], drift=5) + "2"
    session(path, (keys, "+6.00 ±0.00 █████ CE grinding × cooling"))


def looking_at_recipe(path):
    """Only heat counts in the whole study, and looking at its recipe doesn't touch the file."""
    before = os.stat(path).st_mtime_ns
    session(path, ("2g", "kiln heat: 1260 °C"), ("\x1b", "average gloss"), ("u", "nothing to undo"))
    assert os.stat(path).st_mtime_ns == before


def large_study(path):
    """Thirty factors have 466 effects, and 64 tiles measure 62 sums of them, which leaves 404."""
    factors = [{"name": f"factor {at}", "low": "less", "high": "more"} for at in range(30)]
    with open(path, "w", encoding="utf-8") as file:
        json.dump({"factors": factors}, file)

    session(path, ("l\r3\r", "404 more tiles would clear"), ("a", "Added"), ("3", "already clear"))
    assert sorted(making_order(path)) == list(range(1, 64 + 404 + 1))


def many_batches(path):
    """Fires the large study's first 64 tiles in 8 batches, and drops the others."""
    with open(path, encoding="utf-8") as file:
        study = json.load(file)
    study["tiles"] = study["tiles"][:64]
    for at, tile in enumerate(study["tiles"]):
        tile.update(batch=1 + at // 8, gloss=50 + at // 8)
    with open(path, "w", encoding="utf-8") as file:
        json.dump(study, file)

    tiles = session(
        path,
        ("2", "+1.00 ±0.00 batch 2"),
        ("3\r", "In batch 9, "),
        ("a", "Added"),
        ("3", "already clear"),
    )["tiles"]
    assert all(tile["batch"] == 9 for tile in tiles[64:])
    assert sorted(making_order(path)) == [tile["number"] for tile in tiles[64:]]


def large_recipe(path):
    """Each of thirty factors adds gloss, the later ones more, but no two neighbors may be high."""
    with open(path, encoding="utf-8") as file:
        study = json.load(file)
    for tile in study["tiles"]:
        gloss = sum(1 + at for at, level in enumerate(tile["levels"]) if level == "high")
        tile.update(gloss=gloss)
    study["rules"] = [[None] * at + ["high"] * 2 + [None] * (28 - at) for at in range(29)]
    with open(path, "w", encoding="utf-8") as file:
        json.dump(study, file)

    added = session(path, ("2g", "factor 29: more"), ("a", "Added tile"))["tiles"][-1]
    assert added["levels"] == ["low", "high"] * 15 and added["batch"] == 10
    assert making_order(path) == [added["number"]]


def take_terminal():
    """Makes the terminal this process's own, so that closing it sends SIGHUP."""
    os.setsid()
    fcntl.ioctl(0, termios.TIOCSCTTY, 0)


def closed_terminal(folder, before_start):
    """Closes the terminal of a copy with sixteen unsaved glosses, which a new file has to keep."""
    path = folder / "lab" / "glaze.json"
    path.parent.mkdir(exist_ok=True)
    tiles = session(path)["tiles"]
    ours, theirs = open_terminal()
    child = subprocess.Popen(
        [PROGRAM, path],
        stdin=theirs,
        stdout=theirs,
        stderr=theirs,
        cwd=folder,
        env={**os.environ, "HOME": str(folder)},
        preexec_fn=before_start,
    )
    os.close(theirs)
    try:
        press(ours, "", "quit")
        session(path, ("4s", "Step"))
        press(ours, measurements(tiles) + "2", "From 16 tiles")
        had = {file: file.read_bytes() for file in folder.rglob("*.json")}
        os.close(ours)
        assert child.wait(30) != 0
    finally:
        child.kill()

    assert all(file.read_bytes() == contents for file, contents in had.items())
    (kept,) = set(folder.rglob("*.json")) - set(had)
    session(kept, ("2", "From 16 tiles"))


with tempfile.TemporaryDirectory() as folder:
    closed_terminal(pathlib.Path(folder), take_terminal)
    closed_terminal(pathlib.Path(folder), None)
    whole_study(os.path.join(folder, "glaze.json"))
    looking_at_recipe(os.path.join(folder, "glaze.json"))
    large_study(os.path.join(folder, "large.json"))
    many_batches(os.path.join(folder, "large.json"))
    large_recipe(os.path.join(folder, "large.json"))
