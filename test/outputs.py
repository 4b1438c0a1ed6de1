#!/usr/bin/env python3
"""Gives --save and --svg every pair of these kinds of place, on a real disk.

A command that fails has to leave every file untouched, and one that succeeds changes just its own.
"""
import os
import resource
import shutil
import signal
import stat
import subprocess
import tempfile
from itertools import product
from pathlib import Path

EXAMPLE = Path(__file__).resolve().parent.parent / "examples/harbor-avenue.json"

# Each name, and the place that it leads to.
FILES = {
    **{"old": "old", "link": "old", "other": "other", "folder/new": "folder/new"},
    **{"new": "new", "folder/../new": "new", "dangling": "new", "folder/dangling": "new"},
}
STREAMS = {name: name for name in ["pipe", "/dev/null", "/dev/stderr"]}
UNWRITABLE = {name: name for name in ["missing/x", "old/x", "folder", "astray", "/dev/full"]}
PLACES = {**FILES, **STREAMS, **UNWRITABLE, "street": "street"}


def start_afresh():
    os.chdir(tempfile.mkdtemp(dir=TOP))
    shutil.copy(EXAMPLE, "street")
    for name in ["old", "other"]:
        Path(name).write_text(f"the engineer's {name} plan")
        os.chmod(name, 0o640)
    os.mkdir("folder")
    os.mkfifo("pipe")
    links = {"link": "old", "dangling": "new", "folder/dangling": "../new", "astray": "missing/x"}
    for name, target in links.items():
        os.symlink(target, name)


def files():
    """A file that was replaced and then put back doesn't count as untouched."""
    found = {str(path): path.lstat() for path in Path().rglob("*")}
    return {
        name: (s.st_ino, s.st_mode, stat.S_ISREG(s.st_mode) and (s.st_mtime_ns, s.st_size))
        for name, s in found.items()
    }


def plan(save, svg, **how):
    words = [os.environ["PROGRAM"], "plan", "street", "--save", save, "--svg", svg]
    return subprocess.run(words, **{"stdout": subprocess.PIPE, "stderr": subprocess.PIPE, **how})


def exit_code(save, svg):
    is_same = PLACES[save] == PLACES[svg] and os.path.exists(save)
    if "street" in (save, svg) or is_same:
        return 2
    if save in UNWRITABLE or svg in UNWRITABLE:
        return 3
    return 2 if PLACES[save] == PLACES[svg] else 0


def audit_pair(save, svg):
    start_afresh()
    before, expected = files(), exit_code(save, svg)
    with open(os.open("pipe", os.O_RDONLY | os.O_NONBLOCK), "rb") as pipe:
        run = plan(save, svg)
        streamed = {"pipe": pipe.read(), "/dev/stderr": run.stderr}
    after = files()
    changed = {name for name in before | after if before.get(name) != after.get(name)}
    assert run.returncode == expected, (save, svg, run.stderr)
    if expected:
        assert (changed, run.stdout) == (set(), b""), (save, svg, changed)
        return

    assert changed == {FILES[name] for name in (save, svg) if name in FILES}, (save, svg, changed)
    assert all(after[name][1] == before[name][1] for name in before)
    for name, contents in [(save, SAVED), (svg, DRAWN)]:
        if name != "/dev/null":
            assert (Path(name).read_bytes() if name in FILES else streamed[name]) == contents


def limit_files_to(size):
    signal.signal(signal.SIGXFSZ, signal.SIG_IGN)
    resource.setrlimit(resource.RLIMIT_FSIZE, (size, size))


TOP = os.getcwd()
start_afresh()
REPORT = plan("old", "other").stdout
SAVED, DRAWN = Path("old").read_bytes(), Path("other").read_bytes()
for pair in product(PLACES, repeat=2):
    audit_pair(*pair)

# There's no room for the plan, or only for the plan.
for size, save, svg in product([len(SAVED) - 1, len(SAVED)], ["old", "new"], ["other", "third"]):
    start_afresh()
    before = files()
    run = plan(save, svg, preexec_fn=lambda: limit_files_to(size))
    assert (run.returncode, files()) == (3, before), run.stderr

# Nobody reads the picture, which ends the program as it does any other.
start_afresh()
before, (reader, writer) = files(), os.pipe()
os.close(reader)
assert (plan("old", "/dev/stdout", stdout=writer).returncode, files()) == (-signal.SIGPIPE, before)

# Streams are written in order, even where one has been sent to a file.
with open("printed", "wb") as printed:
    assert plan("/dev/stdout", "new", stdout=printed).returncode == 0
assert Path("printed").read_bytes() == SAVED + REPORT

# A link to a stream is written like the stream, but nothing is sent after a file that fails.
os.symlink("/dev/stderr", "errors")
assert plan("errors", "new").stderr == SAVED
assert plan("missing/x", "/dev/stdout").stdout == b""

# If only the report is lost, the files stay written.
with open("/dev/full", "wb") as full:
    assert plan("old", "other", stdout=full).returncode == 3
assert (Path("old").read_bytes(), Path("other").read_bytes()) == (SAVED, DRAWN)
