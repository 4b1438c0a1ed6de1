"""Runs the built program, and reads and writes its files."""
import json
import os
import subprocess
from fractions import Fraction


def greenwave(*words):
    return subprocess.run([os.environ["PROGRAM"], *words], capture_output=True, text=True)


def read_json(name):
    """Decimals become exact fractions, which is what model.py takes."""
    with open(name) as file:
        return json.load(file, parse_float=Fraction)


def write_json(name, contents):
    with open(name, "w") as file:
        json.dump(contents, file, default=float)
