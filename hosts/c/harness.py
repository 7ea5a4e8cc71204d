"""Runs the built loader, whose path is in LOADER, for the tests."""

import collections
import os
import pathlib
import re
import subprocess
import tempfile

# A file that wasn't made is None.
Load = collections.namedtuple("Load", "code ledger errors records quarantine")


def run_loader(files, *arguments):
    """Runs the loader in a folder that has those files. Returns the run, and the files that it made or changed."""
    with tempfile.TemporaryDirectory() as name:
        folder = pathlib.Path(name)
        for name, data in files.items():
            (folder / name).write_bytes(data)
        command = [os.environ["LOADER"], *arguments]
        run = subprocess.run(command, cwd=folder, capture_output=True, encoding="utf-8", timeout=120)
        found = {path.name: path.read_bytes() for path in folder.iterdir()}
    assert files.keys() <= found.keys()
    return run, {name: data for name, data in found.items() if files.get(name) != data}


def load(export, sheet=None, options=()):
    """Loads the export, with the sheet's rulings if there is one. The ledger and the errors are lists of lines."""
    files = {"export": export, "sheet": (sheet or "").encode()}
    run, made = run_loader(files, *options, "export", "records", "quarantine", *([] if sheet is None else ["sheet"]))

    # Only a sheet gives the loader anything to complain of.
    assert sheet is not None or run.stderr == "", run.stderr
    lines = run.stdout.splitlines(), run.stderr.splitlines()
    return Load(run.returncode, *lines, made.get("records"), made.get("quarantine"))


def accept(export, sheet=None):
    return load(export, sheet, ["--accept"])


def review(export):
    """Returns the exit code and the sheet."""
    run, made = run_loader({"export": export}, "--review", "export")
    assert (run.stderr, made) == ("", {})
    assert re.fullmatch(r"(#[ 0-9][^\0-\x1f\x7f-\x9f]*\n)*", run.stdout)
    return run.returncode, run.stdout


def ruling_lines(sheet):
    return re.findall(r"^#(\d.*)", sheet, re.MULTILINE)


def verdicts(loaded):
    return [line.split("\t")[2] for line in loaded.ledger]
