"""Runs the built loader, whose path is in LOADER, on exports that are written here."""

import os
import pathlib
import subprocess
import tempfile
import unittest

FT, RT = b"\x1e", b"\x1d"


def record(fields, measure=len):
    """Writes (tag, text) pairs as a record, with lengths as `measure` counts them."""
    directory, position = b"", 0
    for tag, text in fields:
        directory += b"%s%04d%05d" % (tag, measure(text) + 1, position)
        position += measure(text) + 1
    base = 25 + len(directory)
    leader = b"%05dnam a22%05d a 4500" % (base + position + 1, base)
    return leader + directory + FT + b"".join(text + FT for _, text in fields) + RT


ODE = record([(b"001", b"id1"), (b"245", b"10\x1faOde")])


class LoaderTest(unittest.TestCase):
    def setUp(self):
        folder = tempfile.TemporaryDirectory()
        self.addCleanup(folder.cleanup)
        self.folder = pathlib.Path(folder.name)

    def run_loader(self, *arguments):
        command = [os.environ["LOADER"], *arguments]
        return subprocess.run(command, cwd=self.folder, capture_output=True, text=True, timeout=120)

    def load(self, export):
        """Returns the exit code, the ledger's lines, the records and the quarantined bytes."""
        (self.folder / "export").write_bytes(export)
        run = self.run_loader("export", "records", "quarantine")
        self.assertEqual(run.stderr, "")
        files = [(self.folder / name).read_bytes() for name in ("records", "quarantine")]
        return run.returncode, run.stdout.splitlines(), *files

    def test_records_are_parted_from_damage(self):
        ledger = ["0\t62\tsound", "62\t4\tquarantined\tno record begins here", "66\t62\tsound"]
        self.assertEqual(self.load(ODE + b"junk" + ODE), (1, ledger, ODE * 2, b"junk"))

    def test_a_repaired_record_is_loaded(self):
        changes = "record_length=0 base_address=0 field_lengths=0 field_positions=0 terminators=1"
        self.assertEqual(self.load(ODE[:-1]), (0, [f"0\t61\trepaired\t{changes}"], ODE, b""))

    def test_line_breaks_need_no_review(self):
        code, _, records, quarantine = self.load((ODE + b"\r\n") * 3)
        self.assertEqual((code, records, quarantine), (0, ODE * 3, b"\r\n" * 3))

    def test_no_file_is_overwritten(self):
        (self.folder / "export").write_bytes(ODE)
        self.assertEqual(self.run_loader("export", "export", "quarantine").returncode, 2)
        self.assertEqual((self.folder / "export").read_bytes(), ODE)

    def test_an_export_that_cannot_be_read_is_trouble(self):
        self.assertEqual(self.run_loader("missing", "records", "quarantine").returncode, 2)
        self.assertEqual(self.run_loader(".", "records", "quarantine").returncode, 2)
        self.assertEqual(self.run_loader().returncode, 2)


if __name__ == "__main__":
    unittest.main()
