"""Has the built loader, whose path is in LOADER, take rulings on exports that are written here."""

import collections
import os
import pathlib
import subprocess
import tempfile
import unittest


def raw(text):
    """`^` and `]` are the terminators, `$` is the subfield delimiter, and `%~` is a line break."""
    return text.encode().translate(bytes.maketrans(b"^]$%~", b"\x1e\x1d\x1f\r\n"))


HEAD = raw("00108nam a2200061 a 4500001000900000100002200009245001500031")
MOBY = HEAD + raw("^67026020^1 $aMelville, Herman.^10$aMoby Dick.^]")
WHALE = HEAD + raw("^67026020^1 $aMelville, H.^10$aMoby Dick; or, The whale.^]")
MENDED = raw("00118nam a2200061 a 4500001000900000100001700009245003000026") + WHALE[60:]
MENDED_CHANGES = "record_length=1 base_address=0 field_lengths=2 field_positions=1 terminators=0"

# A file that wasn't made is None.
Load = collections.namedtuple("Load", "code ledger errors records quarantine")


def run_loader(files, *arguments):
    """Runs the loader in a folder that has those files. Returns the run, and the files that it made."""
    with tempfile.TemporaryDirectory() as name:
        folder = pathlib.Path(name)
        for name, data in files.items():
            (folder / name).write_bytes(data)
        command = [os.environ["LOADER"], *arguments]
        run = subprocess.run(command, cwd=folder, capture_output=True, encoding="utf-8", timeout=120)
        return run, {path.name: path.read_bytes() for path in folder.iterdir() if path.name not in files}


def load(export, sheet=None):
    files = {"export": export, "sheet": (sheet or "").encode()}
    run, made = run_loader(files, "export", "records", "quarantine", *([] if sheet is None else ["sheet"]))
    lines = run.stdout.splitlines(), run.stderr.splitlines()
    return Load(run.returncode, *lines, made.get("records"), made.get("quarantine"))


class RulingsTest(unittest.TestCase):
    def test_a_ruled_record_takes_its_place(self):
        for rest, code, why in [
            (b"TAPE 7", 1, "no record begins here"),
            (b"\r\n", 0, "only line breaks, blanks or spare terminators"),
        ]:
            ledger = ["0\t108\tsound", f"108\t118\treviewed\t{MENDED_CHANGES}"]
            ledger += [f"226\t{len(rest)}\tquarantined\t{why}", f"{226 + len(rest)}\t108\tsound"]
            loaded = load(MOBY + WHALE + rest + MOBY, "108 118 61+8 70+16 87+29\n")
            self.assertEqual(loaded, (code, ledger, [], MOBY + MENDED + MOBY, rest))

    def test_a_ruling_may_overrule_a_repair(self):
        head, body = "00068nam a2200049 a 4500", "^ 0$aJapan^ 0$aSea^]"
        export = raw(head + "650000000000651000000000" + body)
        self.assertEqual(load(export).records, raw(head + "650001000000651000800010" + body))
        loaded = load(export, "0 68 59+7 49+9")
        self.assertEqual((loaded.code, loaded.records), (0, raw(head + "650000800010651001000000" + body)))

    def test_lines_come_in_any_order_among_comments(self):
        ruling = "118 61+8 70+16 87+29"
        sheet = f"# 0 seventy\n236 {ruling}\r\n\r\n\n#0 {ruling}\n 0\t{ruling} \n118 {ruling}"
        loaded = load(WHALE * 3, sheet)
        self.assertEqual((loaded.code, loaded.errors, loaded.records), (0, [], MENDED * 3))

    def test_a_ruling_that_is_refused_or_has_no_finding_changes_nothing(self):
        errors = [
            "loader: sheet: line 2: a sound record begins in the stretch",
            "loader: sheet: line 1: no finding begins at its offset",
        ]
        loaded = load(MOBY, "5 108 61+8 70+21 92+14\n0 108 61+8 70+21 92+14\n")
        self.assertEqual(loaded, (1, ["0\t108\tsound"], errors, MOBY, b""))

    def test_the_loader_carries_on_after_such_rulings(self):
        sheet = ["0 118 61+8 70+15 87+29", "1 118 61+8", "# ", "118 118 61+8 70+16 87+29", "236 2 0+2", "238 1 0+1"]
        loaded = load(WHALE * 2 + b"\r\n", "\n".join(sheet))
        self.assertEqual((loaded.code, loaded.records, loaded.quarantine), (1, MENDED, WHALE + b"\r\n"))
        self.assertEqual(loaded.errors[0], "loader: sheet: line 1: some of the covered text is in no range")
        self.assertEqual([error.split(": ")[2] for error in loaded.errors], [f"line {n}" for n in (1, 2, 5, 6)])

    def test_a_bad_sheet_makes_no_file(self):
        ruling = "0 108 61+8 70+21 92+14"
        malformed = ["0 108 61+8 seventy", "0", "0 108", "0 108 61", "0 108 61+", "0 108 61+8+1", "0 108+1 61+8"]
        malformed += ["-5 108 61+8", "5 108 61+-8", "5 108 61+ 8", "5 108 61+8\0", "\0", f"{2**63} 108 61+8"]
        for line in [ruling, "0" + ruling, *malformed]:
            loaded = load(MOBY, f"{ruling if ruling in line else '#'}\n\n{line}\n")
            self.assertEqual(loaded._replace(errors=None), (2, [], None, None, None), line)
            self.assertIn("sheet: line 3: ", loaded.errors[0])

    def test_nor_does_one_that_cannot_be_read(self):
        for sheet in "missing", ".":
            run, made = run_loader({"export": MOBY}, "export", "records", "quarantine", sheet)
            self.assertEqual((run.returncode, made), (2, {}))


if __name__ == "__main__":
    unittest.main()
