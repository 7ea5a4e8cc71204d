"""Tests the loader's sheet, and the rulings that it takes."""

import collections
import random
import re
import unittest

from catalog import FT, RT, fields_of, heavily_damaged, mistaken, recoded_to_latin_1, record
from harness import load, review, ruling_lines, run_loader
from samples import HEAD, LONGEST, MENDED, MENDED_CHANGES, MOBY, MOST, MOST_TIED, WHALE, raw


class SheetTest(unittest.TestCase):
    def test_a_proposal_is_chosen_by_removing_its_mark(self):
        export = MOBY + WHALE + b"TAPE 7" + MOBY
        code, sheet = review(export)
        lines = [
            "# Offset 108, size 124: the directory describes other text, so two records may have run together",
            "#108 118 61+8 70+16 87+29",
            '#   61+8 001 "67026020"',
            '#   70+16 100 "1 <1f>aMelville, H."',
            '#   87+29 245 "10<1f>aMoby Dick; or, The whale."',
        ]
        self.assertEqual((code, sheet.splitlines()), (1, lines))
        self.assertEqual(load(export, sheet), load(export))
        loaded = load(export, sheet.replace("#108", "108"))
        self.assertEqual((loaded.code, loaded.records, loaded.quarantine), (1, MOBY + MENDED + MOBY, b"TAPE 7"))

    def test_with_no_proposal_the_sheet_shows_the_runs_of_text(self):
        lines = [
            "# Offset 0, size 80: the record stops before its declared end",
            "# There's no proposal. These are its runs of text:",
            f'#   0+60 "{HEAD.decode()}"',
            '#   61+8 "67026020"',
            '#   70+10 "1 <1f>aMelvil"',
            "# ",
            "# Offset 188, size 9: no record begins here",
            "# There's no proposal. These are its runs of text:",
            '#   0+1 "a"',
            '#   2+7 "0 1 0+1"',
        ]
        self.assertEqual(review(MOBY[:80] + MOBY + b"a\n0 1 0+1"), (1, "\n".join(lines) + "\n"))

    def test_a_field_is_shown_as_it_would_be_loaded(self):
        _, sheet = review(MOBY.replace(raw("20^1"), raw("201^")).replace(b"y D", b"\xff\nD"))
        self.assertCountEqual(ruling_lines(sheet), ["0 108 61+8 69+22 92+14", "0 108 61+9 71+20 92+14"])
        self.assertIn('#   69+22 100 "1 <1f>aMelville, Herman."\n#   92+14 245 "10<1f>aMob<ff><0a>Dick."', sheet)
        self.assertNotIn("More", sheet)

    def test_the_sheet_says_if_more_repairs_tie(self):
        fields = [(b"001", b"67026020"), (b"100", raw("1 $aMelville, Herman."))] * 4 + [(b"245", raw("10$aOde"))]
        _, sheet = review(record(fields).replace(raw("20^1"), raw("201^")))
        self.assertIn("# More repairs tie for best than are shown.\n", sheet)

    def test_a_review_exits_as_a_load_would(self):
        self.assertEqual(review(MOBY + b"\r\n" + MOBY[:-1]), (0, ""))
        for arguments in [], ["missing"], ["."], ["export", "records"], ["export", "records", "quarantine"]:
            run, made = run_loader({"export": MOBY}, "--review", *arguments)
            self.assertEqual((run.returncode, made), (2, {}))


class RulingsTest(unittest.TestCase):
    def test_a_ruled_record_takes_its_place(self):
        for rest, code, why in [
            (b"TAPE 7", 1, "no record begins here"),
            (b"\r\n", 0, "only line breaks, blanks or spare terminators"),
        ]:
            ledger = ["0\t108\tsound", f"108\t118\treviewed\t{MENDED_CHANGES}"]
            ledger += [f"226\t{len(rest)}\tquarantined\t{why}", f"{226 + len(rest)}\t108\tsound"]
            loaded = load(MOBY + WHALE + rest + MOBY, "108 118 61+8 70+16 87+29\n")
            self.assertEqual(loaded, (code, ledger, [], MOBY + MENDED + MOBY, rest))

    def test_a_ruling_may_overrule_a_repair(self):
        head, body = "00068nam a2200049 a 4500", "^ 0$aJapan^ 0$aSea^]"
        export = raw(head + "650000000000651000000000" + body)
        self.assertEqual(load(export).records, raw(head + "650001000000651000800010" + body))
        loaded = load(export, "0 68 59+7 49+9")
        self.assertEqual((loaded.code, loaded.records), (0, raw(head + "650000800010651001000000" + body)))

    def test_lines_come_in_any_order_among_comments(self):
        ruling = "118 61+8 70+16 87+29"
        sheet = f"# 0 seventy\n236 {ruling}\r\n\r\n\n#0 {ruling}\n 0\t{ruling} \n118 {ruling}"
        loaded = load(WHALE * 3, sheet)
        self.assertEqual((loaded.code, loaded.errors, loaded.records), (0, [], MENDED * 3))

    def test_a_ruling_that_is_refused_or_has_no_finding_changes_nothing(self):
        errors = [
            "loader: sheet: line 2: a sound record begins in the stretch",
            "loader: sheet: line 1: no finding begins at its offset",
        ]
        loaded = load(MOBY, "5 108 61+8 70+21 92+14\n0 108 61+8 70+21 92+14\n")
        self.assertEqual(loaded, (1, ["0\t108\tsound"], errors, MOBY, b""))

    def test_the_loader_carries_on_after_rulings_that_are_refused_or_have_no_finding(self):
        sheet = ["0 118 61+8 70+15 87+29", "1 118 61+8", "# ", "118 118 61+8 70+16 87+29", "236 2 0+2", "238 1 0+1"]
        loaded = load(WHALE * 2 + b"\r\n", "\n".join(sheet))
        self.assertEqual((loaded.code, loaded.records, loaded.quarantine), (1, MENDED, WHALE + b"\r\n"))
        self.assertEqual(loaded.errors[0], "loader: sheet: line 1: some of the covered text is in no range")
        self.assertEqual([error.split(": ")[2] for error in loaded.errors], [f"line {n}" for n in (1, 2, 5, 6)])

    def test_a_bad_sheet_makes_no_file(self):
        ruling = "0 108 61+8 70+21 92+14"
        malformed = ["0 108 61+8 seventy", "0", "0 108", "0 108 61", "0 108 61+", "0 108 61+8+1", "0 108+1 61+8"]
        malformed += ["-5 108 61+8", "5 108 61+-8", "5 108 61+ 8", "5 108 61+8\0", "\0", f"{2**63} 108 61+8"]
        for line in [ruling, "0" + ruling, *malformed]:
            loaded = load(MOBY, f"{ruling if ruling in line else '#'}\n\n{line}\n")
            self.assertEqual(loaded._replace(errors=None), (2, [], None, None, None), line)
            self.assertIn("sheet: line 3: ", loaded.errors[0])

    def test_a_sheet_that_cannot_be_read_makes_no_file(self):
        for sheet in "missing", ".":
            run, made = run_loader({"export": MOBY}, "export", "records", "quarantine", sheet)
            self.assertEqual((run.returncode, made), (2, {}))


def text_of(data):
    return bytes(byte for byte in data if byte >= 0x1F or byte == 0x1B)


class RoundTripTest(unittest.TestCase):
    def load_and_check(self, export, lines):
        """Loads with those rulings, and checks that each byte is accounted for and that no text has changed."""
        loaded = load(export, "\n".join(lines))
        ranges_at = {int(line.split()[0]): re.findall(r"(\d+)\+(\d+)", line) for line in lines}
        records, done, quarantined, reviewed = iter(loaded.records.split(RT)), 0, [], 0
        for line in loaded.ledger:
            offset, size, verdict = line.split("\t")[:3]
            self.assertEqual(int(offset), done)
            original = export[done : done + int(size)]
            if verdict == "quarantined":
                quarantined.append(original)
            elif verdict == "reviewed":
                self.check_ruled(original, ranges_at[done], next(records) + RT)
                reviewed += 1
            else:
                next(records)
            done += len(original)
        self.assertTrue((done, b"".join(quarantined), list(records)) == (len(export), loaded.quarantine, [b""]))
        self.assertEqual(reviewed + len(loaded.errors), len(lines))
        return loaded

    def check_ruled(self, original, ranges, ruled):
        ranges = [(int(start), int(size), 24 + 12 * index) for index, (start, size) in enumerate(ranges)]
        fields = [(original[at : at + 3], original[start : start + size]) for start, size, at in sorted(ranges)]
        self.assertEqual(fields_of(ruled), [(tag, text.translate(None, FT + RT)) for tag, text in fields])
        end = 24 + 12 * len(ranges)
        self.assertEqual(text_of(ruled[end:]), text_of(original[end:]))
        self.assertEqual(ruled[5:12] + ruled[17:24], original[5:12] + original[17:24])

    def test_one_proposal_restores_each_record_that_was_recoded_to_latin_1(self):
        export, wanted = recoded_to_latin_1(random.Random(7), 1000)
        lines = ruling_lines(review(export)[1])
        self.assertGreater(len(lines), 500)
        loaded = self.load_and_check(export, lines)
        self.assertEqual((loaded.code, loaded.quarantine), (0, b""))
        self.assertTrue(loaded.records == wanted)

    def test_no_proposal_is_refused_and_no_mistaken_ruling_costs_text(self):
        rng = random.Random(8)
        export = b"".join(heavily_damaged(rng) for _ in range(3000))
        proposed = collections.defaultdict(list)
        for line in ruling_lines(review(export)[1]):
            proposed[line.split()[0]].append(line)
        for place in range(max(map(len, proposed.values()))):
            chosen = [lines[place] for lines in proposed.values() if place < len(lines)]
            self.assertEqual(self.load_and_check(export, chosen).errors, [])

        loaded = self.load_and_check(export, [mistaken(rng, lines[0]) for lines in proposed.values()])
        self.assertTrue(200 < len(loaded.errors) < len(proposed) - 200)

    def test_the_largest_records(self):
        cases = [(sound, sound.replace(FT, b"\n\r")) for sound in (LONGEST, MOST)]
        for sound, damaged in *cases, (None, MOST_TIED):
            lines = ruling_lines(review(damaged)[1])
            self.assertIn(len(lines), [1] if sound else [8, 9])
            loaded = self.load_and_check(damaged, lines[-1:])
            self.assertEqual(loaded.code, 0)
            self.assertTrue(sound is None or loaded.records == sound)

        # Each has 2,498 ties. If listing them took quadratic time, this would outlast the loader's timeout.
        self.assertEqual(review(MOST_TIED * 10)[1].count("# More repairs tie"), 10)


if __name__ == "__main__":
    unittest.main()
