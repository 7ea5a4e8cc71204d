"""Tests the loader's --accept."""

import collections
import random
import re
import unittest

from catalog import FT, RT, heavily_damaged, mistaken, random_fields, recoded_to_latin_1, record
from harness import accept, load, review, ruling_lines, run_loader, verdicts
from samples import HEAD, LONGEST, MENDED, MENDED_CHANGES, MOBY, MOST, MOST_TIED, WHALE, raw

LEFT_TO_A_PERSON = "the record stops", "two repairs", "the fields seem", "it follows"


class AcceptTest(unittest.TestCase):
    def test_a_quarantined_record_is_loaded_by_its_proposal(self):
        self.assertEqual(accept(WHALE), (0, [f"0\t118\taccepted\t{MENDED_CHANGES}"], [], MENDED, b""))
        loaded = load(WHALE)
        self.assertEqual((loaded.code, loaded.records, loaded.quarantine), (1, b"", WHALE))

    def test_the_proposal_may_be_the_plain_reading(self):
        loaded = accept(HEAD + raw("~%67026020~%1 $aMelville, Herman.~%10$aMoby Dick.~%]"))
        self.assertEqual((loaded.code, loaded.records, loaded.quarantine), (0, MOBY, b""))
        self.assertEqual([line.split("\t")[:3] for line in loaded.ledger], [["0", "112", "accepted"]])

    def test_the_best_fit_goes_before_the_plain_reading(self):
        body = "^67026020^10$aMoby Dick; or, The whale.^1 $aMelville, H.^]"
        export = raw("00108nam a2200061 a 4500001000900000100002200024245001500009" + body)
        wanted = raw("00118nam a2200061 a 4500001000900000100001700039245003000009" + body)
        self.assertEqual(len(ruling_lines(review(export)[1])), 2)
        loaded = accept(export)
        self.assertEqual((loaded.code, loaded.records), (0, wanted))

    def test_the_record_takes_its_place_and_the_rest_is_quarantined(self):
        for rest, code, why in [
            (b"TAPE 7", 1, "no record begins here"),
            (b"\r\n", 0, "only line breaks, blanks or spare terminators"),
        ]:
            ledger = ["0\t108\tsound", f"108\t118\taccepted\t{MENDED_CHANGES}"]
            ledger += [f"226\t{len(rest)}\tquarantined\t{why}", f"{226 + len(rest)}\t108\tsound"]
            self.assertEqual(accept(MOBY + WHALE + rest + MOBY), (code, ledger, [], MOBY + MENDED + MOBY, rest))

    def test_a_stretch_that_is_cut_short_or_has_no_proposal_stays(self):
        short = HEAD + raw("~67026020~1 $aMelville, Herman.~10$aMoby~")
        self.assertEqual(len(ruling_lines(review(short + MOBY)[1])), 1)
        ledger = ["0\t101\tquarantined\tthe record stops before its declared end", "101\t108\tsound"]
        self.assertEqual(accept(short + MOBY), (1, ledger, [], MOBY, short))
        self.assertEqual(accept(b"TAPE 7"), (1, ["0\t6\tquarantined\tno record begins here"], [], b"", b"TAPE 7"))

    def test_a_tie_stays_for_a_person_to_decide(self):
        tied = MOBY.replace(raw("20^1"), raw("201^"))
        self.assertEqual(accept(tied), (1, ["0\t108\tquarantined\ttwo repairs fit equally well"], [], b"", tied))
        self.assertEqual(accept(tied, "0 108 61+8 69+22 92+14").records, MOBY)

    def test_a_ruling_goes_before_the_proposal(self):
        ruled = raw("00118nam a2200061 a 4500001000900000100003000026245001700009") + WHALE[60:]
        loaded = accept(WHALE * 2, "0 118 61+8 87+29 70+16\n")
        self.assertEqual((loaded.code, loaded.errors, loaded.records), (0, [], ruled + MENDED))
        self.assertEqual(verdicts(loaded), ["reviewed", "accepted"])

    def test_a_ruling_that_is_refused_holds_the_proposal_back(self):
        ledger = [load(WHALE).ledger[0], f"118\t118\taccepted\t{MENDED_CHANGES}"]
        errors = ["loader: sheet: line 1: some of the covered text is in no range"]
        self.assertEqual(accept(WHALE * 2, "0 118 61+8 70+15 87+29\n"), (1, ledger, errors, MENDED, WHALE))

    def test_a_ruling_with_no_finding_holds_nothing_back(self):
        loaded = accept(WHALE * 2, "1 118 61+8\n")
        errors = ["loader: sheet: line 1: no finding begins at its offset"]
        self.assertEqual((loaded.code, loaded.errors, loaded.records), (1, errors, MENDED * 2))

    def test_a_bad_sheet_makes_no_file(self):
        self.assertEqual(accept(WHALE, "0 118 seventy\n")._replace(errors=None), (2, [], None, None, None))

    def test_wrong_arguments_print_the_usage_and_make_no_file(self):
        for line in [
            "--accept --review export",
            "--accept --review export records quarantine",
            "--accept export records",
            "--accept",
            "--accept export records quarantine sheet more",
            "--accept export records --review",
            "--review --accept",
            "--review --accept export",
        ]:
            run, made = run_loader({"export": WHALE, "sheet": b""}, *line.split())
            self.assertEqual((run.returncode, run.stdout, run.stderr[:7], made), (2, "", "usage: ", {}), line)


def first_proposals(sheet):
    """Returns the ruling line that the sheet shows first for each offset."""
    return {int(line.split()[0]): line for line in reversed(ruling_lines(sheet))}


Field = collections.namedtuple("Field", "start end length text")


def proposed_fields(original, line):
    """Returns a ruling line's fields as they're stored, with the lengths that their entries declare."""
    fields = []
    for index, word in enumerate(line.split()[2:]):
        start, size = map(int, word.split("+"))
        digits = original[27 + 12 * index : 31 + 12 * index]
        text = original[start : start + size].translate(None, FT + RT)
        fields.append(Field(start, start + size, int(digits) if digits.isdigit() else -1, text))
    return sorted(fields)


def trades_lengths(fields):
    declared, actual = [field.length for field in fields], [len(field.text) + 1 for field in fields]
    return declared != actual and sorted(declared) == sorted(actual)


def has_whole_last_field(covered, fields):
    *others, last = fields
    if re.fullmatch(rb"(?s).*\x1e.*|.*[^\x1d].*\x1d", covered[last.end :]):
        return True
    text = last.text.rstrip(b"\0\t\n\r\x1a ")
    if any(characters_in(field.text) + 1 == field.length != len(field.text) + 1 for field in others):
        return characters_in(text) + 1 == last.length
    return len(text) + 1 == last.length


def characters_in(text):
    return sum(byte & 0xC0 != 0x80 for byte in text)


def is_held_back(original, line):
    fields = proposed_fields(original, line)
    return trades_lengths(fields) or not has_whole_last_field(original[: int(line.split()[1])], fields)


def records_at(loaded):
    """Returns the ledger line and the record at each offset that has one."""
    lines = [line for line in loaded.ledger if "\tquarantined\t" not in line]
    return {int(line.split("\t")[0]): (line, data) for line, data in zip(lines, loaded.records.split(RT))}


class BulkTest(unittest.TestCase):
    def test_each_record_that_was_recoded_to_latin_1_is_restored(self):
        export, wanted = recoded_to_latin_1(random.Random(7), 1000)
        loaded = accept(export)
        self.assertEqual((loaded.code, loaded.quarantine), (0, b""))
        self.assertGreater(verdicts(loaded).count("accepted"), 500)
        self.assertTrue(loaded.records == wanted)

    def test_recoded_records_with_a_pair_for_each_terminator_are_restored_as_with_line_feeds(self):
        export, wanted = recoded_to_latin_1(random.Random(10), 5000)
        lone = accept(export.replace(FT, b"\n"))
        self.assertGreater(lone.records.count(RT), 4900)
        self.assertLessEqual(set(lone.records.split(RT)), set(bytes(wanted).split(RT)))
        for pair in b"\r\n", FT + b"\n":
            self.assertTrue(accept(export.replace(FT, pair)).records == lone.records)

    def assert_is_left(self, export):
        for loaded in load(export), accept(export):
            self.assertTrue((loaded.code, loaded.records, loaded.quarantine) == (1, b"", export))

    def test_no_record_that_was_cut_in_its_last_field_and_padded_is_loaded(self):
        rng = random.Random(11)
        export = bytearray()
        for _ in range(5000):
            data = record(random_fields(rng))
            export += data[: rng.randrange(data[:-2].rindex(FT) + 1, len(data) - 3)] + rng.choice([b"\0", b" "]) * 200
        self.assert_is_left(export)

    def test_no_record_whose_leader_lost_its_start_is_loaded_after_one_that_was_cut(self):
        rng = random.Random(12)
        export = bytearray()
        for _ in range(5000):
            first, second = record(random_fields(rng)), record(random_fields(rng))
            export += first[: first[:-2].rindex(FT) + 1] + b"red"[: rng.randint(0, 3)] + second[rng.randint(5, 7) :]
        self.assert_is_left(export)

    def test_accepting_is_like_choosing_first_proposals_and_changes_no_other_record(self):
        rng = random.Random(9)
        export = b"".join(rng.choice([b"", record(random_fields(rng))]) + heavily_damaged(rng) for _ in range(3000))
        sheet = review(export)[1]
        firsts = first_proposals(sheet)
        rulings = {offset: mistaken(rng, line) for offset, line in firsts.items() if rng.random() < 0.2}
        loaded = accept(export, "\n".join(rulings.values()))
        counts = collections.Counter(verdicts(loaded))
        self.assertTrue(len(counts) == 5 and min(*counts.values(), len(loaded.errors)) > 30, counts)

        found = records_at(loaded)
        accepted = {offset for offset, (line, _) in found.items() if "\taccepted\t" in line}
        others = {offset: kept for offset, kept in found.items() if offset not in accepted}
        self.assertTrue(others == records_at(load(export, "\n".join(rulings.values()))))

        chosen = load(export, "\n".join([*rulings.values(), *(firsts[offset] for offset in accepted)]))
        ledger = [line.replace("\taccepted\t", "\treviewed\t") for line in loaded.ledger]
        self.assertTrue(loaded._replace(ledger=ledger) == chosen)

        # A stretch with no field terminator is also held back if text would cross the line feeds that stand for
        # them. The library's own tests cover that, so here it may be accepted or not.
        for offset, size, why in re.findall(r"^# Offset (\d+), size (\d+): (.*)", sheet, re.MULTILINE):
            offset, size = int(offset), int(size)
            original = export[offset : offset + size]
            if offset in rulings or offset not in firsts or why.startswith(LEFT_TO_A_PERSON):
                self.assertNotIn(offset, accepted)
            elif is_held_back(original, firsts[offset]):
                self.assertNotIn(offset, accepted)
            elif FT in original:
                self.assertIn(offset, accepted)

    def test_the_largest_records(self):
        loaded = accept((LONGEST + MOST).replace(FT, b"\n\r") + MOST_TIED)
        self.assertEqual((loaded.code, verdicts(loaded)), (1, ["accepted", "accepted", "quarantined"]))
        self.assertTrue((loaded.records, loaded.quarantine) == (LONGEST + MOST, MOST_TIED))

        self.assert_is_left(LONGEST[:-900] + MOST[6:] + MOST[:-5] + bytes(999) + b"00000" + LONGEST[5:])
        self.assert_is_left(MOST_TIED.replace(FT, b"\r\n"))


if __name__ == "__main__":
    unittest.main()
