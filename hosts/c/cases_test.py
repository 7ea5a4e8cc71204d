"""Tests the exact answers for some small exports. Each is the same with --accept, unless its test says otherwise."""

import unittest

from harness import accept, load, review, ruling_lines, verdicts
from samples import HEAD, MENDED, MENDED_CHANGES, MOBY, raw

# The first was cut short in its title, and the second has lost its leader's length.
THE_RED = HEAD + raw("^67026020^1 $aMelville, Herman.^10$aThe red")
NO_LENGTH = b"00000" + MOBY[5:]

CUT_SHORT = "quarantined\tthe record stops before its declared end"
UNSURE_LEADER = "quarantined\tit follows a record that was cut short, and its leader may hold that record's text"


class CasesTest(unittest.TestCase):
    def load_both_ways(self, export, sheet=None):
        loaded = load(export, sheet)
        self.assertEqual(accept(export, sheet), loaded)
        return loaded

    def test_an_empty_export_gives_two_empty_files_and_an_empty_sheet(self):
        self.assertEqual(self.load_both_ways(b""), (0, [], [], b"", b""))
        self.assertEqual(review(b""), (0, ""))

    def test_an_edited_record_with_pairs_is_only_loaded_by_accept_and_its_junk_stays(self):
        export = HEAD + raw("%~67026020%~1 $aMelville, H.%~10$aMoby Dick; or, The whale.%~]TAPE 7")
        ledger = ["0\t128\tquarantined\tthe directory describes other text, so two records may have run together"]
        self.assertEqual(load(export), (1, ledger, [], b"", export))
        self.assertEqual(ruling_lines(review(export)[1]), ["0 122 62+8 72+16 90+29"])

        changes = MENDED_CHANGES.replace("terminators=0", "terminators=1")
        ledger = [f"0\t122\taccepted\t{changes}", "122\t6\tquarantined\tno record begins here"]
        self.assertEqual(accept(export), (1, ledger, [], MENDED, b"TAPE 7"))

    def test_a_pair_that_has_moved_makes_a_tie_with_both_rulings_on_the_sheet(self):
        export = HEAD + raw("%~670260201%~ $aMelville, Herman.%~10$aMoby Dick.%~]")
        ledger = ["0\t112\tquarantined\ttwo repairs fit equally well"]
        self.assertEqual(self.load_both_ways(export), (1, ledger, [], b"", export))
        self.assertEqual(ruling_lines(review(export)[1]), ["0 112 62+9 73+20 95+14", "0 112 62+8 70+23 95+14"])

    def test_only_the_leader_that_directly_follows_a_cut_is_doubted(self):
        changes = "record_length=1 base_address=0 field_lengths=0 field_positions=0 terminators=0"
        ledger = [f"0\t103\t{CUT_SHORT}", f"103\t108\t{UNSURE_LEADER}", f"211\t108\trepaired\t{changes}"]
        self.assertEqual(self.load_both_ways(THE_RED + NO_LENGTH * 2), (1, ledger, [], MOBY, THE_RED + NO_LENGTH))

    def test_a_ruling_on_a_cut_record_leaves_the_next_leader_in_doubt_until_it_has_its_own(self):
        export, first = THE_RED + NO_LENGTH, "0 103 61+8 70+21 92+11\n"
        ruled = raw("00105nam a2200061 a 4500001000900000100002200009245001200031")
        ruled += raw("^67026020^1 $aMelville, Herman.^10$aThe red^]")
        loaded = self.load_both_ways(export, first)
        self.assertEqual((loaded.code, loaded.errors, loaded.records, loaded.quarantine), (1, [], ruled, NO_LENGTH))
        self.assertEqual(loaded.ledger[1:], [f"103\t108\t{UNSURE_LEADER}"])

        loaded = self.load_both_ways(export, first + "103 108 61+8 70+21 92+14\n")
        self.assertEqual((loaded.code, loaded.errors, loaded.records, loaded.quarantine), (0, [], ruled + MOBY, b""))
        self.assertEqual(verdicts(loaded), ["reviewed", "reviewed"])

    def test_a_record_with_pairs_whose_length_agrees_with_its_directory_is_repaired_after_a_cut(self):
        export = THE_RED + HEAD + raw("%~67026020%~1 $aMelville, Herman%~10$aMoby Dick.%~]")
        repaired = raw("00107nam a2200061 a 4500001000900000100002100009245001500030")
        repaired += raw("^67026020^1 $aMelville, Herman^10$aMoby Dick.^]")
        changes = "record_length=1 base_address=0 field_lengths=1 field_positions=1 terminators=1"
        ledger = [f"0\t103\t{CUT_SHORT}", f"103\t111\trepaired\t{changes}"]
        self.assertEqual(self.load_both_ways(export), (1, ledger, [], repaired, THE_RED))

    def test_an_unclosed_last_field_that_ends_in_a_blank_takes_a_ruling(self):
        export = raw("00073nam a2200049 a 4500245001500000008000800015^10$aMoby Dick.^850101 ")
        self.assertEqual(self.load_both_ways(export), (1, [f"0\t71\t{CUT_SHORT}"], [], b"", export))
        loaded = self.load_both_ways(export, "0 71 49+14 64+7\n")
        self.assertEqual((loaded.code, loaded.errors, loaded.records), (0, [], export + raw("^]")))
        self.assertEqual((verdicts(loaded), loaded.quarantine), (["reviewed"], b""))


if __name__ == "__main__":
    unittest.main()
