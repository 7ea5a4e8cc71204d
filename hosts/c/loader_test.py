"""Tests a plain load, with no rulings and no --accept."""

import random
import unittest

from catalog import DAMAGES, FT, RT, blank_directory, characters, fields_of, random_fields, record
from catalog import sharing_terminator
from harness import load, run_loader
from samples import LONGEST, LONGEST_FIELDS, MOBY, ODE


def is_tied(data, order):
    """Says whether one spoiled number has left the directory with two orders that fit equally well."""
    entries = [bytes(data[at : at + 12]) for at in range(24, 24 + 12 * len(order), 12)]

    # If two entries have the same numbers, either could own that field.
    if len({entry[3:] for entry in entries}) < len(entries):
        return True

    # If just the first two fields are exchanged, and both say they're first, the directory's own order costs the same.
    return order == [1, 0, *range(2, len(order))] and entries[0][7:] == entries[1][7:]


class LoaderTest(unittest.TestCase):
    def test_records_are_parted_from_damage(self):
        ledger = ["0\t62\tsound", "62\t4\tquarantined\tno record begins here", "66\t62\tsound"]
        self.assertEqual(load(ODE + b"junk" + ODE), (1, ledger, [], ODE * 2, b"junk"))

    def test_a_repaired_record_is_loaded(self):
        changes = "record_length=0 base_address=0 field_lengths=0 field_positions=0 terminators=1"
        self.assertEqual(load(ODE[:-1]), (0, [f"0\t61\trepaired\t{changes}"], [], ODE, b""))

    def test_line_breaks_need_no_review(self):
        loaded = load((ODE + b"\r\n") * 3)
        self.assertEqual((loaded.code, loaded.records, loaded.quarantine), (0, ODE * 3, b"\r\n" * 3))

    def test_a_title_among_blanks_needs_review(self):
        scrap = b" " * 40 + b"10\x1faTypee." + FT + RT
        ledger = ["0\t108\tsound", "108\t52\tquarantined\tno record begins here", "160\t108\tsound"]
        self.assertEqual(load(MOBY + scrap + MOBY), (1, ledger, [], MOBY * 2, scrap))

    def test_no_file_is_overwritten(self):
        run, made = run_loader({"export": ODE}, "export", "export", "quarantine")
        self.assertEqual((run.returncode, made), (2, {}))

    def test_an_export_that_cannot_be_read_is_trouble(self):
        for arguments in ["missing", "records", "quarantine"], [".", "records", "quarantine"], []:
            run, _ = run_loader({}, *arguments)
            self.assertEqual(run.returncode, 2)

    def test_one_kind_of_damage_is_always_put_right(self):
        rng = random.Random(1)
        export, wanted = bytearray(), bytearray()
        for _ in range(20_000):
            fields = random_fields(rng)
            damage = rng.choice([None, *DAMAGES])
            data = bytearray(record(fields, len if damage else characters))
            if damage:
                damage(rng, data, len(fields))
            export += data
            wanted += record(fields)
        loaded = load(export)
        self.assertEqual((loaded.code, loaded.quarantine), (0, b""))
        self.assertTrue(loaded.records == wanted)

    def test_an_export_that_shares_each_last_terminator_needs_no_review(self):
        rng = random.Random(4)
        export, wanted = bytearray(), bytearray()
        for _ in range(20_000):
            fields = random_fields(rng)
            order = rng.choice([None, rng.sample(range(len(fields)), len(fields))])
            export += sharing_terminator(record(fields, rng.choice([len, characters]), order))
            export += rng.choice([b"", b"\r\n"])
            wanted += record(fields, order=order)
        loaded = load(export)
        self.assertEqual(loaded.code, 0)
        self.assertTrue(loaded.records == wanted)

    def test_fields_stored_out_of_order_keep_their_tags_and_tabs(self):
        rng = random.Random(5)
        export, wanted, tied = bytearray(), bytearray(), bytearray()
        for _ in range(10_000):
            fields = [(tag, text.replace(b"e ", b"e\t")) for tag, text in random_fields(rng)]
            order = rng.sample(range(len(fields)), len(fields))
            sound = record(fields, order=order)
            data = bytearray(sound)

            # Once the directory is blank, nothing says what the order was.
            rng.choice([damage for damage in DAMAGES if damage is not blank_directory])(rng, data, len(fields))
            if is_tied(data, order):
                tied += data
            else:
                wanted += sound
            export += data
        loaded = load(export)
        self.assertTrue(tied and loaded.quarantine == tied)
        self.assertTrue(loaded.records == wanted)

    def test_line_feeds_for_terminators_are_put_right_though_a_field_has_changed_size(self):
        rng = random.Random(6)
        export, wanted, cut_short = bytearray(), bytearray(), []
        for _ in range(20_000):
            fields = random_fields(rng)
            base = 25 + 12 * len(fields)
            head = record(fields)[:base]
            index = rng.randrange(len(fields))
            tag, text = fields[index]
            fields[index] = tag, rng.choice([text[:-1], text + b"."])
            ending = rng.choice([RT, RT + b"\n", RT + b"\r\n", b"\n", b""])
            data = (head + record(fields)[base:-1]).replace(FT, b"\n") + ending
            if index == len(fields) - 1 and len(fields[index][1]) < len(text) and RT not in ending:
                cut_short.append(f"{len(export)}\t{len(data)}\tquarantined\tthe record stops before its declared end")
            else:
                wanted += record(fields)
            export += data
        loaded = load(export)
        self.assertEqual(loaded.code, 1)
        self.assertEqual([line for line in loaded.ledger if "quarantined" in line and "only line" not in line], cut_short)
        self.assertTrue(loaded.records == wanted)

    def test_heavy_damage_costs_no_text_and_no_sound_record(self):
        rng = random.Random(2)
        export, sound_at = bytearray(), {}
        for _ in range(20_000):
            fields = random_fields(rng)
            order = rng.choice([None, rng.sample(range(len(fields)), len(fields))])
            data = bytearray(record(fields, rng.choice([len, characters]), order))
            for damage in rng.choices(DAMAGES, k=rng.randrange(4)):
                damage(rng, data, len(fields))
            if rng.random() < 0.3:
                at = rng.randrange(len(data))
                data[at : at + rng.choice([0, 1, 12, 9999])] = rng.randbytes(rng.randrange(4))
            if fields_of(bytes(data)):
                sound_at[len(export)] = len(data)
            export += data

        loaded = load(export)
        records = iter(loaded.records.split(RT))
        done, quarantined = 0, bytearray()
        for line in loaded.ledger:
            offset, size, verdict = line.split("\t")[:3]
            self.assertEqual(int(offset), done)
            original = export[done : done + int(size)]
            if verdict == "quarantined":
                quarantined += original
            elif verdict == "sound":
                self.assertEqual(next(records) + RT, original)
                self.assertIsNotNone(fields_of(bytes(original)))
                self.assertEqual(sound_at.pop(done, len(original)), len(original))
            else:
                self.check_repair(original, next(records) + RT)
            done += len(original)
        self.assertEqual((done, sound_at, quarantined), (len(export), {}, loaded.quarantine))

    def check_repair(self, original, repaired):
        fields = fields_of(repaired)
        end = 24 + 12 * len(fields)
        for at in [*range(5, 12), *range(17, 24), *(at for at in range(24, end) if at % 12 < 3)]:
            self.assertEqual(repaired[at], original[at])

        # Between the fields there may be terminators, and one control character in place of one.
        rest = original[end:].replace(FT, b"").replace(RT, b"")
        for _, text in fields:
            if not rest.startswith(text):
                self.assertLess(rest[0], 0x1F)
                rest = rest[1:]
            self.assertTrue(rest.startswith(text))
            rest = rest[len(text) :]
        self.assertTrue(len(rest) <= 1 and rest < b"\x1f")

    def test_the_largest_records(self):
        numbered = [(b"952", f"  \x1faé{number}".encode()) for number in range(4300)]
        self.assertEqual(len(LONGEST), 99_999)
        for fields in LONGEST_FIELDS, numbered:
            sound = record(fields)
            damaged = [record(fields, characters), sound.replace(FT, b""), sound[:-9] + FT + sound[-9:]]
            damaged += [sharing_terminator(sound), sharing_terminator(record(fields, characters))]
            damaged += [sound.replace(FT, b"\n"), (b"00000" + record(fields, characters)[5:]).replace(FT, b"\n")]
            damaged += [sound.replace(FT, b"\r\n"), (b"00000" + sound[5:]).replace(FT, FT + b"\n")]
            self.assertTrue(load(sound + b"".join(damaged)).records == sound * 10)

        # The second has 99,999 bytes and says so, which leaves no room for one more terminator.
        outgrown = LONGEST[:-2] + b"x" + FT + RT
        full = LONGEST.replace(b"5059862", b"5059863")[:-2] + b"x" + RT
        for too_long in outgrown, full, outgrown.replace(FT, b"\n"):
            loaded = load(too_long + ODE)
            self.assertIn("longer than MARC's digits can say", loaded.ledger[0])
            self.assertEqual(loaded.records, ODE)

    def test_a_record_made_to_stall_the_search_is_given_up_on(self):
        rng = random.Random(3)
        entries = b"".join(b"245%04d%05d" % (rng.randrange(9999), rng.randrange(99999)) for _ in range(4000))
        tangle = b"00000nam a2248025 a 4500" + entries + FT + bytes(rng.choices(b"aa" + FT, k=80_000)) + RT
        loaded = load(tangle + ODE)
        self.assertIn("too many possible repairs", loaded.ledger[0])
        self.assertEqual(loaded.records, ODE)


if __name__ == "__main__":
    unittest.main()
