"""Runs the built loader, whose path is in LOADER, on exports that are written here."""

import os
import pathlib
import random
import subprocess
import tempfile
import unittest

from catalog import DAMAGES, FT, RT, blank_directory, characters, fields_of, random_fields, record
from catalog import sharing_terminator

ODE = record([(b"001", b"id1"), (b"245", b"10\x1faOde")])


class LoaderTest(unittest.TestCase):
    def setUp(self):
        folder = tempfile.TemporaryDirectory()
        self.addCleanup(folder.cleanup)
        self.folder = pathlib.Path(folder.name)

    def run_loader(self, *arguments):
        command = [os.environ["LOADER"], *arguments]
        return subprocess.run(command, cwd=self.folder, capture_output=True, text=True, timeout=120)

    def load(self, export):
        """Returns the exit code, the ledger's lines, the records and the quarantined bytes."""
        for path in self.folder.iterdir():
            path.unlink()
        (self.folder / "export").write_bytes(export)
        run = self.run_loader("export", "records", "quarantine")
        self.assertEqual(run.stderr, "")
        files = [(self.folder / name).read_bytes() for name in ("records", "quarantine")]
        return run.returncode, run.stdout.splitlines(), *files

    def test_records_are_parted_from_damage(self):
        ledger = ["0\t62\tsound", "62\t4\tquarantined\tno record begins here", "66\t62\tsound"]
        self.assertEqual(self.load(ODE + b"junk" + ODE), (1, ledger, ODE * 2, b"junk"))

    def test_a_repaired_record_is_loaded(self):
        changes = "record_length=0 base_address=0 field_lengths=0 field_positions=0 terminators=1"
        self.assertEqual(self.load(ODE[:-1]), (0, [f"0\t61\trepaired\t{changes}"], ODE, b""))

    def test_line_breaks_need_no_review(self):
        code, _, records, quarantine = self.load((ODE + b"\r\n") * 3)
        self.assertEqual((code, records, quarantine), (0, ODE * 3, b"\r\n" * 3))

    def test_a_title_among_blanks_needs_review(self):
        moby = record([(b"001", b"67026020"), (b"100", b"1 \x1faMelville, Herman."), (b"245", b"10\x1faMoby Dick.")])
        scrap = b" " * 40 + b"10\x1faTypee." + FT + RT
        ledger = ["0\t108\tsound", "108\t52\tquarantined\tno record begins here", "160\t108\tsound"]
        self.assertEqual(self.load(moby + scrap + moby), (1, ledger, moby * 2, scrap))

    def test_no_file_is_overwritten(self):
        (self.folder / "export").write_bytes(ODE)
        self.assertEqual(self.run_loader("export", "export", "quarantine").returncode, 2)
        self.assertEqual((self.folder / "export").read_bytes(), ODE)

    def test_an_export_that_cannot_be_read_is_trouble(self):
        self.assertEqual(self.run_loader("missing", "records", "quarantine").returncode, 2)
        self.assertEqual(self.run_loader(".", "records", "quarantine").returncode, 2)
        self.assertEqual(self.run_loader().returncode, 2)

    def test_one_kind_of_damage_is_always_put_right(self):
        rng = random.Random(1)
        export, wanted = bytearray(), bytearray()
        for _ in range(20_000):
            fields = random_fields(rng)
            damage = rng.choice([None, *DAMAGES])
            data = bytearray(record(fields, len if damage else characters))
            if damage:
                damage(rng, data, len(fields))
            export += data
            wanted += record(fields)
        code, _, records, quarantine = self.load(export)
        self.assertEqual((code, quarantine), (0, b""))
        self.assertTrue(records == wanted)

    def test_an_export_that_shares_each_last_terminator_needs_no_review(self):
        rng = random.Random(4)
        export, wanted = bytearray(), bytearray()
        for _ in range(20_000):
            fields = random_fields(rng)
            order = rng.choice([None, rng.sample(range(len(fields)), len(fields))])
            export += sharing_terminator(record(fields, rng.choice([len, characters]), order))
            export += rng.choice([b"", b"\r\n"])
            wanted += record(fields, order=order)
        code, _, records, _ = self.load(export)
        self.assertEqual(code, 0)
        self.assertTrue(records == wanted)

    def test_fields_stored_out_of_order_keep_their_tags_and_tabs(self):
        rng = random.Random(5)
        export, wanted, tied = bytearray(), bytearray(), bytearray()
        for _ in range(10_000):
            fields = [(tag, text.replace(b"e ", b"e\t")) for tag, text in random_fields(rng)]
            sound = record(fields, order=rng.sample(range(len(fields)), len(fields)))
            data = bytearray(sound)

            # NOTES.md says that the order can't be known once the directory is blank.
            rng.choice([damage for damage in DAMAGES if damage is not blank_directory])(rng, data, len(fields))

            # If the damage gives two entries the same numbers, either could own that field. In one
            # more record, 001 and 003 both say that they're first, and the two orders cost the same.
            numbers = {bytes(data[at + 3 : at + 12]) for at in range(24, 24 + 12 * len(fields), 12)}
            if len(numbers) < len(fields) or len(export) == 470_494:
                tied += data
            else:
                wanted += sound
            export += data
        _, _, records, quarantine = self.load(export)
        self.assertTrue(tied and quarantine == tied)
        self.assertTrue(records == wanted)

    def test_line_feeds_for_terminators_are_put_right_though_a_field_has_changed_size(self):
        rng = random.Random(6)
        export, wanted, cut_short = bytearray(), bytearray(), []
        for _ in range(20_000):
            fields = random_fields(rng)
            base = 25 + 12 * len(fields)
            head = record(fields)[:base]
            index = rng.randrange(len(fields))
            tag, text = fields[index]
            fields[index] = tag, rng.choice([text[:-1], text + b"."])
            ending = rng.choice([RT, RT + b"\n", RT + b"\r\n", b"\n", b""])
            data = (head + record(fields)[base:-1]).replace(FT, b"\n") + ending
            if index == len(fields) - 1 and len(fields[index][1]) < len(text) and RT not in ending:
                cut_short.append(f"{len(export)}\t{len(data)}\tquarantined\tthe record stops before its declared end")
            else:
                wanted += record(fields)
            export += data
        code, ledger, records, _ = self.load(export)
        self.assertEqual(code, 1)
        self.assertEqual([line for line in ledger if "quarantined" in line and "only line" not in line], cut_short)
        self.assertTrue(records == wanted)

    def test_heavy_damage_costs_no_text_and_no_sound_record(self):
        rng = random.Random(2)
        export, sound_at = bytearray(), {}
        for _ in range(20_000):
            fields = random_fields(rng)
            order = rng.choice([None, rng.sample(range(len(fields)), len(fields))])
            data = bytearray(record(fields, rng.choice([len, characters]), order))
            for damage in rng.choices(DAMAGES, k=rng.randrange(4)):
                damage(rng, data, len(fields))
            if rng.random() < 0.3:
                at = rng.randrange(len(data))
                data[at : at + rng.choice([0, 1, 12, 9999])] = rng.randbytes(rng.randrange(4))
            if fields_of(bytes(data)):
                sound_at[len(export)] = len(data)
            export += data

        _, ledger, records, quarantine = self.load(export)
        records = iter(records.split(RT))
        done, quarantined = 0, bytearray()
        for line in ledger:
            offset, size, verdict = line.split("\t")[:3]
            self.assertEqual(int(offset), done)
            original = export[done : done + int(size)]
            if verdict == "quarantined":
                quarantined += original
            elif verdict == "sound":
                self.assertEqual(next(records) + RT, original)
                self.assertIsNotNone(fields_of(bytes(original)))
                self.assertEqual(sound_at.pop(done, len(original)), len(original))
            else:
                self.check_repair(original, next(records) + RT)
            done += len(original)
        self.assertEqual((done, sound_at, quarantined), (len(export), {}, quarantine))

    def check_repair(self, original, repaired):
        fields = fields_of(repaired)
        end = 24 + 12 * len(fields)
        for at in [*range(5, 12), *range(17, 24), *(at for at in range(24, end) if at % 12 < 3)]:
            self.assertEqual(repaired[at], original[at])

        # Between the fields there may be terminators, and one control character in place of one.
        rest = original[end:].replace(FT, b"").replace(RT, b"")
        for _, text in fields:
            if not rest.startswith(text):
                self.assertLess(rest[0], 0x1F)
                rest = rest[1:]
            self.assertTrue(rest.startswith(text))
            rest = rest[len(text) :]
        self.assertTrue(len(rest) <= 1 and rest < b"\x1f")

    def test_the_largest_records(self):
        longest = [(b"505", b"0 \x1fa" + b"x" * size) for size in [9994] * 9 + [9857]]
        most = [(b"952", f"  \x1faé{number}".encode()) for number in range(4300)]
        self.assertEqual(len(record(longest)), 99_999)
        for fields in longest, most:
            sound = record(fields)
            damaged = [record(fields, characters), sound.replace(FT, b""), sound[:-9] + FT + sound[-9:]]
            damaged += [sharing_terminator(sound), sharing_terminator(record(fields, characters))]
            damaged += [sound.replace(FT, b"\n"), (b"00000" + record(fields, characters)[5:]).replace(FT, b"\n")]
            damaged += [sound.replace(FT, b"\r\n"), (b"00000" + sound[5:]).replace(FT, FT + b"\n")]
            self.assertTrue(self.load(sound + b"".join(damaged))[2] == sound * 10)

        # The second has 99,999 bytes and says so, which leaves no room for one more terminator.
        outgrown = record(longest)[:-2] + b"x" + FT + RT
        full = record(longest).replace(b"5059862", b"5059863")[:-2] + b"x" + RT
        for too_long in outgrown, full, outgrown.replace(FT, b"\n"):
            _, ledger, records, _ = self.load(too_long + ODE)
            self.assertIn("longer than MARC's digits can say", ledger[0])
            self.assertEqual(records, ODE)

    def test_a_record_made_to_stall_the_search_is_given_up_on(self):
        rng = random.Random(3)
        entries = b"".join(b"245%04d%05d" % (rng.randrange(9999), rng.randrange(99999)) for _ in range(4000))
        tangle = b"00000nam a2248025 a 4500" + entries + FT + bytes(rng.choices(b"aa" + FT, k=80_000)) + RT
        _, ledger, records, _ = self.load(tangle + ODE)
        self.assertIn("too many possible repairs", ledger[0])
        self.assertEqual(records, ODE)


if __name__ == "__main__":
    unittest.main()
