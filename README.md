# Catalog Record Salvager

A library for C programs that pulls catalog records out of damaged MARC exports. Your loader keeps the files and the database, and pushes the bytes. The library weighs each record's declared lengths, directory and terminators against one another, and hands back every stretch of the export as one of these:

| Verdict | What you get |
|-|-|
| sound | The record, byte for byte |
| repaired | A record with new lengths, positions or terminators, a summary of what changed, and the original |
| quarantined | The original bytes, and a reason from [src/reason.stet](src/reason.stet) |

## Try it

    stet release salvager.stet --lib c -o out
    cc -O2 -iquote out hosts/c/loader.c out/libsalvager.a -pthread -o out/loader

    printf 'TAPE 7' > out/export.mrc
    printf '00041nam a2200037 a 4500001000300000\036id\036\035' >> out/export.mrc
    printf '00041nam a2200037 a 4500001000300000\036\303\251d\036' >> out/export.mrc
    out/loader out/export.mrc out/records.mrc out/quarantine.bin

The loader writes two new files, and prints each stretch's offset, size and verdict:

    0	6	quarantined	no record begins here
    6	41	sound
    47	41	repaired	record_length=1 base_address=0 field_lengths=1 field_positions=0 terminators=1

It exits with 0 if there's nothing but padding in quarantine, 1 if there's something to review, and 2 if it couldn't read or write a file. It never overwrites one.

## Review what's quarantined

    printf '00056nam a2200049 a 4500001000300000003000300003\036id123\036WXYZ\036\035' > out/edited.mrc
    out/loader --review out/edited.mrc > out/sheet.txt

That makes no file of its own, and exits as a load would. The sheet has each quarantined stretch but padding:

    # Offset 0, size 61: the directory describes other text, so two records may have run together
    #0 61 49+5 55+4
    #   49+5 001 "id123"
    #   55+4 003 "WXYZ"

A line with a digit after its `#` is a proposed ruling, `OFFSET COVERED START+SIZE ...`. It says how many of the stretch's first bytes the record covers, and where each entry's field lies in the stretch, in the directory's order. The repairs that fit best come first, up to eight, and then the plain reading, which just cuts at terminators and line breaks. With no proposal, the sheet shows each run of text and its range, so that you can write a ruling yourself. Control characters, and bytes that aren't UTF-8, are shown like `<1f>`.

Remove the `#` from each ruling that you choose, and load the export again with the sheet:

    sed 's/^#0 /0 /' out/sheet.txt > out/rulings.txt
    out/loader out/edited.mrc out/ruled.mrc out/left.bin out/rulings.txt

A ruled record takes its place among the others, and its ledger line says `reviewed`. Bytes past those that it covers stay in quarantine. A ruling may overrule a repair, but not a sound record. If one is refused, or no finding begins at its offset, the loader names its line on standard error, carries on without it, and exits with 1. A malformed line, or two rulings for one offset, exits with 2 before any file is made.

## Accept first proposals in bulk

    out/loader --accept out/edited.mrc out/accepted.mrc out/unaccepted.bin

That loads each quarantined stretch by the proposal that the sheet lists first:

    0	61	accepted	record_length=1 base_address=0 field_lengths=2 field_positions=1 terminators=0

**Nobody looks at these records, and `--accept` can load two records that ran together as one.** It can also put text under the wrong tag. Try `--review` on an export first, and keep the export and the ledger.

Bytes past those that the proposal covers stay in quarantine. So does a stretch, with its usual ledger line, if:

- it has no proposal
- its reason is that the record stops before its declared end, that its fields seem to be out of order, or that its leader may hold the text of the record before
- the field that's stored last may be cut short, whatever the reason. It has to be closed by a field terminator, or by a line feed or the like and then the record terminator, or else have just its declared length, padding aside. That's counted in characters if another field fits only in characters.
- its fields have their declared lengths until the text stops, and the directory lists more
- its fields have just the entries' lengths, but in another order than the proposal gives
- two repairs fit it equally well, or its lengths fit two ends, since a person has to decide that
- it has a line feed, or the like, for each field terminator, and the proposal would move text across one or keep one in a field
- a ruling line has its offset, even one that's refused

A reviewer's ruling can still load any of those. A sheet of rulings may follow the other files, and the exit codes mean the same. `--accept` comes first, and can't be used with `--review`.

## Call it

[hosts/c/loader.c](hosts/c/loader.c) is a whole caller to start from, and out/salvager.h describes each type.

1. Make a salvager for each export, with `salvager_Salvager_new`. Use it from one thread at a time.
2. Give it bytes with `salvager_Salvager_push`, in pieces of any size.
3. After each push, call `salvager_Salvager_next` until it gives none. Free each finding with `salvager_drop_Finding`.
4. At the end, call `salvager_Salvager_finish`, take the remaining findings, and call `salvager_drop_Salvager`.

A review needs only a finding's original, at any later time. `salvager_propose` returns its proposals, each a ruling and its record. `salvager_apply_ruling` returns a ruling's record, its changes and any bytes left over, or else a refusal from [src/rulings.stet](src/rulings.stet). `salvager_text_runs` and `salvager_visible` help to show a stretch. `salvager_accept` takes a whole finding, and returns what `--accept` would load for it, if anything.

Findings trail the pushes by up to `salvager_lookahead` bytes (226 KiB), so a small export gives none until it's finished. Memory doesn't grow with the export: the loader needs about 3 MB for one of 100 MB. It reads sound records at about 300 MB/s, and damaged ones at 10 to 30 MB/s. A record that was made to be slow can take a few seconds, and its proposals as long again. Accepting them weighs it once more.

## How it decides

A field's end has three witnesses: its length, the next field's position, and its terminator. Each way of cutting the record is charged for the clues that it overrules ([src/weights.stet](src/weights.stet)), and the cheapest wins. If two are cheapest, or the winner looks as if it would put text under the wrong tag, join two records or close one early, the record is quarantined. The best fit isn't always the truth, so keep each repair's original. [NOTES.md](NOTES.md) has the details, and the damage that no clue can reveal.

Some old exports close the last field with the record terminator alone, and count that byte in the field's length. Such a record's repair supplies the missing terminator. If it has other damage too, it's weighed as if it had both ([src/closing.stet](src/closing.stet)).

Others have a line feed, or some other control character, in place of every field terminator. If a record has just one for the directory and one for each field, it gets the repair or the reason that it would with real ones, and is never cut anywhere else. But if it has no record terminator and its last field is too short, it's quarantined. With more or fewer, it's only repaired if every field has its declared length ([src/stand_ins.stet](src/stand_ins.stet)).

A record may also have a *pair* for each field terminator: CR LF, or the terminator and a line feed. It's judged as it would be with a lone line feed in each place, except that it's left to a person if a field would then keep one of those ([src/line_breaks.stet](src/line_breaks.stet)).

Three more rules stop a repair that would fit:

- If the fields have just the entries' lengths in bytes, but only in another order than the repair gives, they seem to be out of order.
- If the record terminator alone closes a last field that's too short in characters, and another field fits only in characters, the record was cut short.
- A lost block can end inside a leader, and leave the text before it in the leader's place. So a damaged record that directly follows one that was cut short is only repaired or accepted if its leader's length agrees with its size or its directory, in bytes or characters ([src/leaders.stet](src/leaders.stet)).

## What it can get wrong

[REVIEWS.md](REVIEWS.md) has inputs for most of these. Its bugs 3, 4 and 8 are still there, and the others only within the limits below.

Records that were cut short:

- A cut that's followed by a field terminator, or by a line feed and the record terminator, looks like a hand edit. The record can be repaired or accepted. So can one that has lost a single byte, if the record terminator alone closes its last field.
- A last field that isn't closed passes if it has its declared length, and one that was cut can have that by chance. Junk can make up the missing bytes, even the carriage return of a line break. A length in characters can fit the bytes that are left, if no other field shows that it counts characters.
- `--accept` also leaves some whole records: those whose last field isn't closed, and was edited or recoded, or ends in blanks.
- After a lost block, the end of one record's text can still become the next one's leader by one of these coincidences:
  - The text ends in digits that give the leader a length that agrees. If they're just those that were lost, the record comes out as sound.
  - What's left before those bytes passes for a whole record. It's repaired, or has a last field that `--accept` would take, or a stray leaves it ending in both terminators.
  - What's left has no leader, field terminator or subfield, so it passes for junk.

Text under the wrong tag:

- The rule for fields that are out of order needs every length to be true in bytes. If the lengths count characters, leave out the terminators or predate a recoding, fields that are stored out of order can still trade tags, even where the directory gives their order.
- If a record has lost its positions, or they were added up in the directory's order, that order decides between fields of one length and form. If they were stored the other way around, they trade tags.
- A record that counts characters and has lost a terminator can be cut where its lengths fall in bytes, even inside a character. Text then moves to other tags.
- One that stores a control field last, and has lost its last two terminators, can get the end of its title as its control number. That takes lengths in characters, or a hand edit. The real number is quarantined as junk, and the sheet doesn't show the record.
- With some other two bytes for each terminator, such as LF CR, or with a pair for only some, a line feed or a carriage return can be loaded at the start of each field. So can the line feeds of a record that has one after each field terminator, if it shares its last terminator and its lengths count them.
- `--accept` can leave a line feed in a field if a record has one too many or too few for its terminators. One that has lost its record terminator can count as such, if junk follows it or its last field is empty. If it has lost one line feed and gained another, text moves to the next field.

Other damage that's loaded:

- One field of the wrong size is repaired as a hand edit. Text that was lost inside a field looks the same, and so can two records whose last fields were joined.
- Two records that ran together can be repaired as one even if two fields contradict the directory, more often outside ASCII. `--accept` loads many more.
- Text that was overwritten by NULs, as by a bad sector, is kept as it is, and the record can be called repaired.
- `--accept` loads a record that has lost its leader, if 24 other bytes stand there. The sheet doesn't show a proposal's leader either.
- A leader that's quoted in a field can split a damaged record, and the pieces go to quarantine. A whole record that's quoted without its terminators can come out as a record of its own.

Reviews:

- Some records are quarantined though a person could read them at once. Two entries that both say they're first may tie. A record with line feeds that also shares its last terminator nearly always does, and `--accept` leaves it. So it does a record with pairs that has one in its text too, and other damage.
- A proposal is offered despite the doubts that stopped its repair, so read its fields first. A mistaken ruling can't lose text, but it can put text under the wrong tag.
- A sheet that's saved with only carriage returns for its line breaks is read as one comment, with no warning. `--accept` then loads first proposals in place of its rulings.

## What's proved

These hold for any export of up to 64 PiB. They're about the library, and the C loader is only tested. "Text" is every byte but the control characters, apart from the escape and the subfield delimiter. The claims are in [salvager.stet](salvager.stet), and their terms are defined in [src/rules.stet](src/rules.stet).

Keeping a record's text isn't the same as reading it rightly. Apart from sound records and the two exact restorations below, it's not proved that a record is whole, that it isn't parts of two, or that its text is under the right tags.

Findings:

- Each byte that's pushed comes back in exactly one finding, in order and with its true offset. After `finish`, none is held back.
- The sizes of the pushes make no difference to the findings.
- A stretch is called sound exactly when it begins with a sound record, and then it's that record, byte for byte. No repaired or quarantined stretch swallows the start of a sound record.
- A quarantined stretch is called padding exactly when it holds nothing but NULs, tabs, line feeds, carriage returns, 0x1A, blanks and terminators.
- The library never panics, and each call of `next`, `apply_ruling`, `propose` or `accept` ends. That doesn't cover running out of memory, or how long a call takes.

Repairs:

- A repaired record is sound. It keeps the leader's codes, the tags, and all the text of its stretch, in order.
- Two kinds of record are restored exactly, if their numbers count bytes and they have no other damage. Finding where one begins after other damage is only tested.
  - Its record terminator stands in for its last field terminator. It has to have the usual codes and tags, and no sound record may begin inside it. The next terminator after it, if any, has to be a field terminator that doesn't follow at once, as in a next record.
  - One control character, which it has nowhere else, stands for all its field terminators. That can be any but the escape, the subfield delimiter and the record terminator.
- A record with pairs that's repaired without weighing differs from its original only in those. That every such record is restored is only tested.
- Any other repair fits strictly better than every other reading that was considered, so a tie among those is never repaired. Which readings are considered, and how well each fits, is only tested.
- In such a repair, each tag gets just the bytes that the winning reading gives it, control characters included, less stray terminators. Between fields, only terminators are dropped, and one control character where a field terminator is missing.
- For a record with pairs, those two hold of a copy that has the same text. That the copy just has a lone line feed for each pair is only tested.

Reviews:

- A ruling that isn't refused gives a sound record, with the leader's codes, the tags, and all the covered text, once and in order. Each entry has just its range's bytes, less terminators, and the fields are stored in the order of their starts. The bytes past those covered come back unchanged, and are called padding exactly when they are.
- A ruling is always refused if a sound record begins in its stretch. A refusal for that, for a misplaced range or for text that's left out is always true. The other refusals are only tested, so it's not proved that every good ruling goes through.
- No proposal's ruling is refused, and each gives just the record that's shown with it. No two have the same record. That's because each is tried before it's offered. Which rulings are proposed is only tested.

Accepting in bulk:

- An accepted record is just the first proposal's, so it's sound, and it and the leftover bytes have all the stretch's text. That a stretch is accepted when it should be is only tested.
- No sound or repaired finding is accepted, and no padding.
- No stretch is accepted whose reason is a cut, a tie, the fields' order or a doubtful leader. Giving the right reason, and finding such damage under another, is only tested.
- Whatever the reason, the field that an accepted record stores last is closed, or has at least as many bytes as its entry says, padding aside. That's checked on every call. It's only tested for an empty field and for lengths in characters, and so is whether the proposal has the true last field.
- If a record has one line feed, or the like, for each field terminator, none is left in a field and no text crosses one. That's checked on every call. The check is proved to cover a record that has a true base address, no other control character before its fields, and just one terminator: the record terminator, right after its last line feed. It doesn't cover pairs.

## What's checked or tested

- Three things are checked as a record is weighed. An order that's worked out from lengths is dropped unless it uses each entry once. A winner that would drop anything else between fields is quarantined. So is one that isn't cut at just the line feeds, or the like, that stand for its terminators. It's proved that this check is made of every weighed record that has one for its directory and each field, a true base address, no other control character before its fields, and no terminator but the one after its last field. `next` checks the limit of 64 PiB, and aborts past it.
- That other kinds of damage are repaired at all, and that the search makes up no ties, is only tested. The search is compared with trying every path, on records of up to nine fields in any order.
- 20,000 generated records with one kind of damage each are restored exactly, through the C loader. With heavy damage, a separate parser checks that no text changes and no sound record is lost. No real library's export was at hand to try.
- 10,000 more have their fields shuffled, tabs in their text, and one spoiled number or terminator. All are restored exactly, but for seven ties.
- Generated records whose last field is closed by the record terminator are restored exactly, in any order of fields and with numbers in bytes or characters. With damaged entries, edits or strays in the earlier fields, they get the verdict that they would with both terminators.
- 20,000 generated records with line feeds for terminators, and one field a byte longer or shorter, are restored exactly through the C loader, but for those that may be cut short, which are quarantined. Smaller ones, with each control character and other damage too, get the verdict that they would with real terminators. The rule for more or fewer is only tested.
- In all 120 orders of five fields of different lengths, no text is put under another tag while the lengths or the positions are left.
- Generated records whose lengths are true in bytes and all differ are never loaded with text under another tag, in any order and with positions that are true, lost or added up in the directory's order.
- Records that are cut anywhere in their text are quarantined, in bytes or characters and with either ending, and so are those that count characters and are then closed. So are joined records in five scripts. Generated ones aren't accepted either, with five kinds of terminator and five of padding. In all of them, an earlier field shows what the lengths count.
- Generated records with either pair load what they would with lone line feeds, with edits, spoiled numbers and strays. So do 5,000 that were recoded to Latin-1. That no field keeps a pair is checked as a record is weighed or accepted.
- After generated blocks that were lost from one record into the next one's leader, the second is never loaded, unless the first is repaired as whole. None of the text has a digit.
- 20,000 drawn rulings get the record or the refusal that a plain model gives. The ties that are proposed, and whether there are more, are compared with trying every reading, on records of up to twelve fields.
- Of 1,000 generated records that were recoded to Latin-1, each that's quarantined has one proposal, which restores it. On 3,000 with heavy damage, every ruling on the sheet is loaded, and so are spoiled copies. A separate parser checks their records.
- `--accept` restores all of those 1,000. On 3,000 with heavy damage, it gives what choosing the first proposals of the accepted stretches would, and changes no sound, repaired or reviewed record.
- The sheet, the reading of rulings, the reasons other than padding, the summary of changes, the largest records and the C callers are tested.
