# Catalog Record Salvager

This is a library for C programs that pulls catalog records out of damaged MARC exports. It comes with a small command, the loader.

A MARC record begins with a *leader*, which gives its length, and a *directory*, which gives each field's tag, length and position. A *terminator* byte closes each field, and another closes the record. Old conversions often leave those clues in disagreement. The salvager weighs the ways to cut a record into fields, and takes the one that overrules the least. It changes lengths, positions and terminators, but never the *text*, which is every byte but the control characters. The escape and the subfield delimiter count as text.

Some exports have a *stand-in*, such as a line feed, for each field terminator. Others have a *pair*, which is CR LF, or the terminator and a line feed. The salvager reads both. [NOTES.md](NOTES.md) has its rules in full.

## Salvage an export

Build the loader, and run it on a small export:

    stet release salvager.stet --lib c -o out
    cc -O2 -iquote out hosts/c/loader.c out/libsalvager.a -pthread -o out/loader

    printf '00041nam a2200037 a 4500001000300000\036id\036\035' > out/export.mrc
    printf '00041nam a2200037 a 4500001000300000\036idea\036\035' >> out/export.mrc
    printf '00056nam a2200049 a 4500001000300000003000300003\036id123\036WXYZ\036\035' >> out/export.mrc
    out/loader out/export.mrc out/records.mrc out/quarantine.bin

The loader divides the export into *stretches*, each of which is one record or whatever lies between two. It prints a *ledger*, with each stretch's offset, size and verdict:

    0	41	sound
    41	43	repaired	record_length=1 base_address=0 field_lengths=1 field_positions=0 terminators=0
    84	61	quarantined	the directory describes other text, so two records may have run together

A record is *sound* if all its clues agree. Sound and repaired records go to the first new file. A stretch that has no safe repair, or two that tie, is *quarantined*: it goes unchanged to the second.

The loader exits with 0 if the quarantine holds only *padding*, such as line breaks between records. It exits with 1 if there's something to review, and with 2 if it can't read or write a file. It never overwrites one.

## Review what's left

    out/loader --review out/export.mrc > out/sheet.txt

That prints a *sheet* of the quarantined stretches other than padding, and exits as a load would:

    # Offset 84, size 61: the directory describes other text, so two records may have run together
    #84 61 49+5 55+4
    #   49+5 001 "id123"
    #   55+4 003 "WXYZ"

The second line is a *ruling*, which says how to read the stretch. It gives the stretch's offset, how many of its bytes the record covers, and each field's start and size, in the directory's order. The rulings on the sheet are *proposals*. They're offered despite the doubt that stopped the repair, so read their fields first. If there's none, the sheet shows each run of text, so that you can write your own.

Remove the `#` from each ruling that you choose, and load the export again with the sheet:

    sed 's/^#84 /84 /' out/sheet.txt > out/rulings.txt
    out/loader out/export.mrc out/ruled.mrc out/left.bin out/rulings.txt

The third record is now loaded in its place, and its ledger line says `reviewed`.

## Accept what's left without a review

    out/loader --accept out/export.mrc out/accepted.mrc out/unaccepted.bin

That loads each quarantined stretch by its first proposal, and its ledger line says `accepted`. **Nobody looks at these records, and some may be wrong.** Try a review first, and keep the export and the ledger.

A stretch stays in quarantine if it may be cut short, if two repairs tie, if its fields seem to be out of order, if its leader may hold the text of the record before, or if the proposal would misread its stand-ins or pairs. You can add a sheet of rulings as the last argument. A stretch that has a ruling is never accepted, even if that ruling is refused.

## Call it from C

Start from [hosts/c/loader.c](hosts/c/loader.c), and see out/salvager.h for each function. You make a salvager for each export, use it from one thread at a time, and push bytes to it in pieces of any size. It hands back *findings*, each of which is a stretch and its verdict. They trail the pushes by up to 226 KiB until you finish, and memory doesn't grow with the export. A record that was made to be slow can take a few seconds.

## How a wrong record can be loaded

The best fit isn't always the truth. These are the known ways that it goes wrong.

A record can be missing text:

- One field of the wrong size is taken for a hand edit. Text that was lost inside a field looks the same.
- So does a cut that's followed by a field terminator, or by a stand-in and the record terminator. If the record terminator alone closes the last field, so does the loss of a single byte.
- A last field that was cut can have its declared length by chance. Junk, or the carriage return of a line break, can make up the missing bytes. A length in characters can fit the bytes that are left, if no other field shows that it counts characters.
- Text that was overwritten by NULs, as by a bad sector, is kept as it is.

A record can hold parts of two:

- Two records that ran together can be repaired as one, if only their last fields were joined. It can happen even if two fields contradict the directory, more often outside ASCII, and `--accept` loads many more.
- A whole record that's quoted in a damaged one, without its terminators, can come out as a record of its own.
- `--accept` loads a record that has lost its leader, if 24 other bytes stand there. The sheet doesn't show a proposal's leader either.
- After a lost block, the end of one record's text can become the next one's leader, by one of these coincidences:
  - The text ends in digits that give the leader a length that agrees with its record. If they're just those that were lost, the record comes out as sound.
  - What's left before those bytes passes for a whole record. It's repaired, or has a last field that `--accept` would take, or a stray terminator leaves it ending in both kinds.
  - What's left has no leader, field terminator or subfield, so it passes for junk.

Text can be under the wrong tag:

- Fields that are stored out of order can trade tags if their lengths count characters, leave out the terminators or predate a recoding, even where the directory gives their order.
- If the positions are lost, or were added up in the directory's order, fields of one length and form can trade tags. With no positions, so can any two of one form if the lengths are lost too, or if no terminator parts them.
- A record that counts characters and has lost a terminator can be cut where its lengths fall in bytes, even inside a character.
- A record that stores a control field last, and has lost its last two terminators, can get the end of its title as its control number. That takes lengths in characters, or a hand edit. The real number is quarantined as junk, and the sheet doesn't show the record.
- `--accept` can misplace text in a record that counts characters, has empty and misshapen fields, and closes the last with the record terminator alone. It also does if a record has lost one stand-in and gained another.
- A reviewer's ruling can be mistaken. And a sheet whose line breaks are only carriage returns is read as one comment, with no warning, so `--accept` loads first proposals in place of its rulings.

A field can keep a line break:

- If each terminator became some other two bytes, such as LF CR, or only some became pairs, each field can begin with a line feed or a carriage return. It can also begin with its pair's line feed, if the lengths count those and the record terminator alone closes the last field.
- `--accept` can leave a stand-in in a field if the record has one too many or too few. A record that has lost its record terminator can count as such, if junk follows it or its last field is empty.

## What's proved

These hold for any export of up to 64 PiB, which is the library's limit. The claims are in [salvager.stet](salvager.stet), and [src/rules.stet](src/rules.stet) defines their terms.

- Each byte comes back in exactly one finding, in order and with its true offset, whatever the sizes of the pushes.
- A sound record comes out byte for byte, and no damage before it swallows its start. Nothing else is called sound.
- A quarantined stretch is called padding exactly when it holds nothing else.
- A repaired, reviewed or accepted record is sound. It keeps the leader's codes, the tags and all the text that it covers, in order. Any bytes that a ruling leaves over come back unchanged.
- A repair either just gives a whole record its field terminators, or fits better than every other way to cut it that was considered. So a tie among those is never repaired.
- A record that counts bytes is restored exactly if its only damage is one stand-in, found nowhere else in it, for all its field terminators. So is one that only lacks its last field terminator and counts the record terminator instead, if it meets the conditions in NOTES.md for a repair without weighing.
- A ruling gives each tag just the bytes that it names, less terminators, and is refused if a sound record begins in its stretch.
- No proposal is refused, and each gives the record that's shown with it. That's checked on every call.
- An accepted record is the first proposal's. No stretch is accepted if it's sound, repaired or padding, or if its reason is a cut, a tie, the fields' order or a doubtful leader.
- An accepted record's last field, unless it's empty, is closed or has at least as many bytes as its entry says. And if a record has just one stand-in for each field terminator, a true base address, no other control character before its fields and no terminator but the last, accepting it leaves no stand-in in a field and moves no text across one. Both are checked on every call.
- The library never panics, unless memory runs out. Each call that judges a stretch, proposes rulings, applies one or accepts one comes to an end.

Apart from sound records and those two restorations, it's not proved that a record is whole, that it isn't parts of two, or that its text is under the right tags.

## What's only tested

Finding where a damaged record begins is only tested. So are the choice of ways to cut it, how well each fits, and that pairs are read as lone line feeds would be. The reasons other than padding are only tested, and with them the rules that find cuts, joined records, fields out of order and doubtful leaders. It's not proved that the right rulings are proposed, that every good ruling goes through, or that a stretch is accepted when it should be. Nothing is proved of the loader.

The tests compare the search and the rulings with slow models, and load tens of thousands of generated records, which a separate parser checks. No real library's export was at hand to try. `stet prove` runs the proofs, and `stet test --scripts` runs all the tests.
