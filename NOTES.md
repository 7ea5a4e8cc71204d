# Notes

README.md explains the terms that are used here.

## Rules that must always hold
1. A sound record comes out byte for byte, whatever damage lies around it.
2. A repair changes only lengths, positions and terminators. My catalog text is left alone.
3. When two repairs fit equally well, a person gets to decide: the record is quarantined.
4. Nothing in my export is lost or handed back twice. Each byte is in exactly one finding, in order.
5. A record that's called sound or repaired will load: its lengths, directory and terminators agree.
6. The findings don't depend on how the loader cuts the file into pushes.
7. No export, however damaged, crashes or hangs the loader.
8. A record that's whole, except that its record terminator stands in for its last field terminator, is repaired with all its text under the right tags. It has these exceptions:
   - A leader that's quoted in it splits it, unless it's repaired without weighing (see below).
   - It's quarantined if, counted in characters, its length and its last field's also reach a later record terminator. The first may then be a stray, and stopping there would drop text.
   - It's quarantined if it counts characters and a field outside ASCII lacks its tag's form, or if its repair would be too long for MARC's digits.
9. A whole record whose field terminators all became one control character, found nowhere else in it, never comes back with that character in its text or with text moved to a neighboring field.
10. A stretch that's called padding holds no catalog text.
11. No ruling, however mistaken, gives an unsound record, or loses, repeats or changes any catalog text.
12. No proposal's ruling is refused, and each gives just the record that was shown.
13. An accepted record is just the one that the sheet shows first for its stretch.
14. Sound, repaired and reviewed records come out the same with `--accept` as without it.
15. `--accept` never loads a record whose last field is unclosed and shorter than its entry says.
16. A whole record with CR LF for its field terminators is never loaded with part of those line breaks in a field, or with text under another tag than a lone line feed would give.
17. No byte of one record's text is erased or changed to repair the next record's leader, short of a coincidence that README.md names.

## Other rules

### Finding records
- Records have the layout that MARC 21 and UNIMARC share: a 24-byte leader, and directory entries with a 3-byte tag, a 4-digit length and a 5-digit position.
- A record is sound if every byte of its fields belongs to exactly one entry, and it has no terminator but those that close the directory, each field and the record. Its codes, tags and character set aren't judged.
- Two more kinds of record are repaired without weighing, unless a sound record begins inside them. One would be sound with real terminators for its stand-ins or pairs, whatever its codes and tags. The other is a record of rule 8 that counts bytes and has the usual codes and tags, if the next terminator after it, if any, is a field terminator that doesn't follow at once.
- Any other damaged record is recognized by its leader's codes and its first entry, of which one sign may be spoiled. So a leader that's quoted in one of its fields can split it, and the pieces are quarantined. One that has lost its leader is quarantined too.
- Padding is NULs, tabs, line feeds, carriage returns, 0x1A, blanks and terminators. After a quarantined record, it's part of that record's stretch.
- No finding covers more than 128 KiB. Longer damage comes back in pieces.
- A record is quarantined if a field has over 9,999 bytes, if it has over 99,999 itself, or if comparing its repairs takes more than 32 search steps for each field.

### Fields and their order
- Tags are never guessed. A directory that has lost a byte or an entry, or has a tag that isn't letters and digits, can't be rebuilt, even by a ruling.
- A field that doesn't have its tag's form (no subfields in 00X, and otherwise two indicators and a subfield) is repaired only if a terminator comes before it, and the directory has its exact size.
- Two neighboring fields that contradict the directory by different amounts are quarantined, unless a change of character set could explain both. It has to treat each character as it did in the record's first fields, as far as the directory still describes them.
- A repair keeps the order of the entries, and the order that the fields are stored in. The directory's order stands in for lost positions, and two entries that both say they're first may tie.
- A record is quarantined as `unsure_order` if the numbers that its best repair overrules point to another order, as when an entry has another field's length or position. If the fields have just the entries' lengths in bytes, but only in another order, that reason goes before any other doubt. Both the repair's fields and those that the terminators mark out count, and the same test holds a first proposal back from `--accept`.

### Terminators
- A terminator is only supplied or removed where the directory confirms the size of the fields that it touches. Spare terminators beside a real one are always removed.
- A control character that isn't text, in a terminator's place, is taken for a spoiled terminator and replaced. Elsewhere in a field it's kept. Text in that place is never overwritten, so an export that has `^` for each terminator has to be translated before it's pushed.
- The record terminator is taken to close the last field if a field terminator opens that field, and an entry has its length, counting that byte, and ends where the record's length does. The record is then judged as if it had both terminators, so a control character that the length counts as text is kept. The field's length is only read as characters if the record's length is true in characters.
- A record has stand-ins if it has no field terminator, and such a character closes its directory. The record terminator is never one. One that's quarantined for those alone has the reason `terminator_or_text`.
  - With just one for the directory and one for each field, it gets the repair or the reason that it would with real terminators. It's quarantined if that repair would cut anywhere else. It's only accepted if each field has just the text between two stand-ins and holds none, though other control characters may be dropped.
  - With more or fewer, it's repaired only if each field has its entry's length, in bytes or characters, and no field that lacks its closing character holds one. One that shares its last terminator has too few, and nearly always ties.
  - The count leaves out padding after the last field's stand-in, and whatever follows the record terminator. With no record terminator after it, a padding character that follows another control character is padding too, unless the last entry's length says that it closes the field.
- A record whose directory a pair closes gets the repair, the reason and the proposals that it would with a lone line feed for each pair, and is accepted if it then would be. But it's never weighed into a repair, or accepted, with a pair in a field, even where a lone line feed would be kept as text.
  - With too few pairs, that only holds if it has no other field terminator, and for CR LF no lone carriage return.
  - It doesn't hold if the fields just begin with line feeds: the last has a terminator with none after it, or shares the record terminator and the lengths count those line feeds.

### Records that may be cut short
A record *shows characters* if one of its other fields has its entry's size only in characters.
- A record that stops inside its text is quarantined. These are the rules for a last field that no field terminator closes:
  - With no record terminator either, it has to have its declared length. It's still quarantined if it stops in the middle of a UTF-8 character, fits only in bytes where the record shows characters, or has no terminator before it and a blank after it.
  - If the record terminator alone closes it, it's `cut_short` when the record shows characters, and the field has fewer whole characters than its entry says.
  - If a stand-in closes it, a record that would otherwise be repaired is `cut_short` when the field has fewer bytes than its entry says, and no record terminator closes the record. A stray one in its text doesn't count.
- Whatever a stretch's reason, `--accept` holds back its first proposal unless the field that's stored last is closed by a field terminator, or by a stand-in and then the record terminator, or has just its declared length.
  - An empty field needs a terminator of its own.
  - The length is counted in whole characters if the record shows characters. Padding at the field's end doesn't count toward it, so a whole record is left if its unclosed last field ends in blanks, as an 008 can.
  - Wherever the proposal puts the last field, it's held back if the terminators mark out fields of the declared lengths until the text stops, and the directory lists more.
- A damaged record that directly follows one that was cut short is only repaired or accepted if its leader's length agrees with its size or its directory. Otherwise its reason is `unsure_leader`, unless it has one already and wouldn't be accepted.
  - That size is in bytes or characters, as it came or as it's repaired. The directory gives the sum of its lengths, or the end of its last field, and may count a shared terminator.
  - A quarantined stretch counts as cut short if that's its reason, if it has no proposal, or if `--accept` would hold back its last field. But it doesn't if it ends in both terminators, or is junk with no leader, field terminator or subfield.

### Rulings and proposals
- A ruling gives each entry its range's bytes, less terminators. Fields are stored in the order of their starts. Among those with one start, the empty ones go first, in the directory's order.
- A ruling is refused for the first of these that applies: a sound record begins in the stretch; the directory can't be read with that many entries; it covers more than the stretch, or a range overlaps another or lies outside the covered bytes after the directory; covered text is in no range; a field or the record would be too long. Nothing else refuses one, so rules 8 and 9 don't bind a reviewer.
- A range may take in the directory's terminator. An empty range overlaps one that it's strictly inside, but may stand at either end of one, or at the end of the covered bytes.
- A ruling may take the place of a repair. The bytes that it leaves over are quarantined as padding, or because no record begins there. They aren't a finding, so they can't be ruled on or accepted in their turn.
- A stretch's proposals are up to eight of the repairs that fit best, and then the plain reading. Any that would be refused, or that repeats an earlier one's record, is left out, and the next best doesn't take its place. The sheet says that more tie if a ninth would have been given.
- No repair fits best if there were too many to compare, or if a shared terminator's lengths fit two ends.
- The plain reading covers the stretch through its first record terminator, if any. What follows the directory is cut at each run of terminators, carriage returns and line feeds. If that leaves one piece for each entry, they go in the directory's order.
- For `--accept`, a stretch is a tie even if only one of its repairs is proposed, or if its reason is that no record begins there. So is a record of rule 8 whose lengths fit two ends. A plain reading that differs from the best fit doesn't make a tie, and nor does having too many repairs to compare. If the first proposal is held back, no later one is tried.

### The loader
- On the sheet, a run of text ends at any byte that isn't text. Control characters, and bytes that aren't UTF-8, are shown in hexadecimal.
- A ruling that's refused, or at whose offset no finding begins, changes nothing. The loader names its line on standard error, carries on, and exits with 1.
- A malformed line, or two rulings for one offset, stops the loader with 2 before it makes a file. A line with no range, or with a number of 2^63 or more, is malformed. Spare blanks, tabs and carriage returns around its words are allowed.
- `--accept` is only an option as the first argument. If `--accept` and `--review` are both given, in any places, the loader prints the usage and exits with 2 before it makes a file.
