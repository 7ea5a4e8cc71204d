# Notes

## Open questions
- Should other two-byte terminators, such as LF CR, be read as line feeds too? The ticket names two pairs, and says that other answers stay. So such a record can still be loaded with a carriage return at the start of each field.
- Should a record with pairs be loaded where a lone line feed would be kept in a field? The ticket asks for the same record, but rule 16 forbids that one. So it stays in quarantine.
- Are the blanks that end an unclosed last field padding, if they just make up its length? Nothing tells them from a tape's fill, so I took them for that. `--accept` leaves such a record, as when an 008 is stored last.

## Rules that must always hold
1. A sound record comes out byte for byte, whatever damage lies around it.
2. A repair changes only lengths, positions and terminators. My catalog text is left alone.
3. When two repairs fit equally well, a person gets to decide: the record is quarantined.
4. Nothing in my export is lost or handed back twice. Each byte is in exactly one finding, in order.
5. A record that's called sound or repaired will load: its lengths, directory and terminators agree.
6. The findings don't depend on how the loader cuts the file into pushes.
7. No export, however damaged, crashes or hangs the loader.
8. A record that's whole, except that its record terminator stands in for its last field terminator, is repaired with all its text under the right tags. It has these exceptions:
   - A leader that's quoted in it splits it, unless it's repaired without weighing (see below).
   - It's quarantined if, counted in characters, its length and its last field's also reach a later record terminator. The first may then be a stray, and stopping there would drop text.
   - It's quarantined if it counts characters and a field outside ASCII lacks its tag's form, or if its repair would be too long for MARC's digits.
9. A whole record whose field terminators all became one control character, found nowhere else in it, never comes back with that character in its text or with text moved to a neighboring field.
10. A stretch that's called padding holds no catalog text.
11. No ruling, however mistaken, gives an unsound record, or loses, repeats or changes any catalog text.
12. Every proposal's ruling is accepted, and gives just the record that was shown.
13. An accepted record is just the one that the sheet shows first for its stretch.
14. Sound, repaired and reviewed records come out the same with `--accept` as without it.
15. `--accept` never loads a record whose last field is unclosed and shorter than its entry says.
16. A whole record with CR LF for its field terminators is never loaded with part of those line breaks in a field, or with text under another tag than a lone line feed would give.
17. No byte of one record's text is erased or changed to repair the next record's leader, short of a coincidence that README.md names.

## Other rules
- Records have the layout that MARC 21 and UNIMARC share: a 24-byte leader, and directory entries with a 3-byte tag, a 4-digit length and a 5-digit position.
- A record is sound if every byte of its fields belongs to exactly one entry, and it has no terminator but those that close the directory, each field and the record. Its codes, tags and character set aren't judged.
- A record of rule 8 that counts bytes, has the usual codes and tags, and plainly ends is repaired without weighing. It plainly ends if the next terminator, if there is one, is a field terminator that doesn't follow it at once. If a sound record begins inside it, rule 1 comes first.
- Any other damaged record is recognized by its leader's codes and its first entry, of which one sign may be spoiled. One that has lost its leader is quarantined.
- A leader that's quoted inside a field can split a damaged record, since that looks just like a record that was cut short and followed by another. The pieces are quarantined, but a whole record that's quoted without its terminators comes out as a repaired record of its own. A record that's sound, or is repaired without weighing, isn't split.
- Tags are never guessed. A directory that has lost a byte or an entry, or has a tag that isn't letters and digits, can't be rebuilt.
- A repair keeps the order of the entries, and the order that the fields are stored in.
- The directory's order stands in for lost positions. If a record was stored out of order and has lost both its positions and its lengths, fields of the same form can end up under each other's tags. So can two that have lost their positions, if each one's length fits the other, or no terminator parts them: the directory's order decides between fields of one length and form.
- Two entries that both say they're first may tie, and then the record is quarantined.
- A record is quarantined if the numbers that its best repair overrules point to another order of the fields, as when an entry has another field's length or position.
- If the fields have just the entries' lengths in bytes, but only in another order than the best repair gives, the reason is `unsure_order`, whatever other doubts there are. Both the repair's fields and those that the terminators mark out count.
- A printable byte in a terminator's place may be text, so it's never overwritten, and the record is quarantined. An export that has `^` for each terminator has to be translated before it's pushed.
- A control character in a terminator's place, such as a line feed, is taken for a spoiled terminator and replaced. Elsewhere in a field it's kept. The escape and the subfield delimiter count as text.
- If a record has no field terminator, and such a character closes its directory, that character is its stand-in. The record terminator is never one.
- If it has just one stand-in for the directory and one for each field, those are its field terminators. It gives the record, or the reason, that it would with real ones in their places. If that repair would cut anywhere else, it's quarantined. One that would be sound is repaired without weighing, whatever its codes and tags.
- That count leaves out padding after the last field's stand-in, and whatever follows the record terminator. With no record terminator after it, a padding character that follows another control character is padding too, unless the last entry's length says that it closes the field.
- If a record has more stand-ins or fewer, it's repaired only if each field has its entry's length, in bytes or characters, and no field that lacks its closing character holds one.
- A record that's quarantined under those rules alone has the reason `terminator_or_text`.
- A record with stand-ins that would otherwise be repaired is quarantined as `cut_short` if no record terminator closes it, and the field that's stored last has fewer bytes than its entry says. A stray record terminator in its text doesn't close it.
- A *pair* is CR LF, or a field terminator and a line feed. A record whose directory a pair closes gets the repair, the reason and the proposals that it would with a lone line feed for each, and is accepted if it then would be. One that would be sound with real terminators is repaired without weighing. No other is repaired or accepted with a pair in a field, even one that may be text.
- A record with too few pairs only counts if it has no other field terminator, and for CR LF no lone carriage return. One whose fields just begin with line feeds doesn't count: its last field has a terminator with none after it, or shares the record terminator and the lengths count those line feeds.
- The record terminator is taken to close the last field if a field terminator opens that field, and an entry has its length, counting that byte, and ends where the record's length does. The record is then judged as if it had both terminators, so a control character that the length counts as text is kept. The field's length is only read as characters if the record's length is true in characters.
- A terminator is only supplied or removed where the directory confirms the size of the fields that it touches. Spare terminators beside a real one are always removed.
- A field that doesn't have its tag's form (no subfields in 00X, and otherwise two indicators and a subfield) is repaired only if a terminator comes before it, and the directory has its exact size.
- One field that's longer or shorter than its entry says is repaired, as a hand edit. No clue tells that from text that was lost inside one field, or a lost block that joins the last fields of two records.
- Two neighboring fields that contradict the directory by different amounts are quarantined, unless a change of character set could explain both. It has to treat each character as it did in the record's first fields, as far as the directory still describes them.
- A record that has lost both of its last terminators is repaired if its last field has the declared length. One that was cut short can have that by chance, if junk makes up the missing bytes or the length counts characters with no other field to show it. Any other that stops inside its text is quarantined.
- A record that has lost its last two terminators is still quarantined if its last field is shorter than its length, stops in the middle of a UTF-8 character, or fits only in bytes where another field fits only in characters. So is one whose last field has no terminator before it, and a blank after it.
- If the record terminator alone closes the last field, the record is quarantined as `cut_short` when that field has fewer whole characters than its entry says, and another field fits only in characters.
- A damaged record that directly follows one that was cut short is only repaired or accepted if its leader's length agrees with its size or its directory. Otherwise its reason is `unsure_leader`, unless it has one already and wouldn't be accepted.
- That size is in bytes or characters, as it came or as it's repaired. The directory gives the sum of its lengths, or the end of its last field, and may count a shared terminator.
- For that rule, a quarantined stretch was cut short if that's its reason, or if it has no proposal, or if `--accept` would hold back its last field. But it wasn't if it ends in both terminators, or is junk with no leader, field terminator or subfield.
- Line breaks and padding between records are quarantined with a reason of their own, so that a loader can ignore them. It only goes to a stretch of nothing but NULs, tabs, line feeds, carriage returns, 0x1A, blanks and terminators. After a quarantined record, padding is part of its stretch.
- An export can have up to 64 PiB, since offsets stop at 2^56.
- No finding covers more than 128 KiB. Longer damage comes back in pieces.
- A field over 9,999 bytes, or a record over 99,999, is quarantined and not split.
- A record is quarantined if comparing its repairs takes more than 32 search steps for each field.

## Rulings and proposals
- A ruling says how many of a stretch's first bytes the record covers, and gives each entry a range, in the directory's order. Each entry gets its range's bytes, less terminators. Bytes past those covered come back quarantined, as padding or because no record begins there.
- Fields are stored in the order of their starts. Among those with one start, the empty ones go first, in the directory's order.
- A ruling is refused for the first of these that applies: a sound record begins in the stretch; the directory can't be read with that many entries; it covers more than the stretch, or a range overlaps another or lies outside the covered bytes after the directory; covered text is in no range; a field or the record would be too long.
- There's no other reason to refuse a ruling that a reviewer writes or chooses, so rules 8 and 9 don't bind one. It can put text under another tag, or a stand-in in a field. A proposal can too, and the sheet shows it.
- The directory is read as it is for a repair, so a ruling can't mend a spoiled tag. It ends with its last entry, and a range may take in its terminator.
- An empty range overlaps one that it's strictly inside. It may stand at either end of one, or at the end of the covered bytes.
- A stretch's proposals are the repairs that fit best, despite any doubt, and then the plain reading. Any that would be refused, or that repeats an earlier one's record, is left out, and the next best doesn't take its place.
- Eight of the best are given at most, and "more" means that a ninth would have been given. The plain reading doesn't count toward the eight.
- No repair fits best if there were too many to compare, or if a shared terminator's lengths fit two ends.
- The plain reading covers the stretch through its first record terminator, if any. What follows the directory is cut at each run of terminators, carriage returns and line feeds. If that leaves one piece for each entry, they go in the directory's order.
- The loader's sheet has each quarantined stretch but padding, with its proposals, or else its runs of text. Any control character but the escape and the subfield delimiter ends a run.
- A ruled record takes its place among the records, as `reviewed`, even in place of a repair. A ruling that's refused, or at whose offset no finding begins, changes nothing, and the loader exits with 1. No finding begins at the bytes that another ruling leaves over.
- A malformed line, or two rulings for one offset, stops the loader with 2 before it makes a file. A line with no range, or with a number of 2^63 or more, is malformed. Spare blanks, tabs and carriage returns around its words are allowed.

## Accepting in bulk
- With `--accept`, the loader loads a quarantined stretch by its first proposal, as it would by a ruling. Its ledger line says `accepted`, and it needs no more review. The bytes that it leaves over are quarantined, and never accepted in their turn.
- A stretch isn't accepted if its reason is `cut_short`, `unsure_order` or `unsure_leader`, or if a ruling line has its offset, even one that's refused. One that isn't accepted keeps its ledger line, and no later proposal is tried.
- Nor is a tie accepted (rule 3), even if only one of its repairs is proposed, or if its reason is that no record begins there. Nor is a record of rule 8 whose lengths fit two ends. A plain reading that differs from the best fit doesn't make a tie, and nor does having too many repairs to compare.
- Rule 8's misshapen records are accepted like any other, so a few that have empty fields can get text under another tag.
- Whatever its reason, a stretch is only accepted if the field that its first proposal stores last is closed by a field terminator, or by a line feed or the like and then the record terminator, or has just its declared length. An empty field needs a terminator of its own.
- That length is counted in whole characters if another field has its entry's length only in characters. Padding at the field's end doesn't count toward it, even blanks that may be text.
- Wherever the proposal puts the last field, a stretch isn't accepted if its terminators mark out fields of the declared lengths until the text stops, and the directory lists more.
- Whatever its reason, a stretch isn't accepted if the fields have just the entries' lengths in bytes, but only in another order than its first proposal gives.
- A record that has just one stand-in for its directory and each field is only accepted if each field has just the text between two of those, and holds none (rule 9). Other control characters may be dropped.
- `--accept` is only an option as the first argument. If `--accept` and `--review` are both given, in any places, the loader prints the usage and exits with 2 before it makes a file.
