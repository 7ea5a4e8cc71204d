# Notes

## Open questions
- Should a leader that's quoted inside a field be able to split a damaged record? Today it can, and the pieces go to quarantine, since it looks just like a record that was cut short and followed by another. Sound records aren't split, and nor are rule 8's if they're repaired without weighing (see below). Its others are, so rule 8 doesn't hold for one that counts characters and quotes a leader. If a whole record is quoted without its terminators, it comes out as a repaired record of its own.
- Should a record that has lost both of its last terminators always be quarantined? Today it's repaired if its last field has the declared length. A record that was cut short can have that by chance: a tape label or a scrap of the next record may make up the missing bytes, or the length may count characters with no other field to show it. Refusing them all would send every record of an export that trims its endings for review.
- Should a record that has lost its positions be quarantined if two of its fields have one length and form? Today the directory's order decides, which is wrong if they were stored the other way around. Refusing would stop many records that are in order.
- Should a hand edit be quarantined? Today one field of the wrong size is repaired. A lost block that joins two records looks the same, if it joins their last fields or the later ones happen to fit.
- Should a record that has line feeds for its terminators be quarantined if its text has also changed size? Today it may be repaired with a line feed kept as text, or with its control fields and letter tags' fields shifted by a byte or two.
- Should the lengths settle the order when two entries both say that they're first? Today that can tie, and the record is quarantined. Making another order cheaper would risk more text under wrong tags.

## Rules that must always hold
1. A sound record comes out byte for byte, whatever damage lies around it.
2. A repair changes only lengths, positions and terminators. My catalog text is left alone.
3. When two repairs fit equally well, a person gets to decide: the record is quarantined.
4. Nothing in my export is lost or handed back twice. Each byte is in exactly one finding, in order.
5. A record that's called sound or repaired will load: its lengths, directory and terminators agree.
6. The findings don't depend on how the loader cuts the file into pushes.
7. No export, however damaged, crashes or hangs the loader.
8. A record that's whole, except that its record terminator stands in for its last field terminator, is repaired with all its text under the right tags.

## Other rules
- Records have the layout that MARC 21 and UNIMARC share: a 24-byte leader, and directory entries with a 3-byte tag, a 4-digit length and a 5-digit position.
- A record is sound if every byte of its fields belongs to exactly one entry, and it has no terminator but those that close the directory, each field and the record. Its codes, tags and character set aren't judged.
- A record of rule 8 that counts bytes, has the usual codes and tags, and plainly ends is repaired without weighing. It plainly ends if the next terminator, if there is one, is a field terminator that doesn't follow it at once. If a sound record begins inside it, rule 1 comes first.
- Any other damaged record is recognized by its leader's codes and its first entry, of which one sign may be spoiled. One that has lost its leader is quarantined.
- Tags are never guessed. A directory that has lost a byte or an entry, or has a tag that isn't letters and digits, can't be rebuilt.
- A repair keeps the order of the entries, and the order that the fields are stored in.
- The directory's order stands in for lost positions. If a record was stored out of order and has lost both its positions and its lengths, fields of the same form can end up under each other's tags. So can two that have lost their positions, if each one's length fits the other, or no terminator parts them.
- A record is quarantined if the numbers that its best repair overrules point to another order of the fields, as when an entry has another field's length or position.
- A printable byte in a terminator's place may be text, so it's never overwritten, and the record is quarantined. An export that has `^` for each terminator has to be translated before it's pushed.
- A control character in a terminator's place, such as a line feed, is taken for a spoiled terminator and replaced. Elsewhere in a field it's kept.
- The record terminator is taken to close the last field if a field terminator opens that field, and an entry has its length, counting that byte, and ends where the record's length does. The record is then judged as if it had both terminators, so a control character that the length counts as text is kept. The field's length is only read as characters if the record's length is true in characters.
- Such a record is quarantined if, counted in characters, both lengths also reach a later record terminator. The first may then be a stray, and stopping there would drop text.
- A terminator is only supplied or removed where the directory confirms the size of the fields that it touches. Spare terminators beside a real one are always removed.
- A field that doesn't have its tag's form (no subfields in 00X, and otherwise two indicators and a subfield) is repaired only if a terminator comes before it, and the directory has its exact size.
- One field that's longer or shorter than its entry says is repaired, as a hand edit. No clue tells that from text that was lost inside one field, or a lost block that joins the last fields of two records.
- Two neighboring fields that contradict the directory by different amounts are quarantined, unless a change of character set could explain both. It has to treat each character as it did in the record's first fields, as far as the directory still describes them.
- A record that stops inside its text is quarantined, unless what's left of its last field happens to have just the declared length (see the open questions).
- A record that has lost its last two terminators is quarantined if its last field is shorter than its length, stops in the middle of a UTF-8 character, or fits only in bytes where another field fits only in characters. So is one whose last field has no terminator before it, and a blank after it.
- Line breaks and padding between records are quarantined with a reason of their own, so that a loader can ignore them. After a quarantined record they're part of its stretch.
- An export can have up to 64 PiB, since offsets stop at 2^56.
- No finding covers more than 128 KiB. Longer damage comes back in pieces.
- A field over 9,999 bytes, or a record over 99,999, is quarantined and not split.
- A record is quarantined if comparing its repairs takes more than 32 search steps for each field.
