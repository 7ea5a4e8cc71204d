# Reviews

## 2027-01-07, of f17286d

`^` is a field terminator, `]` a record terminator, `$` a subfield delimiter, `~` a line feed, `%` a carriage return and `@` a NUL. Other text is UTF-8. H is `00108nam a2200061 a 4500001000900000100002200009245001500031`, so H and `^67026020^1 $aMelville, Herman.^10$aMoby Dick.^]` is sound.

### What I tried
I ran the released library through the C loader, with and without `--accept`, on about a million records that were made from known answers. They had recodings, edits or lengths in other units, crossed with 14 kinds of damage to numbers and terminators, in order and out of it, or were cut short and then padded. I also tried records of 4,500 fields, 20 MB runs of junk, links, a pipe, a full output, loading the output again, and giving the first proposals back as rulings.

Nothing crashed, hung or overwrote a file, and no large input took a second. On 5,000 records with mixed damage, the ledger's sizes added up, and rules 13 and 14 held.

### Bugs, worst first

**1. `--accept` loads records that were cut short, and exits with 0.** Each of these should stay in quarantine, with the exit 1. The ticket says that a record that stops before its declared end isn't accepted, "since text is missing". Each is given another reason, and is then accepted.

| Input | The 245 that's loaded |
|-|-|
| H and `^67026020^1 $aMelville, Herman.^10$aMoby@@@@@@@@` | `10$aMoby@@@@@@@@` |
| H and `%~67026020%~1 $aMelville, Herman.%~10$aMoby%~` | `~10$aMoby` |
| H and `~67026020~1 $aMelville, Herman.~10~` | `10` |
| `00106nam a2200061 a 4500001000900000100001800009245001700027^67026020^1 $aТолстой, Лев.^10$aВойна`, which counts characters, and has lost ` и мир.^]` | `10$aВойна` |

With seven NULs, the first is quarantined as cut short. README.md says that the third is "quarantined as cut short" too. Of 1,000 records that were cut in their last field and followed by 200 NULs or blanks, as in a tape's last block, all were accepted. So were all 1,000 that had `%~` for their terminators and after the cut, and 192 of 1,000 that counted characters and had nothing after the cut.

**2. A record with `%~` for its terminators can be loaded with a line feed at the start of every field.** That spoils the control number, and shifts each field's indicators. It should have the text between its line breaks, as in the ticket's case 2, or be quarantined.

- H and `%~67026020%~1 $aMelville, Herman%~10$aMoby Dick%~]`, which has lost two periods, is `repaired` without any option, and the exit is 0. Its fields are `~67026020`, `~1 $aMelville, Herman` and `~10$aMoby Dick`.
- H and `%~67026020%~1 $aMelville, Herman.%~10$aMoby Dick%~]`, which has lost one, is `accepted` in the same form, and the exit is 0. The right record is the sheet's second proposal. README.md says that a stretch stays in quarantine if it has a line feed for each terminator, and the proposal would keep one in a field.

Of 1,000 records from hosts/c/catalog.py that were recoded to Latin-1 and given `%~`, 10 were repaired like that, and 163 more were accepted like that. It also happens with `^~` for each terminator.

**3. A repair can make a control number out of the end of a title.** `00073nam a2200049 a 4500001000900014245001400000^10$aКаштанка.^67026020` counts characters, stores its 001 last, and has lost its last two terminators. Every number is right, so it should be repaired with the 245 `10$aКаштанка.` and the 001 `67026020`, or be quarantined whole. Without any option, it's `repaired` with the title cut in the middle of its second `а`, and the rest of the title as its 001. `67026020` goes to quarantine as "no record begins here". The exit is 1, but the sheet doesn't show the bad record.

It happens in ASCII too, after a hand edit: `00108nam a2200061 a 4500001000900037100002200000245001500022^1 $aMelville, Herman.^10$aMoby Dick, 2nd ed.^67026020` gets the 001 ` 2nd ed.`. Of 20,000 records that counted characters, had one field moved to the end and had lost their last two terminators, 51 were wrongly repaired.

**4. A repair can put fields under each other's tags, though the directory gives their order.** `00152nam a2200073 a 4500001000800000100002300033245002200056650002500008^67026020^ 0$aSociété française.^1 $aMérimée, Prosper.^10$aThéâtre complet.^]` was written by a program that doesn't count field terminators. Its lengths and positions all agree that the 650 is stored second. It should be repaired in that order, or be quarantined, as NOTES.md says of a repair that overrules numbers that point to another order. Without any option, it's `repaired` with the subject as its 100, the author as its 245 and the title as its 650, and the exit is 0. It's rare: 30 of 20,000 such records that were stored out of order were wrongly repaired, and 1 of 20,000 that were only recoded to Latin-1.

### For the owner to decide
README.md or NOTES.md allows each of these, but they could hurt a catalog. The exit is 0 unless it's given.

With `--accept`:
- **A record with `%~` that's stored out of order nearly always gets the wrong tags,** though every number in it is right (555 of 600). `00108nam a2200061 a 4500001000900000100002200024245001500009%~67026020%~10$aMoby Dick.%~1 $aMelville, Herman.%~]` has its title loaded as its 100. Should it accept a stretch that the directory puts in another order?
- It loads a record whose last field is split by a stray `]`, if it also counts characters. `10$aВойна и м]ир.` is loaded as `10$aВойна и м`. The rest is quarantined, and the exit is 1.
- It loads two records that ran together, as the ticket expects: H and `^67026020^1 $aMelvn, Jane.^10$aPride and Prejudice.^]`.
- It loads a record that has lost one line feed and gained another. H and `~67026020~1 $aMelville, Herman10$aMoby~ Dick.~]` gets the 245 ` Dick.`.
- I couldn't reproduce NOTES.md's third open question. In 80,000 small records of that kind, many with empty fields, no text came out under another tag.

Without it:
- Junk of just the right size completes a record that was cut short. H and `^67026020^1 $aMelville, Herman.^10$aMobyTAPE 7` is repaired with that title. A line break can do it: H and `~67026020~1 $aMelville, Herman.~10$aMoby Dick%~` gets a carriage return for its lost period.
- Text that's lost inside one field is taken for an edit. H and `^67026020^1 $aMelville, Herman.^10$aMoats.^]` is repaired.
- With no positions, fields of one length trade tags. `00108nam a2200061 a 4500001000900000100001500000245001500000^67026020^10$aMoby Dick.^1 $aPoe, E. A.^]` gets its title as its 100.
- A record that's quoted without terminators, in a damaged record's note, is loaded as a record of its own. The exit is 1, for the piece before it.

## 2027-01-07, of c56876a

This looks where the review above didn't, and uses its notation. The code is the same, so its bugs are still there. B is the sound record that it gives for H.

### What I tried
I ran the released library through the C loader, with and without `--accept`, on about a million records that were made from known answers. They had lost, added or swapped fields and entries, blocks that were lost, zeroed or repeated, spoiled leaders, and seven older character sets, such as KOI8-R and Shift JIS. I also tried rules 8 and 9 with twelve kinds of junk after the record, records near 99,999 bytes, odd and stale sheets, and loading the quarantine again. A C caller of my own used four threads, pushes from one byte to the whole export, and extreme rulings, also under the address sanitizer.

Nothing crashed or was slow, and the pushes made no difference. Rules 8 and 9 held for every whole record. In the older character sets, every record with just one kind of damage to its terminators was restored. I didn't try a tie among too many repairs to compare.

### Bugs, worst first
None of these needs `--accept`.

**5. Fields outside ASCII are put under each other's tags, though each has just the other's length.** In `00118nam a2200061 a 4500001000900000100002400009245002300033^67026020^10$aThéâtre complet.^1 $aMérimée, Prosper.^]`, the lengths are true and the title is stored before the author, but the positions were added up in the directory's order. It should get the right tags, or be quarantined, as NOTES.md says of a record where "an entry has another field's length". It's `repaired` with the title as its 100 and the author as its 245, and the exit is 0. Without the accents, it's quarantined.

Unlike bug 4, it isn't rare. Of 20,000 records with two neighboring fields of different lengths swapped like that, 716 in French were wrongly repaired, 1,698 in Russian, 2,379 in Japanese, and none in English.

**6. A repair can take the end of one record's text for the next one's leader. It erases that text, and can mark the record as deleted.** The input is H and `^67026020^1 $aMelville, Herman.^10$aThe red`, followed by B without its first six bytes, as when a lost block ends there. `The red` should stay in quarantine, since a repair leaves catalog text alone, and the second record shouldn't get a status that it never had.

The quarantined stretch stops at `10$aT`, and so does its proposal. The second record is `repaired` with the leader `00108dam a2200061 a 4500`, where the `d` of `red` is MARC's status for a deleted record. `he re` is in neither output file, and the ledger only says `record_length=1`. The exit is 1, but the sheet doesn't show the second record. It needs the loss to end in a leader's first seven bytes. Of 20,000 such losses, 14,988 were repaired with some of the record before, and 2,412 of those got a wrong status or type.

**7. A record that counts characters, and was cut short and then closed, can be repaired as whole.** `00107nam a2200061 a 4500001000900000100001800009245001800027^67026020^1 $aТолстой, Лев.^10$aАнна Ка]` has lost `ренина^`. Its 100 shows that the lengths count characters, and no terminator closes its 245. It should be quarantined, as it is without the `]`. README.md says that records that are cut anywhere in their text are, and this isn't among NOTES.md's coincidences. It's `repaired` with the title `Анна Ка`, and the exit is 0. Of 20,000 such records in Russian and Japanese, cut at any byte of their fields, 140 were repaired, some in the middle of a character.

**8. One lost terminator can move text to other tags, in a record that counts characters.** `00185nam a2200097 a 4500001000900000003000400009008004100013245001300054260000900067852001100076^30922961^DLC^850101s1922    nyu           000 1 eng d^10$a1922$a漱石  $cの 歴史^  $a夏目$a夏目^]` only lacks the `^` after `漱石`. Every number is right, so it should get that back, or be quarantined. It's `repaired` with the 260's text on the end of its 245. The 852's text is cut in the middle of `目`, and shared between the 260 and the 852. The exit is 0. It's like bug 3, but the record's end is whole. It's rare: 8 of 20,000 in Russian and Japanese.

Bug 1 has one more form, in plain ASCII. `--accept` loads H and `^67026020^1 $aMelville, Herman.^10$aMoby]` with that title, and exits with 0.

### For the owner to decide
README.md or NOTES.md allows each of these, but they could hurt a catalog. The exit is 0 unless it's given.

- **Outside ASCII, two records that ran together can be repaired as one, though two fields contradict the directory.** `00125nam a2200061 a 4500001000900000100002800009245002600037^67026020^1 $aТолстой, Николай.^10$aРевизор.^]` joins Tolstoy's control number and surname to Gogol's forename and title. Of 20,000 joins that reached past the last fields, 286 in Russian were repaired, and 88 in English.
- **Text that was overwritten by NULs, as by a bad sector, is called repaired.** H and `^@@@@@@@@@1 $aMelville, Herman.^10$aMoby Dick.^]` gets a 001 of eight NULs, and its ledger line only says that a terminator changed. That happened to 271 of 3,000 records with a zeroed run that took in a terminator. Should a run of NULs be taken for a spoiled terminator?
- `--accept` loads a record that has lost its leader, if 24 other bytes stand there. B with NULs for its leader is loaded with NULs for its status and type. The sheet doesn't show a proposal's leader, so a reviewer wouldn't see that either.
- A record with line feeds that also shares its last terminator is nearly always quarantined (1,909 of 2,000), and `--accept` leaves it. `00107nam a2200061 a 4500001000900000100002200009245001500031~67026020~1 $aMelville, Herman.~10$aMoby Dick.]` is called a tie, though it has one proposal and every length is right. The exit is 1.
- A sheet that was saved with only carriage returns for its line breaks is read as one comment, with no warning. `--accept` then loads the first proposals in place of the reviewer's rulings.
