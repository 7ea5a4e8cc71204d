# Reviews

## 2027-01-07, of f17286d

`^` is a field terminator, `]` a record terminator, `$` a subfield delimiter, `~` a line feed, `%` a carriage return and `@` a NUL. Other text is UTF-8. H is `00108nam a2200061 a 4500001000900000100002200009245001500031`, so H and `^67026020^1 $aMelville, Herman.^10$aMoby Dick.^]` is sound.

### What I tried
I ran the released library through the C loader, with and without `--accept`, on about a million records that were made from known answers. They had recodings, edits or lengths in other units, crossed with 14 kinds of damage to numbers and terminators, in order and out of it, or were cut short and then padded. I also tried records of 4,500 fields, 20 MB runs of junk, links, a pipe, a full output, loading the output again, and giving the first proposals back as rulings.

Nothing crashed, hung or overwrote a file, and no large input took a second. On 5,000 records with mixed damage, the ledger's sizes added up, and rules 13 and 14 held.

### Bugs, worst first

**1. `--accept` loads records that were cut short, and exits with 0.** Each of these should stay in quarantine, with the exit 1. The ticket says that a record that stops before its declared end isn't accepted, "since text is missing". Each is given another reason, and is then accepted.

| Input | The 245 that's loaded |
|-|-|
| H and `^67026020^1 $aMelville, Herman.^10$aMoby@@@@@@@@` | `10$aMoby@@@@@@@@` |
| H and `%~67026020%~1 $aMelville, Herman.%~10$aMoby%~` | `~10$aMoby` |
| H and `~67026020~1 $aMelville, Herman.~10~` | `10` |
| `00106nam a2200061 a 4500001000900000100001800009245001700027^67026020^1 $aТолстой, Лев.^10$aВойна`, which counts characters, and has lost ` и мир.^]` | `10$aВойна` |

With seven NULs, the first is quarantined as cut short. README.md says that the third is "quarantined as cut short" too. Of 1,000 records that were cut in their last field and followed by 200 NULs or blanks, as in a tape's last block, all were accepted. So were all 1,000 that had `%~` for their terminators and after the cut, and 192 of 1,000 that counted characters and had nothing after the cut.

**2. A record with `%~` for its terminators can be loaded with a line feed at the start of every field.** That spoils the control number, and shifts each field's indicators. It should have the text between its line breaks, as in the ticket's case 2, or be quarantined.

- H and `%~67026020%~1 $aMelville, Herman%~10$aMoby Dick%~]`, which has lost two periods, is `repaired` without any option, and the exit is 0. Its fields are `~67026020`, `~1 $aMelville, Herman` and `~10$aMoby Dick`.
- H and `%~67026020%~1 $aMelville, Herman.%~10$aMoby Dick%~]`, which has lost one, is `accepted` in the same form, and the exit is 0. The right record is the sheet's second proposal. README.md says that a stretch stays in quarantine if it has a line feed for each terminator, and the proposal would keep one in a field.

Of 1,000 records from hosts/c/catalog.py that were recoded to Latin-1 and given `%~`, 10 were repaired like that, and 163 more were accepted like that. It also happens with `^~` for each terminator.

**3. A repair can make a control number out of the end of a title.** `00073nam a2200049 a 4500001000900014245001400000^10$aКаштанка.^67026020` counts characters, stores its 001 last, and has lost its last two terminators. Every number is right, so it should be repaired with the 245 `10$aКаштанка.` and the 001 `67026020`, or be quarantined whole. Without any option, it's `repaired` with the title cut in the middle of its second `а`, and the rest of the title as its 001. `67026020` goes to quarantine as "no record begins here". The exit is 1, but the sheet doesn't show the bad record.

It happens in ASCII too, after a hand edit: `00108nam a2200061 a 4500001000900037100002200000245001500022^1 $aMelville, Herman.^10$aMoby Dick, 2nd ed.^67026020` gets the 001 ` 2nd ed.`. Of 20,000 records that counted characters, had one field moved to the end and had lost their last two terminators, 51 were wrongly repaired.

**4. A repair can put fields under each other's tags, though the directory gives their order.** `00152nam a2200073 a 4500001000800000100002300033245002200056650002500008^67026020^ 0$aSociété française.^1 $aMérimée, Prosper.^10$aThéâtre complet.^]` was written by a program that doesn't count field terminators. Its lengths and positions all agree that the 650 is stored second. It should be repaired in that order, or be quarantined, as NOTES.md says of a repair that overrules numbers that point to another order. Without any option, it's `repaired` with the subject as its 100, the author as its 245 and the title as its 650, and the exit is 0. It's rare: 30 of 20,000 such records that were stored out of order were wrongly repaired, and 1 of 20,000 that were only recoded to Latin-1.

### For the owner to decide
README.md or NOTES.md allows each of these, but they could hurt a catalog. The exit is 0 unless it's given.

With `--accept`:
- **A record with `%~` that's stored out of order nearly always gets the wrong tags,** though every number in it is right (555 of 600). `00108nam a2200061 a 4500001000900000100002200024245001500009%~67026020%~10$aMoby Dick.%~1 $aMelville, Herman.%~]` has its title loaded as its 100. Should it accept a stretch that the directory puts in another order?
- It loads a record whose last field is split by a stray `]`, if it also counts characters. `10$aВойна и м]ир.` is loaded as `10$aВойна и м`. The rest is quarantined, and the exit is 1.
- It loads two records that ran together, as the ticket expects: H and `^67026020^1 $aMelvn, Jane.^10$aPride and Prejudice.^]`.
- It loads a record that has lost one line feed and gained another. H and `~67026020~1 $aMelville, Herman10$aMoby~ Dick.~]` gets the 245 ` Dick.`.
- I couldn't reproduce NOTES.md's third open question. In 80,000 small records of that kind, many with empty fields, no text came out under another tag.

Without it:
- Junk of just the right size completes a record that was cut short. H and `^67026020^1 $aMelville, Herman.^10$aMobyTAPE 7` is repaired with that title. A line break can do it: H and `~67026020~1 $aMelville, Herman.~10$aMoby Dick%~` gets a carriage return for its lost period.
- Text that's lost inside one field is taken for an edit. H and `^67026020^1 $aMelville, Herman.^10$aMoats.^]` is repaired.
- With no positions, fields of one length trade tags. `00108nam a2200061 a 4500001000900000100001500000245001500000^67026020^10$aMoby Dick.^1 $aPoe, E. A.^]` gets its title as its 100.
- A record that's quoted without terminators, in a damaged record's note, is loaded as a record of its own. The exit is 1, for the piece before it.
