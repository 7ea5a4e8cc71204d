# Notes

## Open questions about the spec
- **Which MARC?** The spec names no dialect. This reads the layout that MARC 21 and UNIMARC share: a 24-byte leader, and directory entries with a 3-byte tag, a 4-digit length and a 5-digit position.
- **May a repair overwrite a printable byte that stands where a terminator belongs?** It could be a spoiled terminator, or the last letter of a field that lost its terminator. We take the safe side, and quarantine the record. So an export that has `^` for each terminator has to be translated before it's pushed.

## Rules that must always hold
1. A sound record comes out byte for byte, whatever damage lies around it.
2. A repair changes only lengths, positions and terminators. My catalog text is left alone.
3. When two repairs fit equally well, a person gets to decide: the record is quarantined.
4. Nothing in my export is lost or handed back twice. Each byte is in exactly one finding, in order.
5. A record that's called sound or repaired will load: its lengths, directory and terminators agree.
6. The findings don't depend on how the loader cuts the file into pushes.
7. No export, however damaged, crashes or hangs the loader.
