"""Records that the tests share."""

from catalog import record


def raw(text):
    """`^` and `]` are the terminators, `$` is the subfield delimiter, `~` is a line feed and `%` a carriage return."""
    return text.encode().translate(bytes.maketrans(b"^]$%~", b"\x1e\x1d\x1f\r\n"))


HEAD = raw("00108nam a2200061 a 4500001000900000100002200009245001500031")
MOBY = HEAD + raw("^67026020^1 $aMelville, Herman.^10$aMoby Dick.^]")
ODE = record([(b"001", b"id1"), (b"245", raw("10$aOde"))])

# Two neighboring fields have been edited, so it's quarantined. MENDED is what its proposal gives.
WHALE = HEAD + raw("^67026020^1 $aMelville, H.^10$aMoby Dick; or, The whale.^]")
MENDED = raw("00118nam a2200061 a 4500001000900000100001700009245003000026") + WHALE[60:]
MENDED_CHANGES = "record_length=1 base_address=0 field_lengths=2 field_positions=1 terminators=0"

# It has 99,999 bytes, which is the most that a leader can say.
LONGEST_FIELDS = [(b"505", raw("0 $a") + b"x" * size) for size in [9994] * 9 + [9857]]
LONGEST = record(LONGEST_FIELDS)

# It's nearly as long, with 4,997 fields. In MOST_TIED, 2,498 terminators have moved, and each makes a tie.
MOST = record([(b"001", b"67026020"), (b"100", raw("1 $aM."))] * 2498 + [(b"245", raw("10$aOde"))])
MOST_TIED = MOST.replace(raw("20^1"), raw("201^"))
