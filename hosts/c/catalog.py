"""Makes up catalog records, and damages them and their rulings. It shares nothing with the library."""

FT, RT = b"\x1e", b"\x1d"
WORDS = "the of a history sea poems London 1922 45 Brontë études Москва 東京 v. (OCoLC)22450".split()
TAGS = [b"020", b"035", b"100", b"245", b"260", b"300", b"500", b"650", b"650", b"700", b"CAT"]


def record(fields, measure=len, order=None):
    """Writes (tag, text) pairs as a record. `measure` counts a text, and `order` is how they're stored."""
    order = order or range(len(fields))
    entries, position = {}, 0
    for index in order:
        tag, text = fields[index]
        entries[index] = b"%s%04d%05d" % (tag, measure(text) + 1, position)
        position += measure(text) + 1
    base = 25 + 12 * len(fields)
    leader = b"%05dnam a22%05d a 4500" % (base + position + 1, base)
    directory = b"".join(entries[index] for index in range(len(fields)))
    return leader + directory + FT + b"".join(fields[index][1] + FT for index in order) + RT


def fields_of(data):
    """Returns a record's (tag, text) pairs as they're stored, or None if it isn't sound."""
    head, _, body = data.partition(FT)
    entries = [head[at : at + 12] for at in range(24, len(head), 12)]
    texts = body.split(FT)[:-1]
    if len(entries) != len(texts) or data.count(RT) != 1:
        return None
    order = sorted(range(len(entries)), key=lambda index: entries[index][7:])
    stored = dict(zip(order, texts))
    fields = [(entry[:3], stored[index]) for index, entry in enumerate(entries)]
    rewritten = record(fields, order=order)
    is_sound = rewritten[:5] + data[5:12] + rewritten[12:17] + data[17:24] + rewritten[24:] == data
    return [fields[index] for index in order] if is_sound else None


def sharing_terminator(data):
    """Takes out a record's last field terminator, and shortens the record's length to match."""
    return b"%05d" % (int(data[:5]) - 1) + data[5:-2] + RT


def characters(text):
    return len(text.decode())


def random_fields(rng):
    def subfield():
        return "\x1f" + rng.choice("abcz") + " ".join(rng.choices(WORDS, k=rng.randint(1, 4)))

    fields = [(b"001", b"%0*d" % (rng.choice([8, 12]), rng.randrange(10**8))), (b"003", b"DLC")]
    fields.append((b"008", b"850101s1922    nyu           000 1 eng  "))
    for tag in sorted(rng.choices(TAGS, k=rng.randint(1, 20))):
        text = rng.choice(["  ", "10", " 0"]) + "".join(subfield() for _ in range(rng.randint(1, 3)))
        fields.append((tag, text.encode()))
    return fields


def spoil_number(rng, data, count):
    entries = [(24 + 12 * index + at, width) for index in range(count) for at, width in [(3, 4), (7, 5)]]
    at, width = rng.choice([(0, 5), (12, 5)] * 3 + entries)
    number = rng.choice([0, rng.randrange(100), rng.randrange(10**width)])
    data[at : at + width] = rng.choice([b"%0*d" % (width, number), b" " * width])


def blank_directory(rng, data, count):
    at, width = rng.choice([(3, 9), (3, 4), (7, 5)])
    for entry in range(24, 24 + 12 * count, 12):
        data[entry + at : entry + at + width] = b"0" * width


def spoil_terminator(rng, data, count):
    at = rng.choice([at for at, byte in enumerate(data) if byte == FT[0]])
    data[at : at + 1] = rng.choice([b"", b"", b"\0", RT, FT + FT])


def drop_record_terminator(rng, data, count):
    if data.endswith(RT):
        del data[-1]


def add_stray(rng, data, count):
    at = rng.randrange(25 + 12 * count, len(data) - 2)
    data[at:at] = rng.choice([FT, RT])


DAMAGES = [spoil_number, spoil_number, blank_directory, spoil_terminator, drop_record_terminator, add_stray]


def recoded_to_latin_1(rng, count):
    """Returns an export of such records, and what it should give."""
    export, wanted = bytearray(), bytearray()
    for _ in range(count):
        fields = random_fields(rng)
        export += record(fields).decode().encode("latin-1", "replace")
        wanted += record([(tag, text.decode().encode("latin-1", "replace")) for tag, text in fields])
    return export, wanted


def heavily_damaged(rng):
    fields = random_fields(rng)
    order = rng.choice([None, rng.sample(range(len(fields)), len(fields))])
    data = record(fields, rng.choice([len, characters]), order)
    data = bytearray(rng.choice([data, data, sharing_terminator(data)]))
    for damage in rng.choices(DAMAGES, k=rng.randrange(3)):
        damage(rng, data, len(fields))
    for _ in range(rng.randrange(4)):
        at = rng.randrange(25 + 12 * len(fields), len(data))
        data[at : at + rng.randrange(3)] = rng.randbytes(rng.randrange(3))
    return bytes(data).replace(FT, rng.choice([FT, FT, b"\n", b"\r\n"])) + rng.choice([b"", b"\r\n", b"TAPE 7"])


def mistaken(rng, line):
    """Moves some of a ruling's boundaries, or gives its ranges to other entries."""
    offset, covered, *ranges = line.split()
    ranges = [[int(number) for number in word.split("+")] for word in ranges]
    for span in rng.choices(ranges, k=rng.randrange(3)):
        earlier = rng.choice([0, 0, 1, 2, -1])
        span[:] = span[0] - earlier, max(0, span[1] + earlier + rng.choice([0, 0, 1, 2, -1]))
    if rng.random() < 0.5:
        rng.shuffle(ranges)
    covered = int(covered) + rng.choice([0, 0, 0, -1, -2, -3, 1])
    return f"{offset} {covered} " + " ".join(f"{start}+{size}" for start, size in ranges)
