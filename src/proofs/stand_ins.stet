// Why replacing stand-ins changes no text, and why a record that has one for each field is found.

part of stand_ins

pub proof fn keeps_text(stretch: [u8], restored: [u8], record: [u8]) {
  require rules.restores(stretch, restored), rules.sound(record), rules.keeps_text(restored, record)

  claim rules.keeps_text(stretch, record)

  end = rules.number(record, 12, 5) - 1
  rules.stand_ins_are_not_text(stretch[end..], restored[end..])
}

// A sound record has a field terminator before its record terminator, and these bytes have none.
pub proof fn whole_record_is_a_repair(bytes: [u8], whole: [u8]) {
  require rules.has_stand_ins(bytes, whole)

  claim rules.keeps_text(bytes[..whole.size], whole)
  claim every at in 0..whole.size { not rules.begins_sound(bytes[at..]) }

  keeps_text(bytes[..whole.size], whole, whole)
}

// Once all the stand-ins are counted, the record terminator comes next.
proof fn stand_ins_are_counted(stretch: [u8], directory_end: Int, end: Int) {
  require rules.has_one_stand_in_each(stretch), directory_end + 1 == rules.number(stretch, 12, 5)
  require directory_end < end <= stretch.size, stretch[end - 1] == stretch[directory_end]
  require stretch[directory_end + 1..end].count(byte => byte == stretch[directory_end])
    == (directory_end - 24) / 12

  claim stretch.get(end) == 0x1d and every at in 0..end { not rules.is_terminator(stretch[at]) }

  // Either place follows a stand-in, so with as many before each, they can't differ.
  last = stretch.find_where(byte => rules.is_terminator(byte)) else 0
  low = min(end, last)
  high = max(end, last)
  prove stretch[directory_end + 1..high] == stretch[directory_end + 1..low] + stretch[low..high]
}

proof fn another_stand_in_follows(stretch: [u8], directory_end: Int, end: Int) {
  require rules.has_one_stand_in_each(stretch), directory_end + 1 == rules.number(stretch, 12, 5)
  require directory_end < end <= stretch.size
  require stretch[directory_end + 1..end].count(byte => byte == stretch[directory_end])
    < (directory_end - 24) / 12

  claim stretch[end..].has(stretch[directory_end])
}
