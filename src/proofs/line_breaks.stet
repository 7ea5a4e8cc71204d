// Why putting a field terminator in each pair's place changes no text.

part of line_breaks

pub proof fn whole_record_keeps_text(bytes: [u8], whole: [u8]) {
  require rules.has_pairs(bytes, whole)

  claim rules.keeps_text(bytes, whole)

  opener: u8 = if bytes == rules.paired(whole, 0x0d) { 0x0d } else { 0x1e }
  end = rules.number(whole, 12, 5) - 1
  head_is_kept(whole, end, opener)
  text_is_kept(whole[end..], opener)
}

proof fn head_is_kept(whole: [u8], end: Int, opener: u8) {
  require 0 <= end <= whole.size, every at in 0..end { whole[at] != 0x1e }
  decreases whole.size

  claim rules.paired(whole, opener) == whole[..end] + rules.paired(whole[end..], opener)

  if whole.size > 0 {
    head_is_kept(whole[..whole.size - 1], min(end, whole.size - 1), opener)
  }
}

proof fn text_is_kept(bytes: [u8], opener: u8) {
  require not rules.is_text(opener)

  claim rules.text_of(rules.paired(bytes, opener)) == rules.text_of(bytes)

  if bytes.size > 0 { text_is_kept(bytes[..bytes.size - 1], opener) }
}
