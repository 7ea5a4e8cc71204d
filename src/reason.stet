// Why a stretch of an export was quarantined.

pub table Reason       | explanation: Str {
  padding              | "only line breaks, blanks or spare terminators"
  no_leader            | "no record begins here"
  cut_short            | "the record stops before its declared end"
  unreadable_directory | "the directory's tags can't be made out"
  ambiguous            | "two repairs fit equally well"
  no_fit               | "no repair fits the lengths, the directory and the terminators"
  unlike_tag           | "the best repair leaves a field without the form that its tag calls for"
  different_text       | "the directory describes other text, so two records may have run together"
  unsure_order         | "the fields seem to be out of order, and the directory can't say how"
  terminator_or_text   | "a byte stands where a terminator belongs, and it may be catalog text"
  too_long             | "a field or the record is longer than MARC's digits can say"
  too_tangled          | "there are too many possible repairs to compare them all"
  unsure_leader        | "it follows a record that was cut short, and its leader may hold that record's text"
}
