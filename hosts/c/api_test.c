// Tests the library's interface from C.
#undef NDEBUG
#include <assert.h>
#include <string.h>

#include "salvager.h"

#define FT "\x1e"
#define RT "\x1d"
#define FIELDS FT "id1" FT "10\x1f" "aOde" FT RT
#define SOUND "00062nam a2200049 a 4500001000400000245000800004" FIELDS

static salvager_Bytes bytes_of(const char *text) {
  return (salvager_Bytes){(const uint8_t *)text, strlen(text)};
}

static bool equals(salvager_U8List list, const char *text) {
  return list.size == strlen(text) && memcmp(list.data, text, list.size) == 0;
}

// Pushes the export a byte at a time, from memory that's gone once each call returns.
static void load(salvager_Salvager *salvager, const char *export) {
  salvager_Salvager_new(salvager);
  for (const char *at = export; *at; at++) {
    uint8_t byte = (uint8_t)*at;
    assert(salvager_Salvager_push(salvager, (salvager_Bytes){&byte, 1}).kind == salvager_NothingOrPushError_ok);
  }
  salvager_Salvager_finish(salvager);
}

static salvager_Finding next(salvager_Salvager *salvager) {
  salvager_FindingOrNone finding = salvager_Salvager_next(salvager);
  assert(finding.is_some);
  return finding.value;
}

static void test_findings_outlive_their_salvager(void) {
  salvager_Salvager salvager;
  load(&salvager, "junk" SOUND);
  salvager_Finding junk = next(&salvager), record = next(&salvager);
  assert(!salvager_Salvager_next(&salvager).is_some);
  salvager_drop_Salvager(&salvager);

  assert(junk.offset == 0 && equals(junk.original, "junk"));
  assert(junk.verdict.kind == salvager_Verdict_quarantined);
  assert(junk.verdict.quarantined == salvager_Reason_no_leader);
  assert(record.offset == 4 && equals(record.original, SOUND));
  assert(record.verdict.kind == salvager_Verdict_sound);
  salvager_drop_Finding(&junk);
  salvager_drop_Finding(&record);
}

static void test_a_repair_comes_with_its_original(void) {
  const char *stale = "00061nam a2200049 a 4500001000300000245000800003" FIELDS;
  salvager_Salvager salvager;
  load(&salvager, stale);
  salvager_Finding finding = next(&salvager);
  assert(finding.verdict.kind == salvager_Verdict_repaired);
  assert(equals(finding.original, stale) && equals(finding.verdict.repaired.record, SOUND));

  salvager_Changes changes = finding.verdict.repaired.changes;
  assert(changes.record_length && !changes.base_address && !changes.terminators);
  assert(changes.field_lengths == 1 && changes.field_positions == 1);
  salvager_drop_Finding(&finding);
  salvager_drop_Salvager(&salvager);
}

static void test_empty_and_late_pushes(void) {
  salvager_Salvager salvager;
  salvager_Salvager_new(&salvager);
  assert(salvager_Salvager_push(&salvager, (salvager_Bytes){NULL, 0}).kind == salvager_NothingOrPushError_ok);
  salvager_Salvager_finish(&salvager);
  assert(salvager_Salvager_push(&salvager, bytes_of(SOUND)).kind == salvager_NothingOrPushError_failed);
  assert(!salvager_Salvager_next(&salvager).is_some);
  salvager_drop_Salvager(&salvager);
}

static void test_a_ruling_needs_no_salvager(void) {
  salvager_Bytes original = bytes_of("00000nam a2200049 a 4500001000000000245000000000" FIELDS "\r\n");
  salvager_Range ranges[] = {{.start = 49, .size = 3}, {.start = 53, .size = 7}};
  salvager_Ruling ruling = {.covered = 62, .ranges = {ranges, 2, 0}};
  salvager_RuledOrRefusal ruled = salvager_apply_ruling(original, &ruling);
  assert(ruled.kind == salvager_RuledOrRefusal_ok && equals(ruled.ok.repair.record, SOUND));
  assert(ruled.ok.rest.is_some && equals(ruled.ok.rest.value.original, "\r\n"));
  assert(ruled.ok.rest.value.reason == salvager_Reason_padding);
  salvager_drop_Ruled(&ruled.ok);

  // A wild number is refused, and doesn't abort the caller.
  ranges[0] = (salvager_Range){.start = INT64_MIN, .size = INT64_MAX};
  ruled = salvager_apply_ruling(original, &ruling);
  assert(ruled.kind == salvager_RuledOrRefusal_failed && ruled.failed == salvager_Refusal_out_of_place);
}

int main(void) {
  assert(salvager_is_sound(bytes_of(SOUND)) && !salvager_is_sound(bytes_of(SOUND "\n")));
  test_findings_outlive_their_salvager();
  test_a_repair_comes_with_its_original();
  test_empty_and_late_pushes();
  test_a_ruling_needs_no_salvager();
}
