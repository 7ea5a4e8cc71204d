// A small loader. It salvages one export into two new files, and prints a ledger that has a line
// for each stretch: its offset, its size, its verdict and any details, with tabs between them. It
// can also print a sheet of what's quarantined, and take that back with a reviewer's rulings, or
// accept the first proposals without a review.
#define _POSIX_C_SOURCE 200809L
#include <errno.h>
#include <inttypes.h>
#include <stdio.h>
#include <stdlib.h>
#include <string.h>

#include "salvager.h"

enum { EXIT_QUARANTINED = 1, EXIT_TROUBLE = 2 };

typedef struct {
  const char *name;
  FILE *stream;
} File;

// A line of a sheet, which rules on the finding at `offset`.
typedef struct {
  size_t number;
  int64_t offset;
  salvager_Ruling ruling;
} RulingLine;

// A sheet's ruling lines, in the order of their offsets. The export has passed the first `done`.
typedef struct {
  const char *name;
  RulingLine *lines;
  size_t count, done;
} Rulings;

typedef struct {
  // With --review it only prints a sheet, and has no files or rulings.
  bool is_reviewing;
  // With --accept, a quarantined finding that has no ruling line is loaded by its first proposal.
  bool is_accepting;
  File records, quarantine;
  Rulings rulings;
  bool needs_review;
} Loader;

static void give_up(const char *name) {
  fprintf(stderr, "loader: %s: %s\n", name, strerror(errno));
  exit(EXIT_TROUBLE);
}

static File open_file(const char *name, const char *mode) {
  FILE *stream = fopen(name, mode);
  if (!stream) give_up(name);
  return (File){name, stream};
}

static salvager_Bytes bytes_of(salvager_U8List list) { return (salvager_Bytes){list.data, list.size}; }

static void write_bytes(File file, salvager_U8List bytes) {
  if (fwrite(bytes.data, 1, bytes.size, file.stream) != bytes.size) give_up(file.name);
}

static void close_file(File file) {
  bool has_failed = ferror(file.stream);
  if (fclose(file.stream) != 0 || has_failed) give_up(file.name);
}

// Makes room for one more item in an array that has `count`. The room doubles each time it's full.
static void *grown(void *items, size_t count, size_t item_size) {
  if ((count & (count - 1)) != 0) return items;
  items = realloc(items, (count ? 2 * count : 1) * item_size);
  if (!items) give_up("memory");
  return items;
}

static void complain(const Rulings *rulings, size_t line_number, const char *why, size_t size) {
  fprintf(stderr, "loader: %s: line %zu: %.*s\n", rulings->name, line_number, (int)size, why);
}

static void reject_sheet(const Rulings *rulings, size_t line_number, const char *why) {
  complain(rulings, line_number, why, strlen(why));
  exit(EXIT_TROUBLE);
}

static char *skip_blanks(char *at) { return at + strspn(at, " \t\r\n"); }

// Reads a run of digits, and moves past it.
static bool parse_number(char **at, int64_t *number) {
  if (**at < '0' || **at > '9') return false;
  errno = 0;
  *number = strtoll(*at, at, 10);
  return errno == 0;
}

// Reads OFFSET COVERED START+SIZE ..., which has to reach `end`.
static bool parse_ruling(char *at, const char *end, RulingLine *line) {
  if (!parse_number(&at, &line->offset)) return false;
  at = skip_blanks(at);
  if (!parse_number(&at, &line->ruling.covered)) return false;

  salvager_RangeList *ranges = &line->ruling.ranges;
  while ((at = skip_blanks(at)) < end) {
    salvager_Range range;
    if (!parse_number(&at, &range.start) || *at++ != '+' || !parse_number(&at, &range.size)) return false;
    ranges->data = grown(ranges->data, ranges->size, sizeof range);
    ranges->data[ranges->size++] = range;
  }
  return ranges->size > 0;
}

static int compare_lines(const void *first, const void *second) {
  const RulingLine *a = first, *b = second;
  if (a->offset != b->offset) return a->offset < b->offset ? -1 : 1;
  return (a->number > b->number) - (a->number < b->number);
}

static Rulings read_rulings(const char *name) {
  File sheet = open_file(name, "rb");
  Rulings rulings = {.name = name};
  char *text = NULL;
  size_t capacity = 0;
  ssize_t size;
  for (size_t number = 1; (size = getline(&text, &capacity, sheet.stream)) >= 0; number++) {
    char *start = skip_blanks(text), *end = text + size;
    if (start == end || *start == '#') continue;

    RulingLine line = {.number = number};
    if (!parse_ruling(start, end, &line)) reject_sheet(&rulings, number, "expected OFFSET COVERED START+SIZE ...");
    rulings.lines = grown(rulings.lines, rulings.count, sizeof line);
    rulings.lines[rulings.count++] = line;
  }
  if (!feof(sheet.stream)) give_up(name);
  free(text);
  close_file(sheet);

  if (rulings.count > 0) qsort(rulings.lines, rulings.count, sizeof *rulings.lines, compare_lines);
  for (size_t i = 1; i < rulings.count; i++) {
    if (rulings.lines[i].offset == rulings.lines[i - 1].offset) {
      reject_sheet(&rulings, rulings.lines[i].number, "an earlier line rules on the same offset");
    }
  }
  return rulings;
}

static void free_rulings(Rulings rulings) {
  for (size_t i = 0; i < rulings.count; i++) free(rulings.lines[i].ruling.ranges.data);
  free(rulings.lines);
}

static void print_changes(salvager_Changes changes) {
  printf("record_length=%d base_address=%d field_lengths=%" PRId64 " field_positions=%" PRId64 " terminators=%d\n",
         changes.record_length, changes.base_address, changes.field_lengths, changes.field_positions,
         changes.terminators);
}

static void keep_quarantined(Loader *loader, salvager_U8List original, salvager_Reason reason) {
  salvager_Str why = salvager_explain(reason);
  write_bytes(loader->quarantine, original);
  printf("quarantined\t%.*s\n", (int)why.size, why.data);
  if (reason != salvager_Reason_padding) loader->needs_review = true;
}

static void keep(Loader *loader, const salvager_Finding *finding) {
  printf("%" PRId64 "\t%zu\t", finding->offset, finding->original.size);
  switch (finding->verdict.kind) {
    case salvager_Verdict_sound:
      write_bytes(loader->records, finding->original);
      puts("sound");
      break;
    case salvager_Verdict_repaired:
      write_bytes(loader->records, finding->verdict.repaired.record);
      printf("repaired\t");
      print_changes(finding->verdict.repaired.changes);
      break;
    case salvager_Verdict_quarantined:
      keep_quarantined(loader, finding->original, finding->verdict.quarantined);
      break;
  }
}

static void keep_ruled(Loader *loader, const salvager_Finding *finding, const salvager_Ruled *ruled,
                       const char *verdict) {
  size_t covered = finding->original.size - (ruled->rest.is_some ? ruled->rest.value.original.size : 0);
  write_bytes(loader->records, ruled->repair.record);
  printf("%" PRId64 "\t%zu\t%s\t", finding->offset, covered, verdict);
  print_changes(ruled->repair.changes);
  if (ruled->rest.is_some) {
    salvager_Rest rest = ruled->rest.value;
    printf("%" PRId64 "\t%zu\t", finding->offset + (int64_t)covered, rest.original.size);
    keep_quarantined(loader, rest.original, rest.reason);
  }
}

// Returns the next ruling line, if its offset is no later than that.
static const RulingLine *next_line(Rulings *rulings, int64_t offset) {
  if (rulings->done == rulings->count || rulings->lines[rulings->done].offset > offset) return NULL;
  return &rulings->lines[rulings->done++];
}

static void report_unmatched(Loader *loader, const RulingLine *line) {
  const char *why = "no finding begins at its offset";
  complain(&loader->rulings, line->number, why, strlen(why));
  loader->needs_review = true;
}

// Keeps what a ruling or an accepted proposal makes of the finding, or else the finding as it is.
static void load(Loader *loader, const salvager_Finding *finding) {
  const RulingLine *line;
  while ((line = next_line(&loader->rulings, finding->offset)) && line->offset < finding->offset) {
    report_unmatched(loader, line);
  }

  if (line) {
    salvager_RuledOrRefusal ruled = salvager_apply_ruling(bytes_of(finding->original), &line->ruling);
    if (ruled.kind == salvager_RuledOrRefusal_ok) {
      keep_ruled(loader, finding, &ruled.ok, "reviewed");
      salvager_drop_Ruled(&ruled.ok);
      return;
    }

    salvager_Str why = salvager_explain_refusal(ruled.failed);
    complain(&loader->rulings, line->number, why.data, why.size);
    loader->needs_review = true;
  } else if (loader->is_accepting) {
    salvager_RuledOrNone accepted = salvager_accept(finding);
    if (accepted.is_some) {
      keep_ruled(loader, finding, &accepted.value, "accepted");
      salvager_drop_Ruled(&accepted.value);
      return;
    }
  }
  keep(loader, finding);
}

// Prints a line of the sheet for a field, or for a run of text, which has no tag.
static void print_range(salvager_Range range, const uint8_t *tag, const uint8_t *text, size_t size) {
  printf("#   %" PRId64 "+%" PRId64 " ", range.start, range.size);
  if (tag) printf("%.3s ", (const char *)tag);  // A ruling is refused unless its tags are letters and digits.
  salvager_Text shown = salvager_visible((salvager_Bytes){text, size});
  printf("\"%.*s\"\n", (int)shown.size, shown.size ? shown.data : "");
  salvager_drop_Text(&shown);
}

static size_t number_at(const uint8_t *digits, int width) {
  size_t number = 0;
  for (int i = 0; i < width; i++) number = 10 * number + (size_t)(digits[i] - '0');
  return number;
}

// The tags and texts are read from the record, which is sound, so they're just what would be loaded.
static void print_proposal(int64_t offset, const salvager_Proposal *proposal) {
  salvager_RangeList ranges = proposal->ruling.ranges;
  printf("#%" PRId64 " %" PRId64, offset, proposal->ruling.covered);
  for (size_t i = 0; i < ranges.size; i++) printf(" %" PRId64 "+%" PRId64, ranges.data[i].start, ranges.data[i].size);
  putchar('\n');

  const uint8_t *record = proposal->record.data, *fields = record + number_at(record + 12, 5);
  for (size_t i = 0; i < ranges.size; i++) {
    const uint8_t *entry = record + 24 + 12 * i;
    print_range(ranges.data[i], entry, fields + number_at(entry + 7, 5), number_at(entry + 3, 4) - 1);
  }
}

static void print_text_runs(salvager_Bytes original) {
  salvager_RangeList runs = salvager_text_runs(original);
  for (size_t i = 0; i < runs.size; i++) {
    print_range(runs.data[i], NULL, original.data + runs.data[i].start, (size_t)runs.data[i].size);
  }
  salvager_drop_RangeList(&runs);
}

// Prints the finding's part of the sheet, if it needs review.
static void review(Loader *loader, const salvager_Finding *finding) {
  if (finding->verdict.kind != salvager_Verdict_quarantined) return;
  if (finding->verdict.quarantined == salvager_Reason_padding) return;
  if (loader->needs_review) puts("# ");
  loader->needs_review = true;

  salvager_Str why = salvager_explain(finding->verdict.quarantined);
  printf("# Offset %" PRId64 ", size %zu: %.*s\n", finding->offset, finding->original.size, (int)why.size, why.data);

  salvager_Proposals proposals = salvager_propose(bytes_of(finding->original));
  for (size_t i = 0; i < proposals.list.size; i++) print_proposal(finding->offset, &proposals.list.data[i]);
  if (proposals.has_more) puts("# More repairs tie for best than are shown.");
  if (proposals.list.size == 0) {
    puts("# There's no proposal. These are its runs of text:");
    print_text_runs(bytes_of(finding->original));
  }
  salvager_drop_Proposals(&proposals);
}

static void drain(Loader *loader, salvager_Salvager *salvager) {
  salvager_FindingOrNone next;
  while ((next = salvager_Salvager_next(salvager)).is_some) {
    if (loader->is_reviewing) {
      review(loader, &next.value);
    } else {
      load(loader, &next.value);
    }
    salvager_drop_Finding(&next.value);
  }
}

// Returns the index of the first argument that's the option, or 0 if none is.
static int place_of(const char *option, int argc, char **argv) {
  for (int i = 1; i < argc; i++) {
    if (strcmp(argv[i], option) == 0) return i;
  }
  return 0;
}

int main(int argc, char **argv) {
  int review_at = place_of("--review", argc, argv), accept_at = place_of("--accept", argc, argv);
  Loader loader = {.is_reviewing = review_at == 1, .is_accepting = accept_at == 1};
  int first_file = loader.is_reviewing || loader.is_accepting ? 2 : 1, file_count = argc - first_file;
  if ((review_at && accept_at) || (loader.is_reviewing ? file_count != 1 : file_count != 3 && file_count != 4)) {
    fputs("usage: loader [--accept] EXPORT RECORDS QUARANTINE [RULINGS]\n       loader --review EXPORT\n", stderr);
    return EXIT_TROUBLE;
  }

  char **files = argv + first_file;
  File export = open_file(files[0], "rb");
  if (file_count == 4) loader.rulings = read_rulings(files[3]);
  if (!loader.is_reviewing) {
    // With "x", a slip in the arguments can't overwrite the only copy of an export.
    loader.records = open_file(files[1], "wbx");
    loader.quarantine = open_file(files[2], "wbx");
  }

  salvager_Salvager salvager;
  salvager_Salvager_new(&salvager);

  static uint8_t piece[65536];
  size_t size;
  while ((size = fread(piece, 1, sizeof piece, export.stream)) > 0) {
    salvager_Salvager_push(&salvager, (salvager_Bytes){piece, size});  // It only fails after finish.
    drain(&loader, &salvager);
  }
  close_file(export);

  salvager_Salvager_finish(&salvager);
  drain(&loader, &salvager);
  salvager_drop_Salvager(&salvager);

  const RulingLine *line;
  while ((line = next_line(&loader.rulings, INT64_MAX))) report_unmatched(&loader, line);
  free_rulings(loader.rulings);

  if (!loader.is_reviewing) {
    close_file(loader.records);
    close_file(loader.quarantine);
  }
  close_file((File){"standard output", stdout});
  return loader.needs_review ? EXIT_QUARANTINED : EXIT_SUCCESS;
}
