// A small loader. It salvages one export into two new files, and prints a ledger that has a line
// for each stretch: its offset, its size, its verdict and any details, with tabs between them.
#include <errno.h>
#include <inttypes.h>
#include <stdio.h>
#include <stdlib.h>
#include <string.h>

#include "salvager.h"

enum { EXIT_QUARANTINED = 1, EXIT_TROUBLE = 2 };

typedef struct {
  const char *name;
  FILE *stream;
} File;

typedef struct {
  File records, quarantine;
  bool needs_review;
} Loader;

static void give_up(const char *name) {
  fprintf(stderr, "loader: %s: %s\n", name, strerror(errno));
  exit(EXIT_TROUBLE);
}

static File open_file(const char *name, const char *mode) {
  FILE *stream = fopen(name, mode);
  if (!stream) give_up(name);
  return (File){name, stream};
}

static void write_bytes(File file, salvager_U8List bytes) {
  if (fwrite(bytes.data, 1, bytes.size, file.stream) != bytes.size) give_up(file.name);
}

static void close_file(File file) {
  bool has_failed = ferror(file.stream);
  if (fclose(file.stream) != 0 || has_failed) give_up(file.name);
}

static void print_changes(salvager_Changes changes) {
  printf("record_length=%d base_address=%d field_lengths=%" PRId64 " field_positions=%" PRId64 " terminators=%d\n",
         changes.record_length, changes.base_address, changes.field_lengths, changes.field_positions,
         changes.terminators);
}

static void keep(Loader *loader, const salvager_Finding *finding) {
  printf("%" PRId64 "\t%zu\t", finding->offset, finding->original.size);
  switch (finding->verdict.kind) {
    case salvager_Verdict_sound:
      write_bytes(loader->records, finding->original);
      puts("sound");
      break;
    case salvager_Verdict_repaired:
      write_bytes(loader->records, finding->verdict.repaired.record);
      printf("repaired\t");
      print_changes(finding->verdict.repaired.changes);
      break;
    case salvager_Verdict_quarantined: {
      salvager_Str why = salvager_explain(finding->verdict.quarantined);
      write_bytes(loader->quarantine, finding->original);
      printf("quarantined\t%.*s\n", (int)why.size, why.data);
      if (finding->verdict.quarantined != salvager_Reason_padding) loader->needs_review = true;
      break;
    }
  }
}

static void drain(Loader *loader, salvager_Salvager *salvager) {
  salvager_FindingOrNone next;
  while ((next = salvager_Salvager_next(salvager)).is_some) {
    keep(loader, &next.value);
    salvager_drop_Finding(&next.value);
  }
}

int main(int argc, char **argv) {
  if (argc != 4) {
    fputs("usage: loader EXPORT RECORDS QUARANTINE\n", stderr);
    return EXIT_TROUBLE;
  }

  // With "x", a slip in the arguments can't overwrite the only copy of an export.
  File export = open_file(argv[1], "rb");
  Loader loader = {.needs_review = false};
  loader.records = open_file(argv[2], "wbx");
  loader.quarantine = open_file(argv[3], "wbx");

  salvager_Salvager salvager;
  salvager_Salvager_new(&salvager);

  static uint8_t piece[65536];
  size_t size;
  while ((size = fread(piece, 1, sizeof piece, export.stream)) > 0) {
    salvager_Salvager_push(&salvager, (salvager_Bytes){piece, size});  // It only fails after finish.
    drain(&loader, &salvager);
  }
  close_file(export);

  salvager_Salvager_finish(&salvager);
  drain(&loader, &salvager);
  salvager_drop_Salvager(&salvager);

  close_file(loader.records);
  close_file(loader.quarantine);
  close_file((File){"standard output", stdout});
  return loader.needs_review ? EXIT_QUARANTINED : EXIT_SUCCESS;
}
