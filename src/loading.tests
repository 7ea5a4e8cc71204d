// Runs an export through the library, as a loader would.

import ../salvager { Salvager, accept, propose }
import ./judging { Finding, Verdict }
import ./reason { Reason }
import ./repair { Repair }
import ./rulings { Range, Ruling }

// Pushes an export in pieces of the given size, and returns all the findings.
pub fn salvage(bytes: [u8], piece_size: Int = 4096) -> List<Finding> {
  var salvager = Salvager.new(), findings = List<Finding>()
  for piece in bytes.chunks(piece_size) {
    salvager.push(piece) catch _ { panic("the export isn't finished") }
    while salvager.next() is some(finding) { findings.push(finding) }
  }

  salvager.finish()
  while salvager.next() is some(finding) { findings.push(finding) }
  findings
}

pub fn verdicts(bytes: [u8]) -> List<Verdict> { salvage(bytes).map(finding => finding.verdict) }

// Returns the records that are loaded with --accept. It loads all that a plain load does.
pub fn loaded(bytes: [u8]) -> List<List<u8>> {
  salvage(bytes).filter_map(finding => match finding.verdict {
    :sound => some(finding.original)
    :repaired(repaired) => some(repaired.record)
    :quarantined(_) => accept(finding)?.repair.record
  })
}

// Returns the repair of an export that's one repaired record.
pub fn only_repair(bytes: [u8]) -> Repair {
  [:repaired(repaired)] = verdicts(bytes) else panic("it should be one repaired record")
  repaired
}

// Returns the record that's accepted for a stretch that's quarantined for that reason, and has a
// proposal.
pub fn accepted(stretch: [u8], reason: Reason) -> List<u8>? {
  [finding] = salvage(stretch) else panic("it should be one stretch")
  if finding.verdict != :quarantined(reason) { panic("its verdict is {finding.verdict}") }
  if propose(stretch).list.is_empty() { panic("it should have a proposal") }
  (try accept(finding)).repair.record
}

// Reads a ruling that's written as `COVERED START+SIZE ...`.
pub fn ruling_of(line: Str) -> Ruling {
  numbers = line.replace("+", " ").words().map(word => word.to_int() else panic("it's a number"))
  ranges = numbers[1..].chunks(2).map(pair => Range { start: pair[0], size: pair[1] })
  Ruling { covered: numbers[0], ranges }
}

// Returns the record that weighing gives, with none of the shortcuts for whole records.
pub fn mended(stretch: [u8]) -> List<u8> { repair.repair(stretch).1.record }
