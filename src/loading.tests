// Runs an export through the library, as a loader would.

import ../salvager { Salvager, accept }
import ./judging { Finding, Verdict }

// Pushes an export in pieces of the given size, and returns all the findings.
pub fn salvage(bytes: [u8], piece_size: Int = 4096) -> List<Finding> {
  var salvager = Salvager.new(), findings = List<Finding>()
  for piece in bytes.chunks(piece_size) {
    salvager.push(piece) catch _ { panic("the export isn't finished") }
    while salvager.next() is some(finding) { findings.push(finding) }
  }

  salvager.finish()
  while salvager.next() is some(finding) { findings.push(finding) }
  findings
}

pub fn verdicts(bytes: [u8]) -> List<Verdict> { salvage(bytes).map(finding => finding.verdict) }

// Returns the records that are loaded with --accept. It loads all that a plain load does.
pub fn loaded(bytes: [u8]) -> List<List<u8>> {
  salvage(bytes).filter_map(finding => match finding.verdict {
    :sound => some(finding.original)
    :repaired(repaired) => some(repaired.record)
    :quarantined(_) => accept(finding)?.repair.record
  })
}
