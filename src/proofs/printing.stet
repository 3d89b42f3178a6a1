part of printing

spec fn joined(printouts: [Printout]) -> [u8] { printouts.flat_map(printout => printout.bytes()) }

spec fn is_worded(printout: Printout, findings: [Entry], write: Int, book: Phrasebook) -> Bool {
  first = write * conjectures_per_write
  printout.bytes() == listing(findings, first, first + conjectures_per_write, book)
}

proof fn listings_join(findings: [Entry], from: Int, middle: Int, to: Int, book: Phrasebook) {
  require 0 <= from <= middle <= to
  claim listing(findings, from, to, book)
    == listing(findings, from, middle, book) + listing(findings, middle, to, book)
}

proof fn listing_ends(findings: [Entry], from: Int, to: Int, book: Phrasebook) {
  claim listing(findings, from, to, book) == listing(findings, from, min(to, findings.size), book)
}

proof fn writes_join(printouts: [Printout], findings: [Entry], first: Int, book: Phrasebook) {
  require first >= 0,
    every i in 0..printouts.size { is_worded(printouts[i], findings, first + i, book) }

  spec from = first * conjectures_per_write
  spec to = (first + printouts.size) * conjectures_per_write
  claim joined(printouts) == listing(findings, from, to, book)

  if printouts.size > 0 {
    writes_join(printouts[..printouts.size - 1], findings, first, book)
    listings_join(findings, from, to - conjectures_per_write, to, book)
  }
}
