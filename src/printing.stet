// Writes findings to standard output.
import io
import parallel
import ./report { Phrasebook, Printout, wording }
import ./shelf { Entry, Shelf, Unpacked }

part proofs/printing

const conjectures_per_write = 64
const writes_per_batch = 16
const conjectures_per_batch = conjectures_per_write * writes_per_batch

// The words for a range of the findings, which are numbered from 1.
pub spec fn listing(findings: [Entry], from: Int, to: Int, book: Phrasebook) -> [u8] {
  decreases max(to, 0)

  if to <= from or to <= 0 { return [] }
  last = findings.get(to - 1) else return listing(findings, from, to - 1, book)
  listing(findings, from, to - 1, book) + wording(to, last.conjecture, book)
}

fn word_write(
  shelf: Shelf,
  findings: [Entry],
  write: Size,
  book: Phrasebook,
  edit printout: Printout,
) {
  proved require every found in findings { shelf.entries.has(found) }
  claim is_worded(printout, findings, write, book)

  first = write * conjectures_per_write
  var unpacked = Unpacked {}
  printout.clear()
  for index in first..min(first + conjectures_per_write, findings.size) {
    invariant printout.bytes() == listing(findings, first, index, book)

    shelf.unpack(findings[index], edit unpacked)
    printout.add(index + 1, unpacked.conjecture, book)
  }

  proof listing_ends(findings, first, first + conjectures_per_write, book)
}

fn word_batch(
  shelf: Shelf,
  findings: [Entry],
  batch: Size,
  book: Phrasebook,
  edit printouts: [Printout],
) {
  proved require every found in findings { shelf.entries.has(found) }
  proved require printouts.size == writes_per_batch
  spec first = batch * conjectures_per_batch
  claim joined(printouts) == listing(findings, first, first + conjectures_per_batch, book)

  printouts.parallel_each((i, edit printout) => {
    invariant every done in 0..i {
      is_worded(printouts[done], findings, batch * writes_per_batch + done, book)
    }

    word_write(shelf, findings, batch * writes_per_batch + i, book, edit printout)
  })

  proof writes_join(printouts, findings, batch * writes_per_batch, book)
}

// The bytes that have been printed. A proof can't follow writes beside other cores, so it keeps
// this.
pub type Record = ProofOnly<List<u8>>

fn write_batch(printouts: [Printout], edit record: Record) {
  claim io.printed() is some(out) and record == old record + out
  claim record == old record + joined(printouts)

  for printout in printouts { Stdout.write(printout.bytes()) }
  record = proof_only(record + joined(printouts))
}

// Other cores word the next batch of conjectures while this one writes the last.
pub fn print_findings(shelf: Shelf, findings: [Entry], book: Phrasebook) -> Record {
  proved require every found in findings { shelf.entries.has(found) }
  claim if succeeds { result == listing(findings, 0, findings.size, book) }
  claim never uses Stdout except [write_batch, fail_if_output_was_lost]

  var record: Record = proof_only([])
  var ready = List.filled(writes_per_batch, Printout())
  var next = List.filled(writes_per_batch, Printout())
  word_batch(shelf, findings, 0, book, edit ready)
  batch_count = findings.size.ceil_div(conjectures_per_batch)
  for batch in 0..batch_count {
    spec first = batch * conjectures_per_batch

    invariant record == listing(findings, 0, first, book)
    invariant joined(ready) == listing(findings, first, first + conjectures_per_batch, book)
    invariant ready.size == writes_per_batch and next.size == writes_per_batch

    _ = parallel.both_complete(
      () => write_batch(ready, edit record),
      () => word_batch(shelf, findings, batch + 1, book, edit next),
    )

    swap(edit ready, edit next)
    proof listings_join(findings, 0, first, first + conjectures_per_batch, book)
  }

  proof listing_ends(findings, 0, batch_count * conjectures_per_batch, book)
  fail_if_output_was_lost()
  record
}

fn fail_if_output_was_lost() {
  io.with_stdout(_ => {})
}
