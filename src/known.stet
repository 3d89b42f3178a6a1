// Reads a file of the problems that a coach already has, and tries each one to catch typing slips.
import ./lines { Mistake, each_line }
import ./shelf { Page, Unpacked, are_complete, most_objects }
import ./transcript { Transcript }
import ./trials { Panel, Row, Trial, each_panel, has_passed }

// Why a conjecture is refused, though there's nothing wrong with its wording.
table Refusal    | message: Str {
  degenerate     | "one of this conjecture's steps is degenerate"
  untrue         | "this conjecture is false"
  repeats_a_step | "this conjecture's `Then` line only repeats a `Let` line"
}

fn Refusal.at(self, line_number: Int) -> Mistake { Mistake { line_number, message: @message } }

type KnownFile {
  page: Page,
  take_lines: List<Int> = [],  // one for each of the page's conjectures
  transcript: Transcript = Transcript(),
  mistake: Mistake? = none,  // It's kept until the end, since a trial may find an earlier one.
}
  claim are_complete(@page.entries)
  claim if @mistake is none {
    every entry in @page.entries { not entry.conjecture.repeats_a_step() }
  }

fn KnownFile.read_line(edit self, number: Int, line: [u8]) {
  if @mistake is not none { return }
  finished = @transcript.read_line(number, line) catch mistake {
    @mistake = mistake
    return
  }

  conjecture = finished else return
  @page.add(conjecture)
  @take_lines.push(@transcript.take_line)

  // It still goes to trial, so that one that's also false is reported as false.
  if conjecture.repeats_a_step() { @mistake = Refusal.repeats_a_step.at(@transcript.take_line) }
}

// Looks among the first `count` conjectures. It stops early, since a degenerate one is slow to
// fail.
fn first_failure(page: Page, count: Size, panel: Panel) -> Size? {
  proved require are_complete(page.entries) and count <= page.entries.size
  claim if result is some(failed) {
    failed < count and not has_passed(page.entries[failed].conjecture, panel.trials)
  }

  claim every i in 0..(result else count) { has_passed(page.entries[i].conjecture, panel.trials) }

  var unpacked = Unpacked {}, rows = List<Row>()
  for index in 0..count {
    invariant every done in 0..index { has_passed(page.entries[done].conjecture, panel.trials) }

    page.unpack(index, edit unpacked)
    if not panel.passes(unpacked.conjecture, edit rows) { return index }
  }

  none
}

// Returns how many conjectures come before the first that fails a trial.
fn count_passing(page: Page, trials: [Trial]) -> Size {
  proved require are_complete(page.entries)
  claim result <= page.entries.size
  claim every i in 0..result { has_passed(page.entries[i].conjecture, trials) }
  claim result == page.entries.size or not has_passed(page.entries[result].conjecture, trials)

  var count: Size = page.entries.size
  each_panel(trials, most_objects(page.entries), (first, panel) => {
    invariant count <= page.entries.size and every i in 0..count {
      has_passed(page.entries[i].conjecture, trials[..min(first, trials.size)])
    }

    invariant count == page.entries.size or not has_passed(page.entries[count].conjecture, trials)

    count = first_failure(page, count, panel) else count
  })

  count
}

fn KnownFile.finish(take self, trials: [Trial]) -> Page {
  claim if succeeds {
    every entry in result.entries {
      has_passed(entry.conjecture, trials) and not entry.conjecture.repeats_a_step()
    }
  }

  passing = count_passing(@page, trials)
  if passing < @page.entries.size {
    var failed = Unpacked {}
    @page.unpack(passing, edit failed)
    can_draw = trials.all(trial => trial.can_draw(failed.conjecture))
    refusal: Refusal = if can_draw { :untrue } else { :degenerate }
    fail refusal.at(@take_lines[passing])
  }

  if @mistake is some(mistake) { fail mistake }
  @transcript.check_finished()
  take @page
}

// Returns a file's conjectures, or fails with its first mistake.
pub fn read_known_file<E>(
  page_number: Size,
  trials: [Trial],
  next_chunk: fn() -> List<u8>? fails E,
) -> Page {
  claim if succeeds {
    every entry in result.entries {
      has_passed(entry.conjecture, trials) and not entry.conjecture.repeats_a_step()
    }
  }

  var file = KnownFile { page: Page(page_number) }
  each_line(next_chunk, (number, line) => file.read_line(number, line))
  file.finish(trials)
}
