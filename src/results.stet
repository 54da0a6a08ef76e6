// The messages that a search lists. If it has to read them, the list grows a step at a time.
import io
import ./inside
import ./mailbox { Index, Source }

// Keys are handled between steps, so a step ends at the first of these that it reaches.
const step_time = 15ms
const step_messages = 500

// `stopped` has the reason why the rest of the messages can't be read.
pub type Progress = searching | complete | stopped(Text)

// Both lists are of positions in the index.
pub type Results {
  pub readonly candidates: Frozen<List<Size>>,  // the messages whose rows fit the search
  pub readonly terms: List<inside.Term>,
  pub readonly matches: Frozen<List<Size>>,
  pub readonly progress: Progress,
  read_count: Size = 0,  // how many of the candidates have been read
}

pub fn Results.new(take rows: List<Size>, take terms: List<inside.Term>) -> Results {
  candidates = Frozen.of(rows)
  if terms.is_empty() {
    return Results { candidates, terms, matches: candidates, progress: :complete }
  }

  Results { candidates, terms, matches: Frozen.of(List<Size>()), progress: :searching }
}

// Reads a few more messages. Matches are only added at the end, so each row stays where it is.
pub fn Results.step(edit self, index: Index, file: io.File) {
  if @progress is not :searching { return }
  @read_some(index, file) catch e {
    @progress = :stopped(
      if e.reason is :changed {
        "the file has changed"
      } else {
        "the file can't be read: {e.unquoted()}"
      }
    )
  }
}

fn Results.read_some(edit self, index: Index, file: io.File) {
  deadline = Clock.monotonic() + step_time
  for _ in 0..step_messages {
    at = @candidates.value.get(@read_count) else {
      // There may have been nothing to read, and so nothing to show that the file has changed.
      index.check_unchanged(file)
      @progress = :complete
      return
    }

    @judge_next(index.load(file, index.entries[at]))
    if Clock.monotonic() >= deadline { return }
  }
}

fn Results.judge_next(edit self, source: Source) {
  require @read_count < @candidates.value.size

  at = @candidates.value[@read_count]
  if inside.fits(source, @terms) { @matches.edit_value(matches => matches.push(at)) }
  @read_count += 1
}

pub fn Results.percent_read(self) -> Int {
  if @read_count == 0 { 0 } else { 100 * @read_count / @candidates.value.size }
}
