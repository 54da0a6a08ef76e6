// The messages that a search lists. If it has to read them, the list grows a step at a time.
import io
import ./inside
import ./mailbox { Index, Source }

// Keys are handled between steps, so a step ends at the first of these that it reaches.
const step_time = 15ms
const step_messages = 500

// `stopped` has the reason why the rest of the messages can't be read.
pub type Progress = searching | complete | stopped(Text)

// Both lists are of positions in the index.
pub type Results {
  pub readonly candidates: Frozen<List<Size>>,  // the messages whose rows fit the search
  pub readonly terms: List<inside.Term>,
  pub readonly matches: Frozen<List<Size>>,
  pub readonly progress: Progress,
  read_count: Size = 0,  // how many of the candidates have been read
}

pub fn Results.new(take rows: List<Size>, take terms: List<inside.Term>) -> Results {
  candidates = Frozen.of(rows)
  if terms.is_empty() {
    return Results { candidates, terms, matches: candidates, progress: :complete }
  }

  Results { candidates, terms, matches: Frozen.of(List<Size>()), progress: :searching }
}

// Reads a few more messages. Matches are only added at the end, so each row stays where it is.
pub fn Results.step(edit self, index: Index, file: io.File) {
  if @progress is not :searching { return }
  candidates = @candidates.value
  (end, deadline) =
    (min(@read_count + step_messages, candidates.size), Clock.monotonic() + step_time)

  // Each edit of a Frozen list would copy it, so it's copied just once.
  var matches = copy @matches.value
  {
    while @read_count < end and Clock.monotonic() < deadline {
      at = candidates[@read_count]
      if inside.fits(index.load(file, index.entries[at]), @terms) { matches.push(at) }
      @read_count += 1
    }

    // There may have been nothing to read, and so nothing to show that the file has changed.
    index.check_unchanged(file)
    if @read_count == candidates.size { @progress = :complete }
  } catch e {
    @progress = :stopped(reason_for(e))
  }

  @matches = Frozen.of(matches)
}

fn reason_for(problem: io.Error) -> Text {
  if problem.reason is :changed { return "the file has changed" }
  "the file can't be read: {problem.unquoted()}"
}

pub fn Results.percent_read(self) -> Int {
  if @read_count == 0 { 0 } else { 100 * @read_count / @candidates.value.size }
}
