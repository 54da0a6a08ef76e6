// The messages that a search lists. If it has to read them, the list grows a step at a time.
import io
import ./inside_search { InsideTerm }
import ./loading
import ./mailbox { Index }
import ./ordering { is_rising }
import ./source { Source }

// Keys are handled between steps, so a step ends at the first of these that it reaches.
const step_time = 15ms
const step_messages = 500

// `stopped` has the reason why the rest of the messages can't be read.
pub type Progress = searching | complete | stopped(Text)

// Both lists are of positions in the index.
pub type Results {
  pub readonly candidates: Frozen<List<Size>>,  // the messages whose rows fit the search
  pub readonly terms: List<InsideTerm>,
  pub readonly matches: Frozen<List<Size>>,
  pub readonly progress: Progress,
  read_count: Size = 0,                               // how many of the candidates have been read
  sources: ProofOnly<List<Source>> = proof_only([]),  // what was read for each of those
}
  claim is_rising(@candidates.value) and is_rising(@matches.value)
  claim if @terms.is_empty() {
    @matches.value == @candidates.value and @progress is :complete
  }
  claim if not @terms.is_empty() {
    are_sifted(@matches.value, @candidates.value, @read_count, @sources, @terms)
  }

  // A list that may still be missing a match isn't passed off as complete.
  claim if @progress is :complete { @terms.is_empty() or @read_count == @candidates.value.size }

// Whether `matches` are just those of the first `count` candidates whose sources fit the terms.
spec fn are_sifted(
  matches: [Size],
  candidates: [Size],
  count: Int,
  sources: [Source],
  terms: [InsideTerm],
) -> Bool {
  sources.size == count
    and count <= candidates.size
    and (every at in matches { candidates[..count].has(at) })
    and every k in 0..count {
      matches.has(candidates[k]) == inside_search.fits(sources[k], terms)
    }
}

pub fn Results.new(take rows: List<Size>, take terms: List<InsideTerm>) -> Results {
  proved require is_rising(rows)
  claim result.candidates.value == rows and result.terms == terms

  candidates = Frozen.of(rows)
  if terms.is_empty() {
    return Results { candidates, terms, matches: candidates, progress: :complete }
  }

  Results { candidates, terms, matches: Frozen.of(List<Size>()), progress: :searching }
}

// Reads a few more messages. Matches are only added at the end, so each row stays where it is.
pub fn Results.step(edit self, index: Index, file: io.File) {
  claim @candidates == old @candidates and @terms == old @terms
  claim @matches.value.starts_with(old @matches.value)

  if @progress is not :searching { return }
  candidates = @candidates.value
  (end, deadline) =
    (min(@read_count + step_messages, candidates.size), Clock.monotonic() + step_time)

  // Each edit of a Frozen list would copy it, so it's copied just once.
  var matches = copy @matches.value
  {
    while @read_count < end and Clock.monotonic() < deadline {
      at = candidates[@read_count]
      source = loading.load(index, file, index.entries[at])
      if inside_search.fits(source, @terms) { matches.push(at) }
      @sources = proof_only(@sources + [source])
      @read_count += 1
    }

    // There may have been nothing to read, and so nothing to show that the file has changed.
    index.check_unchanged(file)
    if @read_count == candidates.size { @progress = :complete }
  } catch e {
    @progress = :stopped(reason_for(e))
  }

  @matches = Frozen.of(matches)
}

fn reason_for(problem: io.Error) -> Text {
  if problem.reason is :changed { return "the file has changed" }
  "the file can't be read: {problem.unquoted()}"
}

pub fn Results.percent_read(self) -> Int {
  if @read_count == 0 { 0 } else { 100 * @read_count / @candidates.value.size }
}
