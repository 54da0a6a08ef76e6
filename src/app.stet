// The state of the interface, and what the user can do to it. It knows nothing about the screen.
import io
import ./loading
import ./mailbox { Entry, Index }
import ./message { Message }
import ./ordering { is_rising }
import ./prefixes { Query }
import ./reading { Reading }
import ./results { Results }
import ./row_search
import ./saving
import ./word_search

// A mailbox of this size is searched as each key is typed. In a larger one, that could make typing
// slow, so the search only begins afterward.
const small_mailbox_bytes = 1 << 20

// The interface copies this at every key, so whatever is large is Frozen.
pub type App {
  pub readonly index: Frozen<Index>,
  keys: Frozen<List<word_search.Key>>,
  pub readonly query: Text = "",
  pub readonly parsed: Query,
  pub readonly results: Results,
  pub selected: Size = 0,  // a row of the list
  pub trail: List<Reading> = [],  // the open message, and then each that was opened inside the last
  pub readonly notice: Text = "",  // how the last action went
  pub is_asking_to_salvage: Bool = false,
}
  // The list is never out of date, and each message is searched by its own key.
  claim @keys.value.size == @index.entries.size
    and every at, entry in @index.entries { @keys.value[at].summary == entry.summary }
  claim @results.candidates.value == find(@index.entries, @keys.value, prefixes.parse(@query))
  claim @parsed == prefixes.parse(@query) and @results.terms == @parsed.inside_terms

  // So its candidates are just the messages whose rows fit every term.
  claim if prefixes.parse(@query) returns query and word_search.parse(query.words) returns terms {
    every at, entry in @index.entries {
      @results.candidates.value.has(at)
        == (not query.has_bad_date
          and (every term in terms { word_search.fits(entry.summary, term) })
          and every term in query.row_terms { row_search.fits(entry.summary, term) })
    }
  }

pub fn App.new(take index: Index) -> App {
  keys = index.entries.map(entry => word_search.Key.new(entry.summary))
  parsed = prefixes.parse("")
  results = Results.new(find(index.entries, keys, parsed), parsed.inside_terms)
  App { index: Frozen.of(index), keys: Frozen.of(keys), parsed, results }
}

// Returns the positions of the entries whose rows fit the query.
fn find(entries: [Entry], keys: [word_search.Key], query: Query) -> List<Size> {
  require keys.size == entries.size
  claim is_rising(result)

  if query.has_bad_date { return [] }
  var found = word_search.find(keys, word_search.parse(query.words))
  found.retain(at => query.row_terms.all(term => row_search.fits(entries[at].summary, term)))
  found
}

pub fn App.match_count(self) -> Size { @results.matches.value.size }

pub fn App.entry_at(self, row: Size) -> read Entry { @index.entries[@results.matches.value[row]] }

// Drops the last search, begins to list the messages that match `query`, and selects the newest.
pub fn App.search(edit self, query: Str, file: io.File) {
  claim @query == query

  parsed = prefixes.parse(query)
  @results = Results.new(find(@index.entries, @keys.value, parsed), parsed.inside_terms)
  @parsed = parsed
  @query = query
  @selected = 0
  if @index.file_size() <= small_mailbox_bytes { @search_further(file) }
}

pub fn App.search_further(edit self, file: io.File) { @results.step(@index.value, file) }

pub fn App.open_selected(edit self, file: io.File) {
  if @match_count() == 0 { return }
  source = loading.load(@index.value, file, @entry_at(@selected)) catch e {
    @notice = "Can't open the message: {e.unquoted()}"
    return
  }

  @trail = [Reading.seeking(Message.new(source), 0, @results.terms)]
}

// Opens the selected part in place of its message, and returns whether it could.
pub fn App.descend(edit self) -> Bool {
  selected = @trail.last()?.part() else return false
  inner = Message.from_part(selected) else {
    @notice = "This part has no text to show."
    return false
  }

  // The search didn't look in a text part that's opened by itself.
  opened = if selected.kind is :forwarded {
    Reading.seeking(inner, @trail.size, @results.terms)
  } else {
    Reading.new(inner)
  }

  @trail.push(opened)
  true
}

// Saves the selected part. If it's damaged, this asks what to do instead.
pub fn App.save_part(edit self, folder: Path) {
  selected = @trail.last()?.part() else {
    @notice = "This message has no attachments."
    return
  }

  if selected.kind is :group {
    @notice = "This only holds other parts. Press Tab to choose one of them."
    return
  }

  name = saving.save(folder, selected) catch e {
    match e {
      saving.Damaged(_) => @is_asking_to_salvage = true
      io.Error(problem) => @notice = "Not saved: {problem.unquoted()}"
    }

    return
  }

  @notice = "Saved {name} in {folder.display()}"
}

// Saves the open message's attachments, and selects the first that couldn't be saved.
pub fn App.save_all(edit self, folder: Path) {
  edit open = @trail.last() else return
  tally = saving.save_all(folder, open.message.parts)
  if tally.not_saved.first() is some(at) { open.selected_part = at }

  var counts = List<Text>()
  if tally.saved > 0 { counts.push("{tally.saved} saved") }
  if tally.already_there > 0 { counts.push("{tally.already_there} already there") }
  if tally.not_saved.size > 0 { counts.push("{tally.not_saved.size} not saved") }
  @notice = if counts.is_empty() {
    "This message has no attachments."
  } else {
    "{counts.join(", ")}, in {folder.display()}"
  }
}

pub fn App.salvage_part(edit self, folder: Path) {
  @is_asking_to_salvage = false
  selected = @trail.last()?.part() else return
  name = saving.salvage(folder, selected) catch e {
    @notice = "Not saved: {e.unquoted()}"
    return
  }

  @notice = "Saved what's left as {name} in {folder.display()}"
}

pub fn App.go_back(edit self) { _ = @trail.pop() }

pub fn App.dismiss_notice(edit self) { @notice.clear() }
