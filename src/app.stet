// The state of the interface, and what the user can do to it. It knows nothing about the screen.
import io
import ./filters
import ./mailbox { Entry, Index }
import ./message { Message }
import ./prefixes { Query }
import ./reading { Reading }
import ./saving
import ./search

// The interface copies this at every key, so whatever is large is Frozen.
pub type App {
  pub readonly index: Frozen<Index>,
  keys: Frozen<List<search.Key>>,
  pub readonly query: Text = "",
  pub readonly has_bad_date: Bool = false,
  pub readonly matches: Frozen<List<Size>>,  // the positions in the index of the listed messages
  pub selected: Size = 0,  // a row of the list
  pub trail: List<Reading> = [],  // the open message, and then each that was opened inside the last
  pub readonly notice: Text = "",  // how the last action went
  pub is_asking_to_salvage: Bool = false,
}
  // The list is never out of date, and each message is searched by its own key.
  claim @keys.value.size == @index.entries.size
    and every at, entry in @index.entries { @keys.value[at].summary == entry.summary }
  claim @matches.value == find(@index.entries, @keys.value, prefixes.parse(@query))

  // So it has just the messages that fit every term.
  claim if prefixes.parse(@query) returns query and search.parse(query.words) returns terms {
    every at, entry in @index.entries {
      @matches.value.has(at)
        == (not query.has_bad_date
          and (every term in terms { search.fits(entry.summary, term) })
          and every filter in query.filters { filters.fits(entry.summary, filter) })
    }
  }

pub fn App.new(take index: Index) -> App {
  keys = index.entries.map(entry => search.Key.new(entry.summary))
  matches = find(index.entries, keys, prefixes.parse(""))
  App { index: Frozen.of(index), keys: Frozen.of(keys), matches: Frozen.of(matches) }
}

// Returns the positions of the entries whose rows fit the query.
fn find(entries: [Entry], keys: [search.Key], query: Query) -> List<Size> {
  require keys.size == entries.size

  if query.has_bad_date { return [] }
  search.find(keys, search.parse(query.words))
    .filter(at => query.filters.all(filter => filters.fits(entries[at].summary, filter)))
}

pub fn App.entry_at(self, row: Size) -> read Entry { @index.entries[@matches.value[row]] }

// Lists the messages that match `query`, and selects the newest.
pub fn App.search(edit self, query: Str) {
  claim @query == query

  parsed = prefixes.parse(query)
  @matches = Frozen.of(find(@index.entries, @keys.value, parsed))
  @has_bad_date = parsed.has_bad_date
  @query = query
  @selected = 0
}

pub fn App.open_selected(edit self, file: io.File) {
  if @matches.value.is_empty() { return }
  source = @index.load(file, @entry_at(@selected)) catch e {
    @notice = "Can't open the message: {e.unquoted()}"
    return
  }

  @trail = [Reading.new(Message.new(source))]
}

// Opens the selected part in place of its message, and returns whether it could.
pub fn App.descend(edit self) -> Bool {
  selected = @trail.last()?.part() else return false
  inner = Message.from_part(selected) else {
    @notice = "This part has no text to show."
    return false
  }

  @trail.push(Reading.new(inner))
  true
}

// Saves the selected part. If it's damaged, this asks what to do instead.
pub fn App.save_part(edit self, folder: Path) {
  selected = @trail.last()?.part() else {
    @notice = "This message has no attachments."
    return
  }

  if selected.kind is :group {
    @notice = "This only holds other parts. Press Tab to choose one of them."
    return
  }

  name = saving.save(folder, selected) catch e {
    match e {
      saving.Damaged(_) => @is_asking_to_salvage = true
      io.Error(problem) => @notice = "Not saved: {problem.unquoted()}"
    }

    return
  }

  @notice = "Saved {name} in {folder.display()}"
}

pub fn App.salvage_part(edit self, folder: Path) {
  @is_asking_to_salvage = false
  selected = @trail.last()?.part() else return
  name = saving.salvage(folder, selected) catch e {
    @notice = "Not saved: {e.unquoted()}"
    return
  }

  @notice = "Saved what's left as {name} in {folder.display()}"
}

pub fn App.go_back(edit self) { _ = @trail.pop() }

pub fn App.dismiss_notice(edit self) { @notice.clear() }
