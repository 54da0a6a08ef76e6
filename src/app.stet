// The state of the interface, and what the user can do to it. It knows nothing about the screen.
import ./mailbox { Index }

// The interface copies this at every key, so whatever is large is Frozen.
pub type App { pub readonly index: Frozen<Index>, pub selected: Size = 0 }

pub fn App.new(take index: Index) -> App { App { index: Frozen.of(index) } }
