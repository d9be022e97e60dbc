// The state of the interface, and what the user can do to it. It knows nothing about drawing.
import ./history { History, Id }
import ./search { Index }

// What was loaded. It never changes, so it's kept out of App, which is copied for each key.
pub data Atlas { past: History, index: Index }

pub fn Atlas.of(take past: History) -> Atlas { Atlas { index: Index.of(past), past } }

pub data Search { query: Text = "", matches: Frozen<List<Id>>, selected: Size = 0 }

pub fn Search.of(atlas: Atlas, query: Str) -> Search {
  Search { query, matches: Frozen.of(atlas.index.find(query)) }
}

pub data App { search: Search }

pub fn App.new(atlas: Atlas) -> App { App { search: Search.of(atlas, "") } }
