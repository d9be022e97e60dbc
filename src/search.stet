// Finds districts by any name that they've had, or by code.
import text_search
import ./history { History, Id }
import ./sheet

type Entry { id: Id, name: Text, code: Text }

// The entries are folded, and in order of name. Among namesakes, the newest comes first.
pub type Index { entries: List<Entry> }

// A district is found by its name or its code, typed with any case and accents.
pub proof fn finds_every_district(past: History, id: Id, query: Str) {
  require id < past.districts.size
  claim if text_search.fold(sheet.tidy(query)) == text_search.fold(past.districts[id].label.name)
      or text_search.fold(sheet.tidy(query)) == text_search.fold(past.districts[id].label.code) {
    Index.of(past).find(query).has(id)
  }
}

pub fn Index.of(past: History) -> Index {
  claim every id, district in past.districts {
    any entry in result.entries {
      entry.id == id
        and entry.name == text_search.fold(district.label.name)
        and entry.code == text_search.fold(district.label.code)
    }
  }

  var entries = List.filled_by(past.districts.size, id => {
    label = past.districts[id].label
    Entry { id, name: text_search.fold(label.name), code: text_search.fold(label.code) }
  })

  entries.sort_by(entry => (entry.name[..], -entry.id))
  Index { entries }
}

// Returns the districts whose name or code is the query, then those whose name starts with it, and
// then the others that have all of its words. Case and accents are ignored.
pub fn Index.find(self, query: Str) -> List<Id> {
  claim every entry in @entries {
    if entry.name == text_search.fold(sheet.tidy(query))
        or entry.code == text_search.fold(sheet.tidy(query)) {
      result.has(entry.id)
    }
  }

  folded = text_search.fold(sheet.tidy(query))
  words = folded.words().list()
  var exact = List<Id>(), starting = List<Id>(), containing = List<Id>()
  for entry in @entries {
    if entry.name == folded or entry.code == folded {
      exact.push(entry.id)
    } else if entry.name.starts_with(folded) {
      starting.push(entry.id)
    } else if words.all(word => entry.name.contains(word) or entry.code.starts_with(word)) {
      containing.push(entry.id)
    }
  }

  exact + starting + containing
}
