// Builds and searches the keyword index.
import text_search
import unicode
import ./help_file { IndexEntry }
import ./manual { Manual, selected }

// Terms that differ only in case share an entry, under the first spelling.
pub fn index(source: Manual, model: Str) -> List<IndexEntry> {
  claim every entry in result { is_included(entry, source, model) }

  var entries = Map<Text, IndexEntry>()
  for id, topic in source.topics {
    invariant every _, entry in entries { is_included(entry, source, model) }

    if not topic.models.has(model) { continue }
    for term in selected(topic.index_terms, model) {
      invariant every _, entry in entries { is_included(entry, source, model) }

      edit entry = entries.get_or_insert(unicode.name_key(term), IndexEntry { term, topics: [] })
      if entry.topics.last() != id { entry.topics.push(id) }
    }
  }

  entries.values().sorted_by(entry => text_search.fold(entry.term))
}

spec fn is_included(entry: IndexEntry, source: Manual, model: Str) -> Bool {
  every id in entry.topics { source.includes(id, model) }
}

// Returns the entries whose terms contain the text, whatever their case and accents.
pub fn search(entries: [IndexEntry], text: Str) -> List<IndexEntry> {
  folded = text_search.fold(text)
  entries.filter(entry => text_search.fold(entry.term).contains(folded))
}
