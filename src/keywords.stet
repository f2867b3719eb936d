// Builds and searches the keyword index.
import text_search
import unicode
import ./help_file { IndexEntry }
import ./manual { Conditional, Manual, Topic }
import ./values { Phrase, Values }

type EntriesByKey = Map<Text, IndexEntry>

// Terms that differ only in case, once their values are filled in, share an entry, under the first
// spelling.
pub fn index(source: Manual, model: Str) -> List<IndexEntry> {
  claim is_index_of(result, source, model)

  var entries = EntriesByKey()
  for id, topic in source.topics {
    invariant are_declared(entries, source, model)
    invariant every done, earlier in source.topics {
      _rest.has(done)
        or not earlier.models.has(model)
        or lists_terms(entries, done, earlier, source.values, model)
    }

    if topic.models.has(model) { add_terms(edit entries, id, topic, source.values, model) }
  }

  entries.values().sorted_by(entry => text_search.fold(entry.term))
}

fn add_terms(edit entries: EntriesByKey, id: Str, topic: Topic, values: Values, model: Str) {
  claim lists_terms(entries, id, topic, values, model)
  claim if are_keyed(old entries) { are_keyed(entries) }
  claim every key: Text {
    every other: Text {
      lists(entries, key, other)
        == (lists(old entries, key, other)
          or (other == id and has_term(topic.index_terms, key, values, model)))
    }
  }

  for at, line in topic.index_terms {
    invariant every key: Text {
      every other: Text {
        lists(entries, key, other)
          == (lists(old entries, key, other)
            or (other == id and has_term(topic.index_terms[..at], key, values, model)))
      }
    }

    if not line.models.has(model) { continue }
    term = line.value.fill(values, model)
    edit entry = entries.get_or_insert(term_key(term), IndexEntry { term, topics: [] })
    if entry.topics.last() != id { entry.topics.push(id) }
  }
}

// Unicode folds ß and ẞ to ss, but Maße and Masse are different words. So they're first swapped for
// a control character, which no term can hold.
fn term_key(term: Str) -> Text {
  unicode.name_key(term.replace("ß", "\u{0}").replace("ẞ", "\u{0}"))
}

spec fn are_keyed(entries: EntriesByKey) -> Bool {
  every key, entry in entries { key == term_key(entry.term) }
}

spec fn are_declared(entries: EntriesByKey, source: Manual, model: Str) -> Bool {
  are_keyed(entries) and every key: Text {
    every id: Text {
      if lists(entries, key, id) { is_declared(key, id, source, model) }
    }
  }
}

spec fn lists(entries: EntriesByKey, key: Str, id: Str) -> Bool {
  entries.get(key) is some(entry) and entry.topics.has(id)
}

spec fn lists_terms(
  entries: EntriesByKey,
  id: Str,
  topic: Topic,
  values: Values,
  model: Str,
) -> Bool {
  every line in topic.index_terms {
    if line.models.has(model) { lists(entries, key_of(line.value, values, model), id) }
  }
}

// The index lists a topic under a term just when an @index line for the model says so.
pub spec fn is_index_of(entries: [IndexEntry], source: Manual, model: Str) -> Bool {
  (every entry in entries {
    every id in entry.topics { is_declared(term_key(entry.term), id, source, model) }
  })
    and every id, topic in source.topics {
      every line in topic.index_terms {
        if topic.models.has(model) and line.models.has(model) {
          any entry in entries {
            term_key(entry.term) == key_of(line.value, source.values, model)
              and entry.topics.has(id)
          }
        }
      }
    }
}

spec fn is_declared(key: Str, id: Str, source: Manual, model: Str) -> Bool {
  source.topics.get(id) is some(topic)
    and topic.models.has(model)
    and has_term(topic.index_terms, key, source.values, model)
}

spec fn has_term(lines: [Conditional<Phrase>], key: Str, values: Values, model: Str) -> Bool {
  any line in lines {
    line.models.has(model) and key_of(line.value, values, model) == key
  }
}

spec fn key_of(term: Phrase, values: Values, model: Str) -> Text {
  term_key(term.fill(values, model))
}

// Returns the entries whose terms contain the text, whatever their case and accents.
pub fn search(entries: [IndexEntry], text: Str) -> List<IndexEntry> {
  folded = text_search.fold(text)
  entries.filter(entry => text_search.fold(entry.term).contains(folded))
}
