// How README.md says that a request's fields are read. These are only for claims, and share no
// helper with the code that reads one.
import ./plan { Plan, Seconds }
import ./snapshot { Elapsed, QueueSize, Snapshot }

// What follows `key=`, if one of the words has that key.
pub spec fn value(words: [Str], key: Str) -> Str? {
  at = try words.find_where(word => word.cut('=').0 == key)
  words[at].cut('=').1
}

pub spec fn items(list: Str) -> [Str] {
  if list == "none" { [] } else { list.split(',').list() }
}

// Whether `calls` has every item of `list`, with its count, and nothing else.
pub spec fn are_calls(calls: Map<Text, QueueSize>, list: Str) -> Bool {
  (every item in items(list) {
    calls.get(item.cut(':').0) is some(count)
      and (item.cut(':').1 else "1").parse_digits(10) == count
  })
    and every name, _ in calls {
      any item in items(list) { item.cut(':').0 == name }
    }
}

// The same for walks, and how long ago each began.
pub spec fn are_walks(walks: Map<Text, Elapsed>, list: Str) -> Bool {
  (every item in items(list) {
    walks.get(item.cut(':').0) is some(age)
      and item.cut(':').1 is some(text)
      and Seconds.read(text) == age
  })
    and every name, _ in walks {
      any item in items(list) { item.cut(':').0 == name }
    }
}
