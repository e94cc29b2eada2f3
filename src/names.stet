// The names that a contest shows its players by.
import unicode

pub spec fn all_differ(names: [Text]) -> Bool {
  every later in 0..names.size {
    every earlier in 0..later { key_of(names[earlier]) != key_of(names[later]) }
  }
}

// Names count as the same if they differ only in capitals or in spacing.
fn key_of(name: Str) -> Text { unicode.name_key(unicode.words(name).join(" ")) }
