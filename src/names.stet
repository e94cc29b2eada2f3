// The names that a contest shows its players by.
import unicode
import ./account
import ./state { State }

// Returns a name for each user, in the same order.
pub fn shown(db: State, ids: [Text]) -> List<Text> {
  told_apart(ids.map(id => account.name_of(db, id)))
}

// A name that an earlier one has taken gets the lowest number, from 2, that makes it differ.
fn told_apart(own_names: [Text]) -> List<Text> {
  claim result.size == own_names.size and all_differ(result)

  var names = List<Text>(), taken = Set<Text>()
  for own_name in own_names {
    var name = own_name, number = 1
    while taken.has(key_of(name)) {
      number += 1
      name = "{own_name} ({number})"
    }

    taken.add(key_of(name))
    names.push(name)
  }

  names
}

pub spec fn all_differ(names: [Text]) -> Bool {
  every later in 0..names.size {
    every earlier in 0..later { key_of(names[earlier]) != key_of(names[later]) }
  }
}

// Names count as the same if they differ only in capitals or in spacing.
fn key_of(name: Str) -> Text { unicode.name_key(unicode.words(name).join(" ")) }
