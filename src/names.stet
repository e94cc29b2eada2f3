// The names that a contest shows its players by. An account's name is saved as it was typed. Here
// it's cleaned, numbered if it's taken, and then isolated, so that the page can draw it as it
// comes.
import unicode
import ../share/typed_text
import ./account
import ./state { State }

// A round's screen shows this for the viewer's own seat, so it's taken from the start.
const own_seat_name = "You"

// Returns a name for each user, in the same order. Each is safe to put in a sentence.
pub fn ready_to_draw(db: State, ids: [Text]) -> List<Text> {
  numbered_and_isolated(ids.map(id => cleaned_or_player(account.name_of(db, id))))
}

// A name with nothing to see in it would leave its seat blank.
fn cleaned_or_player(typed: Str) -> Text {
  name = typed_text.cleaned(typed)
  if key_of(name).is_empty() { "Player" } else { name }
}

// A name that's taken gets the lowest number, from 2, that makes it differ. The number goes inside
// the isolate, so that it stays at the end of a name that reads from right to left.
fn numbered_and_isolated(own_names: [Text]) -> List<Text> {
  claim result.size == own_names.size and all_differ(result) and none_is_you(result)
  claim keeps_free_names(own_names, result)

  // `taken` has each key that's in use, with the last number that was tried after it. Going on from
  // there keeps this fast however many namesakes a host has removed.
  var names = List<Text>(), taken = Map<Text, Int>()
  taken[key_of(own_seat_name)] = 1
  for at, own_name in own_names {
    invariant names.size == at and all_differ(names) and has_keys_of(taken, names)
    invariant none_is_you(names) and keeps_free_names(own_names, names)

    var name = typed_text.isolated(own_name), key = key_of(name)
    own_key = copy key
    while taken.has(key) {
      invariant has_keys_of(taken, names) and key == key_of(name)
      invariant name == typed_text.isolated(own_name) or taken.has(own_key)

      taken[own_key] += 1
      name = typed_text.isolated("{own_name} ({taken[own_key]})")
      key = key_of(name)
    }

    taken[key] = 1
    names.push(name)
  }

  names
}

pub spec fn all_differ(names: [Text]) -> Bool {
  every later in 0..names.size {
    every earlier in 0..later { key_of(names[earlier]) != key_of(names[later]) }
  }
}

pub spec fn none_is_you(names: [Text]) -> Bool {
  every name in names { key_of(name) != key_of("You") }
}

// A player is shown by their own name, unless it's "You" or an earlier one is already shown by it.
spec fn keeps_free_names(own_names: [Text], names: [Text]) -> Bool {
  every i, name in names {
    unnumbered = typed_text.isolated(own_names[i])
    name == unnumbered
      or key_of(unnumbered) == key_of("You")
      or any earlier in 0..i { key_of(names[earlier]) == key_of(unnumbered) }
  }
}

spec fn has_keys_of(taken: Map<Text, Int>, names: [Text]) -> Bool {
  every key: Text {
    taken.has(key) == (key == key_of("You") or any name in names { key_of(name) == key })
  }
}

// Names count as the same if they differ only in capitals, in spacing or in invisible characters.
fn key_of(name: Str) -> Text {
  unicode.name_key(unicode.words(typed_text.without_invisibles(name)).join(" "))
}
