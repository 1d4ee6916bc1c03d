// The names that a workshop's members are shown by, which tell twins apart: "Sam" and "Sam (2)".
import unicode
import ../share/apprentice_names
import ./state { Names }

// By user id.
pub type MemberNames = Map<Text, Text>

// Adds a name for each of these members who has none, in the order that they're listed.
pub fn completed(known: MemberNames, member_ids: [Text], accounts: Names) -> MemberNames {
  claim every id, name in known { result.get(id) == name }
  claim every id in member_ids { result.has(id) }
  claim if are_distinct(known) { are_distinct(result) }

  var names = copy known
  for id in member_ids {
    if not names.has(id) { names[id] = for_newcomer(accounts.get(id) else "", names) }
  }

  names
}

spec fn are_distinct(names: MemberNames) -> Bool {
  opaque

  every id, name in names {
    not apprentice_keys.has(unicode.name_key(name)) and every other_id, other in names {
      other_id == id or unicode.name_key(other) != unicode.name_key(name)
    }
  }
}

fn for_newcomer(own_name: Str, others: MemberNames) -> Text {
  claim not is_taken(result, others)

  var name: Text = own_name, number = 1
  while is_taken(name, others) {
    number += 1
    name = "{unicode.trim(own_name)} ({number})"
  }

  name
}

const apprentice_keys: List<Text> = ([apprentice_names.caller] + apprentice_names.knotters).map(
  name => unicode.name_key(apprentice_names.in_full(name))
)

fn is_taken(name: Str, others: MemberNames) -> Bool {
  key = unicode.name_key(name)
  apprentice_keys.has(key) or others.any((_, other) => unicode.name_key(other) == key)
}

pub fn of_member(names: MemberNames, id: Str) -> Text {
  names.get(id) else panic("every member has a name, and whoever has a seat is a member")
}
