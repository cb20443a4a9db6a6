// Sorts the cleaned list from A to Z.
import ./addresses { is_path }
import ./patterns { is_pattern, matches }

part lemmas/sorting

// Each row begins with its old address.
pub fn a_to_z(rows: [List<Text>]) -> List<List<Text>> {
  claim is_permutation(result, rows) and is_in_order(result)
  claim has_paths_first(result) and hides_no_rule(result)

  var keys = rows.map(row => sort_key(row))
  spec unsorted = keys
  proof are_ordered(keys)
  keys.sort()
  proof {
    prove every key in unsorted { is_key(key) and is_key_of(key.3, key) }
    prove every key in keys { is_key(key) and is_key_of(key.3, key) }
    prove every later in 0..keys.size {
      every earlier in 0..later { not (keys[later] < keys[earlier]) }
    }

    prove every later in 0..keys.size {
      every earlier in 0..later { not hides(keys[earlier].3[0], keys[later].3[0]) }
    } by {
      does_not_hide(keys[earlier], keys[later])
    }

    permutation_map(keys, unsorted, key => key.3)
    prove unsorted.map(key => key.3) == rows
  }

  keys.map(key => key.3)
}

spec fn has_paths_first(rows: [List<Text>]) -> Bool {
  every later, row in rows {
    every above in rows[..later] { above[0].starts_with("/") or not row[0].starts_with("/") }
  }
}

// The first rule that matches wins, so a pattern would take the visitors of a later rule under it.
spec fn hides(above: Str, below: Str) -> Bool { above != below and matches(above, below) }

spec fn hides_no_rule(rows: [List<Text>]) -> Bool {
  every later, row in rows {
    every above in rows[..later] { not hides(above[0], row[0]) }
  }
}

pub proof fn pasted_order_is_ignored(rows: List<List<Text>>, others: List<List<Text>>) {
  require is_permutation(rows, others)
  claim if a_to_z(rows) returns sorted {
    if a_to_z(others) returns also_sorted { sorted == also_sorted }
  }

  if a_to_z(rows) returns sorted {
    if a_to_z(others) returns also_sorted { one_order(sorted, also_sorted) }
  }
}

// An address has weights for each name between its slashes, so a section's rules stay together.
type Weights = List<List<Int>>

// Whether it's a whole URL, its weights in small letters, and two ways to settle a tie.
type Key = (Bool, Weights, Weights, List<Text>)

fn sort_key(row: List<Text>) -> Key {
  claim is_key(result) and result.3 == row

  from = row[0]
  (not is_path(from), weigh(from, ignores_case: true), weigh(from), row)
}

// These are in the order that they sort. A server may take /shop to match any query, so /shop?id=5
// goes above it.
type Kind = query | end | punctuation | number | letter | wildcard

table kind_of(byte: u8) -> Kind {
  '?'                    => :query
  '0'..='9'              => :number
  'a'..='z' or 'A'..='Z' => :letter
  else                   => :punctuation
}

fn weigh(address: Str, ignores_case: Bool = false) -> Weights {
  claim are_weights(address, ignores_case, result)

  var weights = address.bytes.split('/').list().map(name => weigh_name(name, ignores_case))
  if is_pattern(address) { weights[weights.size - 1] = [Int(Kind.wildcard)] }
  weights
}

const digits = ascii_set("0123456789")
const zeros = ascii_set("0")

fn weigh_name(name: [u8], ignores_case: Bool) -> List<Int> {
  claim result.size > 0 and result[0] < Int(Kind.wildcard)

  var weights = List<Int>(), at = 0
  while at < name.size {
    kind = kind_of(name[at])
    weights.push(Int(kind))
    if kind == :number {
      // A number goes by its length and then its digits, so none is too long to compare.
      (start, end) = (name.skip(at, zeros), name.skip(at, digits))
      weights.push(end - start)
      for digit in name[start..end] { weights.push(digit) }
      at = end
    } else {
      weights.push(if ignores_case { name[at].lower_ascii() } else { name[at] })
      at += 1
    }
  }

  weights.push(Int(Kind.end))
  weights
}
