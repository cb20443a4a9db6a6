part of sorting

spec fn is_key(key: Key) -> Bool {
  key.3.size > 0 and key.0 == not key.3[0].starts_with("/") and are_weights(key.3[0], true, key.1)
}

// The same name always weighs the same, and less than a pattern's *.
spec fn are_weights(address: Str, ignores_case: Bool, weights: Weights) -> Bool {
  opaque
  names = address.bytes.parts('/')
  weights.size == names.size and every i in 0..names.size {
    weights[i].size > 0
      and if is_pattern(address) and i == names.size - 1 {
        weights[i][0] == Int(Kind.wildcard)
      } else {
        weights[i][0] < Int(Kind.wildcard)
          and weigh_name(names[i], ignores_case) returns _
          and weigh_name(names[i], ignores_case) == weights[i]
      }
  }
}

proof fn keys_compare(a: Key, b: Key, c: Key) {
  claim not (a < b and b < a)
  claim a < b or b < a or a == b
  claim not a < c or a < b or b < c
}

proof fn are_ordered(keys: [Key]) { claim is_strict_weak_order(keys, (a, b) => a < b) }

proof fn does_not_hide(earlier: Key, later: Key) {
  require is_key(earlier) and is_key(later) and not (later < earlier)
  claim not hides(earlier.3[0], later.3[0])

  if hides(earlier.3[0], later.3[0]) { outweighs(earlier.3[0], later.3[0], earlier.1, later.1) }
}

// A pattern sorts after each other address that it matches.
proof fn outweighs(pattern: Str, address: Str, wide: Weights, narrow: Weights) {
  require hides(pattern, address)
  require are_weights(pattern, true, wide) and are_weights(address, true, narrow)
  claim narrow < wide
  claim address.starts_with("/") == pattern.starts_with("/")

  folder = pattern.bytes[..pattern.size - 2]
  rest = address.bytes[pattern.size - 1..]
  parts_join(folder, '/', ['*'])
  parts_join(folder, '/', rest)
  depth = folder.parts('/').size
  prove wide.size == depth + 1 and narrow.size > depth

  // They tie as far as the folder.
  prove every i in 0..depth { narrow[i] == wide[i] }

  // Then the * weighs more than any name.
  prove narrow[depth] < wide[depth]
}

spec fn is_key_of(row: List<Text>, key: Key) -> Bool {
  opaque
  sort_key(row) returns _ and sort_key(row) == key and key.3 == row
}

spec fn is_in_order(rows: [List<Text>]) -> Bool {
  opaque
  (every row in rows { sort_key(row) returns _ }) and every later in 0..rows.size {
    every earlier in 0..later { not (sort_key(rows[later]) < sort_key(rows[earlier])) }
  }
}

// A key has its whole row in it, so different rows never tie.
proof fn one_order(a: List<List<Text>>, b: List<List<Text>>) {
  require is_permutation(a, b) and is_in_order(a) and is_in_order(b)
  claim a == b

  (first, second) = (a.map(row => sort_key(row)), b.map(row => sort_key(row)))
  prove every i in 1..second.size { second[i - 1] < second[i] or second[i - 1] == second[i] } by {
    keys_compare(second[i - 1], second[i], second[i])
  }

  permutation_sorted(first, second, (x, y) => x < y)
}
