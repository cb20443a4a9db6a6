// Sorts the cleaned list from A to Z.
import ./patterns { is_pattern }

// Each row begins with its old address.
pub fn a_to_z(take rows: List<List<Text>>) -> List<List<Text>> {
  rows.sorted_by(row => {
    from = row[0]
    (not from.starts_with("/"), names(from.lower_ascii()), names(from), row)
  })
}

// These are in the order that they sort. The first rule that matches wins, so one with a query has
// to come before the one without, and a pattern after everything in its folder.
type Kind = query | end | punctuation | number | letter | wildcard

// A character, or a whole number with no leading zeros. A longer number is greater, so none is too
// long to compare.
data Piece { rank: Int, size: Int = 0, bytes: List<u8> = [] }
Piece is Ordered

// Addresses are compared folder by folder, which keeps a section's rules together.
fn names(address: Str) -> List<List<Piece>> {
  var found = address.split('/').list().map(name => pieces(name))
  if is_pattern(address) { found[found.size - 1] = [Piece { rank: Int(Kind.wildcard) }] }
  found
}

fn pieces(name: [u8]) -> List<Piece> {
  var found = List<Piece>()
  for at, byte in name {
    if at == 0 or not (byte.is_digit() and name[at - 1].is_digit()) {
      found.push(Piece { rank: Int(kind_of(byte)) })
    }

    edit piece = found[found.size - 1]
    if byte == '0' and piece.size == 0 { continue }
    piece.size += 1
    piece.bytes.push(byte)
  }

  found.push(Piece { rank: Int(Kind.end) })
  found
}

table kind_of(byte: u8) -> Kind {
  '?'                    => :query
  '0'..='9'              => :number
  'a'..='z' or 'A'..='Z' => :letter
  else                   => :punctuation
}
