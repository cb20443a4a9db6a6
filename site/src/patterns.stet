// Patterns, such as /blog/*, which stand for every address in a folder.
import ./addresses { Address }

pub fn is_pattern(address: Str) -> Bool { address.ends_with("/*") and not address.has('?') }

// What's before a pattern's *.
pub fn folder_of(pattern: Str) -> Str { pattern.trim_suffix("*") }

// Whether an address is the one that's named, or is under it if that's a pattern.
pub fn matches(name: Str, address: Str) -> Bool {
  if is_pattern(name) { address.starts_with(folder_of(name)) } else { address == name }
}

// Whether some text has either of the ways to write "the rest of the path".
pub fn has_mark(text: Str) -> Bool { text.has('*') or text.contains(":splat") }

// How a pattern passes on the rest of the path. Its rule's new address always ends in /*.
pub data Splat {
  // Either * or :splat, as it was pasted.
  mark: Text,
  site_origin: Text where not it.starts_with("/"),
  // The new address is forgiven http or www, as any is, except where the lists name it just as it
  // was pasted. These are the folder as it was pasted, and what they name in it.
  pasted_folder: Text = "",
  named: List<Address> = [],
}

// Whether `next` is where the rest of a path goes.
pub spec fn is_filled(splat: Splat, to: Address, rest: [u8], next: Address) -> Bool {
  pasted = splat.pasted_folder.bytes + rest
  is_named = any name in splat.named {
    if is_pattern(name) { folder_of(name).bytes.is_prefix_of(pasted) } else { name.bytes == pasted }
  }

  address = folder_of(to).bytes + rest
  if is_named { return next.bytes == pasted }
  next.bytes
    == if "//".bytes.is_prefix_of(address) { splat.site_origin.bytes + address } else { address }
}

// Where the rest of a path goes, if the rule's new address is `to`.
pub fn Splat.fill(self, to: Address, rest: Str) -> Address {
  claim is_filled(self, to, rest.bytes, result)

  pasted = @pasted_folder + rest
  if @named.any(name => matches(name, pasted)) { return pasted }

  // A path that begins with two slashes would be taken for a host if it stood alone.
  address = folder_of(to) + rest
  if address.starts_with("//") { @site_origin + address } else { address }
}

// Whether the rest of every path is just put after the folder that `to` is in.
pub fn Splat.is_plain(self, to: Address) -> Bool {
  is_pattern(to) and @named.is_empty() and not @may_double_slash(to)
}

fn Splat.may_double_slash(self, to: Address) -> Bool {
  not @site_origin.is_empty() and ("//".starts_with(folder_of(to)) or to.starts_with("//"))
}

// Patterns that between them match every address that can be filled in.
pub fn Splat.targets(self, to: Address) -> List<Address> {
  claim result.has(to)
  claim every rest: List<u8> {
    every next: Address {
      if is_filled(self, to, rest, next) {
        result.any(target => next.starts_with(folder_of(target)))
      }
    }
  }

  var targets: List<Address> = [to]
  if not @named.is_empty() { targets.push("{@pasted_folder}*") }
  if @may_double_slash(to) { targets.push("{@site_origin}//*") }
  targets
}
