import ./helpers { Spot, address_of, site_of }

// The addresses that a visitor is still going round after more hops than there are rules.
fn ring_from(rules: Rules, start: Address) -> Set<Address> {
  var here = start, ring = Set<Address>()
  for hop in 0..2 * rules.size {
    if hop >= rules.size { ring.add(here) }
    here = rules[here].to
  }

  ring
}

test "each loop is one entry, named for its ring's first address" (targets: [Spot; 9]) {
  rules = List.filled_by(9, from => "{address_of(from)}>{address_of(targets[from])}")
  site = site_of("/9", "", rules.join(" "))
  for name, caught in Findings(Survey(site)).loops {
    expect Set.of(caught).size == caught.size
    for address in caught { expect ring_from(site.rules, address).keys().min() == name }
  }
}
