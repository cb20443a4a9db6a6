import ./helpers { Spot, address_of }

test "every link is in one group, and only menu links to the same address share one" (
  drawn: List<(Spot, Spot, Placement)>,
) {
  links = Set.of(drawn)
    .map(((from, to, placement)) => Link { from: address_of(from), to: address_of(to), placement })
  groups = group_links(links)
  ungrouped = groups.flat_map(group => group.pages.map(from => Link {
    from,
    to: group.to,
    placement: group.placement,
  }))

  expect ungrouped.size == links.size and Set.of(ungrouped) == Set.of(links)
  for group in groups {
    expect group.pages.size == match group.placement {
      :text => 1
      :menu => links.count(link => link.placement == :menu and link.to == group.to)
    }
  }
}
