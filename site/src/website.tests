import ./helpers { site_of }

test "an address lands on a page, on nothing, on another site, or never" {
  site = site_of("/ /a", "", "/old>/a /lost>/gone /out>https://example.org/ /x>/y /y>/x")
  expect site.landing("/a") == :page("/a")
  expect site.landing("/old") == :page("/a")
  expect site.landing("/lost") == :missing("/gone")
  expect site.landing("/out") == :off_site("https://example.org/")
  expect site.landing("/x") == :looping
}

test "links that loop, break, leave the site or come straight back are no way on" {
  site = site_of(
    "/ /loops /breaks /leaves /returns /bare",
    "/>/to-bare /loops>/x /breaks>/gone /leaves>https://example.org/ /returns>/back",
    "/x>/x /back>/returns /to-bare>/bare",
  )
  expect site.dead_ends() == Set.of(["/loops", "/breaks", "/leaves", "/returns", "/bare"])
}
