part of dependents

proof fn only_home_is_first(survey: Survey, page: Int) {
  require 0 <= page < survey.routes.size
  claim (page == 0) == (survey.routes.value_at(page).size == 1)

  route = survey.routes.value_at(page)
  first = survey.routes.value_at(0)
  prove is_route(survey.site, route, survey.routes.key_at(page))
  prove is_route(survey.site, first, survey.routes.key_at(0))
  prove is_route(survey.site, route[..1], route[0])
  prove survey.routes.get(route[0]) is some(home) and home.size == 1
  prove first.size == 1
  redirects.has_one_end(survey.site.rules, survey.site.home, route[0], first[0])
}

proof fn last_click_goes_deeper(survey: Survey, page: Int) {
  require 0 <= page < survey.routes.size

  spec route = survey.routes.value_at(page)

  require route.size > 1

  claim survey.routes.position(route[route.size - 2]) is some(from)
    and from < page
    and is_numbered_click(survey, from, page)

  prove is_route(survey.site, route, survey.routes.key_at(page))
  prove is_route(survey.site, route[..route.size - 1], route[route.size - 2])
  prove survey.routes.get(route[route.size - 2]) is some(shorter) and shorter.size < route.size
}
