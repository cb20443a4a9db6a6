// Retiring every page under a pattern at once. Those pages join the plan as any others do, so a
// section only gathers them into one entry, and gives them a forward.
import ./addresses { Address }
import ./patterns { is_pattern, matches }
import ./retirement { Plan, Retirees }
import ./website { Website }

// The sections to retire, each by its pattern.
pub type Sections = Retirees

// A page that's already retired keeps its forward.
pub fn retire_all(plan: Plan, site: Website, section: Address) -> Plan {
  claim every page: Address {
    result.get(page)
      == if site.pages.has(page) and matches(section, page) and not plan.has(page) {
        some(none)
      } else {
        plan.get(page)
      }
  }

  var more = copy plan
  for page, _ in site.pages {
    if matches(section, page) and not plan.has(page) { more[page] = none }
  }

  more
}

pub fn keep_all(plan: Plan, section: Address) -> Plan {
  claim every page: Address {
    result.get(page) == if matches(section, page) { none } else { plan.get(page) }
  }

  var rest = copy plan
  rest.retain((page, _) => not matches(section, page))
  rest
}

// A section lasts as long as any of its pages is retired.
pub fn in_use(take sections: Sections, plan: Plan) -> Sections {
  sections.retain((section, _) => plan.any((page, _) => matches(section, page)))
  sections
}

// Whether a page that has no forward of its own gets this one. It's that of the narrowest section
// over it that has one.
spec fn inherits(sections: Sections, page: Address, heir: Address?) -> Bool {
  if heir is none {
    return every section, its in sections { its is none or not matches(section, page) }
  }

  any section, its in sections {
    its == heir and matches(section, page) and every other, others in sections {
      others is none or not matches(other, page) or other.size <= section.size
    }
  }
}

// The plan that retiring and forwarding the pages one by one would have made.
pub fn with_forwards(plan: Plan, sections: Sections) -> Plan {
  claim every page: Address { result.has(page) == plan.has(page) }
  claim every page, heir in result {
    if is_pattern(page) {
      heir is none
    } else if plan[page] is some(own) {
      heir == own
    } else {
      inherits(sections, page, heir)
    }
  }

  var forwarded = Plan()
  for page, own in plan {
    heir = if own is none { section_heir(sections, page) } else { own }

    // The rule for a page whose address ends in /* would be a pattern, and forward other pages too.
    forwarded[page] = if is_pattern(page) { none } else { heir }
  }

  forwarded
}

fn section_heir(sections: Sections, page: Address) -> Address? {
  claim inherits(sections, page, result)

  over = sections.keys().filter(section => sections[section] is not none and matches(section, page))
  sections[try over.max_by(section => section.size)]
}
