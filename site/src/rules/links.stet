// When two reports are linked: they're close in time, and their homes share a part of the building.
import ./layout { Home, Part, Route }
import ./reports { Cause, Report }

pub data Search {
  routes: List<Route> = Route.all,
  // The most days that may lie between two linked reports.
  span: Int = 10,
  // Whether a part only links the reports that a fault in it could explain.
  needs_fitting_symptom: Bool = true,
}

spec fn is_joined_by(part: Part, a: Report, b: Report, search: Search) -> Bool {
  -search.span <= a.day - b.day <= search.span
    and search.routes.has(part.route())
    and a.home.touches(part)
    and b.home.touches(part)
    and a.allows(part)
    and b.allows(part)
    and (not search.needs_fitting_symptom or (a.fits(part) and b.fits(part)))
}

// The parts through which two reports are linked.
pub fn Search.shared_parts(self, a: Report, b: Report) -> List<Part> {
  claim every part: Part { result.has(part) == is_joined_by(part, a, b, self) }

  // Whatever the search, no link goes against what the council has learned.
  claim every part in result {
    (a.cause is :not_known or a.cause == Cause.part(part))
      and (b.cause is :not_known or b.cause == Cause.part(part))
  }

  if not @is_in_span(a, b) { return [] }
  a.home.parts().filter(part => @follows(part, a) and @follows(part, b))
}

pub fn Search.links(self, a: Report, b: Report) -> Bool {
  claim result == any part: Part { is_joined_by(part, a, b, self) }

  not @shared_parts(a, b).is_empty()
}

fn Search.is_in_span(self, a: Report, b: Report) -> Bool { (a.day - b.day).abs() <= @span }

fn Search.follows(self, part: Part, report: Report) -> Bool {
  @routes.has(part.route())
    and report.home.touches(part)
    and report.allows(part)
    and (report.fits(part) or not @needs_fitting_symptom)
}

pub proof fn door_numbers_never_matter(search: Search, a: Report, b: Report, door: Text) {
  spec renumbered = Report { ..a, home: Home { ..a.home, door } }
  claim search.links(renumbered, b) == search.links(a, b)
  claim search.links(b, renumbered) == search.links(b, a)
}

pub proof fn links_go_both_ways(search: Search, a: Report, b: Report) {
  claim search.links(a, b) == search.links(b, a)
}

// A cause can't be used to make a link that the layout and the symptoms don't give.
pub proof fn causes_never_add_links(search: Search, a: Report, b: Report) {
  claim if search.links(a, b) { search.links(Report { ..a, cause: :not_known }, b) }
}

// Two homes are never linked unless their records give a reason, whatever the search.
pub proof fn strangers_are_never_linked(search: Search, a: Report, b: Report) {
  require a.home.id != b.home.id and a.home.stack != b.home.stack
  require a.home.above != b.home.id and b.home.above != a.home.id
  require a.home.above is none or a.home.above != b.home.above
  require a.home.roof is none or a.home.roof != b.home.roof
  require a.home.front_wall != b.home.front_wall
  require a.home.end_wall != b.home.front_wall and b.home.end_wall != a.home.front_wall
  require a.home.end_wall is none or a.home.end_wall != b.home.end_wall

  claim not search.links(a, b)
}

// How many other reports are left after each step of narrowing them around a picked one.
pub data Narrowing { others: Int, in_span: Int, linked: Int }

pub fn Search.narrow(self, picked: Report, log: [Report]) -> Narrowing {
  claim result.others == log.count(it => it.id != picked.id)
  claim result.in_span
    == log.count(it => it.id != picked.id and -@span <= it.day - picked.day <= @span)
  claim result.linked == log.count(it => it.id != picked.id and @links(picked, it))

  // The counts only ever narrow.
  claim result.linked <= result.in_span <= result.others

  others = log.filter(it => it.id != picked.id)
  Narrowing {
    others: others.size,
    in_span: others.count(it => @is_in_span(picked, it)),
    linked: others.count(it => @links(picked, it)),
  }
}
