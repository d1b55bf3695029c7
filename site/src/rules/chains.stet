// Chains of related reports, in which each is linked to one that was found before it.
import ./links { Search }
import ./reports { Report, ReportId }

// `from` is the position of the step that led to this one. The first step has its own, which is 0.
pub data Step { report: Report, from: Size }

// Every report that can be reached from the picked one, link by link, with the nearest first.
pub fn follow(picked: Report, log: [Report], search: Search) -> List<Step> {
  claim result.size > 0 and result[0].report == picked

  // Nothing is in the chain without a link that leads back to the picked report.
  claim every at in 1..result.size { is_linked_back(result, at, log, search) }

  // Nothing that's linked to the chain is left out of it, and nothing is in it twice.
  claim every step in result {
    every other in log {
      if search.links(step.report, other) { result.any(it => it.report.id == other.id) }
    }
  }

  claim every later in 0..result.size {
    every earlier in 0..later { result[earlier].report.id != result[later].report.id }
  }

  var steps: List<Step> = [Step { report: picked, from: 0 }]
  var seen = Set<ReportId>()
  seen.add(picked.id)
  var from = 0
  while from < steps.size {
    current = copy steps[from].report
    for other in log {
      if not seen.has(other.id) and search.links(current, other) {
        seen.add(other.id)
        steps.push(Step { report: other, from })
      }
    }

    from += 1
  }

  steps
}

// The picked report, and then just those that are linked straight to it.
pub fn first_links(picked: Report, log: [Report], search: Search) -> List<Step> {
  claim result.size > 0 and result[0].report == picked
  claim every step in result { step.from == 0 }
  claim every at in 1..result.size { is_linked_back(result, at, log, search) }
  claim every other in log {
    if search.links(picked, other) { result.any(it => it.report.id == other.id) }
  }

  claim if log.all_distinct(it => it.id) { result.all_distinct(it => it.report.id) }

  // The count that's shown above this list is of just these reports.
  claim result.size == 1 + search.narrow(picked, log).linked

  linked = log.filter(it => it.id != picked.id and search.links(picked, it))
  [Step { report: picked, from: 0 }] + linked.map(report => Step { report, from: 0 })
}

// So the count "along the chain", which is the difference of these two, is never below zero.
pub proof fn first_links_are_in_the_chain(picked: Report, log: [Report], search: Search) {
  spec near = first_links(picked, log, search)
  spec whole = follow(picked, log, search)
  claim every step in near { whole.any(it => it.report.id == step.report.id) }
}

spec fn is_linked_back(steps: [Step], at: Int, log: [Report], search: Search) -> Bool {
  step = steps[at]
  step.from < at and log.has(step.report) and search.links(steps[step.from].report, step.report)
}
