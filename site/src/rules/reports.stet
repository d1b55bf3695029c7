// Repair reports, and how many households are behind them.
import ./layout { Home, HomeId, Part }

// The repair log covers two years, and days are counted from its first.
pub const log_days = 730

pub type Day = Int where 0 <= it < log_days
pub type ReportId = distinct Int

pub table Symptom | label: Str {
  damp_ceiling    | "Damp ceiling"
  damp_wall       | "Damp wall"
  mold            | "Mold"
  window_leak     | "Leaking window"
  slow_drain      | "Drain backing up"
  sewage_smell    | "Sewage smell"
  wet_floor       | "Water on the floor"
  heating         | "No heating"
  electrics       | "Electrical fault"
  door            | "Door or lock"
  pests           | "Pests"
}

// What the council has learned of a report. One that's set aside is a problem of that home alone.
pub type Cause = not_known | set_aside | part(Part)

pub data Report {
  key id: ReportId,
  home: Home,
  day: Day,
  symptom: Symptom,
  description: Text,
  // The day on which the landlord marked it fixed.
  fixed_on: Day? = none,
  cause: Cause = :not_known,
}

// README.md's table of which symptoms fit which part. It goes by symptom, and the code by part.
spec fn could_cause(part: Part, symptom: Symptom, home: HomeId) -> Bool {
  match symptom {
    :damp_ceiling => part is :drain(_) | :roof(_) | :floor_of(_)
    :damp_wall | :mold => part is :wall(_) | :roof(_)
    :window_leak => part is :wall(_)
    :slow_drain | :sewage_smell => part is :drain(_)
    :wet_floor => part is :drain(_) or part == Part.floor_of(home)
    :heating | :electrics | :door | :pests => false
  }
}

// Whether a fault in this part could cause what was reported. Water on a floor may go down through
// it, but didn't come from the floor above, whereas what drips from a ceiling can go on down.
pub fn Report.fits(self, part: Part) -> Bool {
  claim result == could_cause(part, @symptom, @home.id)

  match part {
    :drain(_) => @symptom is :damp_ceiling | :slow_drain | :sewage_smell | :wet_floor
    :wall(_) => @symptom is :damp_wall | :mold | :window_leak
    :roof(_) => @symptom is :damp_ceiling | :damp_wall | :mold
    :floor_of(upper) => @symptom is :damp_ceiling or (@symptom is :wet_floor and upper == @home.id)
  }
}

// Whether the recorded cause leaves this part open.
pub fn Report.allows(self, part: Part) -> Bool {
  claim result == (@cause is :not_known or @cause == Cause.part(part))

  match @cause {
    :not_known => true
    :set_aside => false
    :part(recorded) => recorded == part
  }
}

pub fn Report.points_to(self, part: Part) -> Bool {
  claim result
    == (@home.parts().has(part) and could_cause(part, @symptom, @home.id) and @allows(part))

  @home.touches(part) and @fits(part) and @allows(part)
}

// The parts that could be behind these reports: `preferred`, and then the rest of their homes'.
pub fn candidates(reports: [Report], preferred: [Part] = []) -> List<Part> {
  claim every report in reports {
    every part: Part {
      if report.points_to(part) { result.has(part) }
    }
  }

  claim result.all_distinct(part => part)

  Set.of(preferred + reports.flat_map(it => it.home.parts())).keys()
}

// The homes that made these reports, in the order in which each first appears.
pub fn households(reports: [Report]) -> List<HomeId> {
  claim every id: HomeId { result.has(id) == reports.any(it => it.home.id == id) }
  claim every later in 0..result.size {
    every earlier in 0..later { result[earlier] != result[later] }
  }

  // The sheet's letters follow this order, so it mustn't tell where a home is in the building.
  claim every later in 0..result.size {
    every earlier in 0..later {
      every at, report in reports {
        report.home.id != result[later] or reports[..at].any(it => it.home.id == result[earlier])
      }
    }
  }

  // However often one home complains, it never passes for several.
  claim if reports.all(it => it.home.id == reports[0].home.id) { result.size <= 1 }

  // And two homes are never taken for one.
  claim every a in reports {
    every b in reports { a.home.id == b.home.id or result.size >= 2 }
  }

  var found = List<HomeId>()
  for report in reports {
    if not found.has(report.home.id) { found.push(report.home.id) }
  }

  found
}
