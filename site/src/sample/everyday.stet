// The ordinary, unrelated reports among which the shared faults are hidden.
import random { Rng }
import ../rules/reports { Day, Report, ReportId, Symptom, log_days }
import ./tower

const seed = 1

table how_common(symptom: Symptom) -> F64 {
  :heating or :electrics or :door => 5.0
  :pests or :mold or :slow_drain  => 3.0
  :window_leak or :damp_ceiling   => 1.5
  else                            => 1.0
}

fn wordings(symptom: Symptom) -> List<Text> {
  match symptom {
    :damp_ceiling => [
      "A small damp patch on the kitchen ceiling.",
      "The ceiling over the shower is flaking.",
      "A yellow stain on the hall ceiling.",
    ]
    :damp_wall => [
      "The wall behind the sofa feels cold and damp.",
      "Wallpaper is lifting in the small bedroom.",
    ]
    :mold => [
      "Mold on the sealant around the bath.",
      "A musty smell, and spots in the hall cupboard.",
      "Mold on the kitchen blind.",
    ]
    :window_leak => [
      "The kitchen window lets in a little rain.",
      "Water collects on the bedroom windowsill.",
    ]
    :slow_drain => [
      "The kitchen sink is slow to empty.",
      "The basin is blocked, and a plunger hasn't helped.",
      "The shower drains very slowly.",
    ]
    :sewage_smell => [
      "A bad smell under the sink.",
      "The drains smell since we got back from holiday.",
    ]
    :wet_floor => ["A puddle by the washing machine.", "The floor is wet around the toilet."]
    :heating => [
      "The living room radiator stays cold.",
      "No hot water since the weekend.",
      "The heating cuts out after ten minutes.",
      "The thermostat does nothing.",
    ]
    :electrics => [
      "The kitchen sockets keep tripping.",
      "The hall light flickers.",
      "The intercom doesn't ring.",
      "The bathroom fan has stopped.",
    ]
    :door => [
      "The front door sticks.",
      "The key won't turn without a fight.",
      "The handle has come off the bedroom door.",
      "The letterbox flap is broken.",
    ]
    :pests => [
      "Mice behind the stove.",
      "Pigeons are nesting in the vent.",
      "Ants all over the kitchen.",
    ]
  }
}

// These are the same on every build. They get their numbers when they join the log.
internal fn reports(count: Size) -> List<Report> {
  var rng = random.new(seed)
  List.filled_by(count, _ => invent(edit rng))
}

fn invent(edit rng: Rng) -> Report {
  symptom =
    Symptom.all[rng.weighted(Symptom.all.map(how_common)) else panic("weights are positive")]
  day = rng.below(log_days)
  Report {
    id: ReportId(0),
    home: rng.choice(tower.homes) else panic("the tower has homes"),
    day,
    symptom,
    description: rng.choice(wordings(symptom)) else panic("every symptom has wordings"),
    fixed_on: if rng.chance(0.92) { Day.of(day + rng.between(1, 24)) } else { none },
  }
}
