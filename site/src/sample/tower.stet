// Heron Point, a made-up tower. It has a south and a north row of homes, four bays long. The east
// bay stops at the tenth floor, under a terrace.
import ../rules/layout { Band, Facing, Home, HomeId, Roof, Stack, Wall }

pub const name = "Heron Point"
pub const floors = 14
pub const bays = 4
const terrace_floor = 10

data Place { floor: Int, bay: Int, side: Facing }

// These homes' bathrooms were moved in a refit, and now drain into the farther stack.
const replumbed: List<Place> = [
  Place { floor: 4, bay: 1, side: :south },
  Place { floor: 7, bay: 1, side: :south },
  Place { floor: 9, bay: 2, side: :south },
  Place { floor: 3, bay: 2, side: :north },
  Place { floor: 12, bay: 1, side: :north },
]

const places: List<Place> = all_places()

pub const homes: List<Home> = places.map(home_at)

pub fn home(id: HomeId) -> Home { homes[Int(id)] }

pub fn behind_door(door: Str) -> Home? { homes.first_where(it => it.door == door) }

fn bays_on(floor: Int) -> Int {
  if floor <= terrace_floor { bays } else { bays - 1 }
}

fn all_places() -> List<Place> {
  var found = List<Place>()
  for floor in 1..=floors {
    for side in [Facing.south, Facing.north] {
      for bay in 0..bays_on(floor) { found.push(Place { floor, bay, side }) }
    }
  }

  found
}

fn id_at(place: Place) -> HomeId? { HomeId(try places.find(place)) }

fn home_at(place: Place) -> Home {
  band = Band.all.first_where(it => place.floor <= it.highest) else panic("every floor has a band")
  above = id_at(Place { ..place, floor: place.floor + 1 })
  roof: Roof = if place.floor == floors { :main } else { :terrace }
  Home {
    id: id_at(place) else panic("every place is listed"),
    door: door_at(place),
    floor: place.floor,
    bay: place.bay,
    stack: stack_for(place.side, (place.bay < 2) != replumbed.has(place)),
    front_wall: Wall { facing: place.side, band },
    end_wall: end_at(place).map(facing => Wall { facing, band }),
    roof: if above is none { roof } else { none },
    above,
  }
}

fn end_at(place: Place) -> Facing? {
  if place.bay == 0 { return :west }
  if place.bay == bays_on(place.floor) - 1 { return :east }
  none
}

table stack_for(side: Facing, drains_west: Bool) -> Stack {
  :south | true  => :a
  :south | false => :b
  _      | false => :c
  _      | true  => :d
}

// Doors are numbered around the landing from the stairs, which come out at opposite corners on odd
// and even floors. So 803 is nowhere near 703.
fn door_at(place: Place) -> Text {
  per_side = bays_on(place.floor)
  around = if place.side is :south { place.bay } else { 2 * per_side - 1 - place.bay }
  start = if place.floor % 2 == 0 { per_side } else { 0 }
  "{place.floor}0{(around + start) % (2 * per_side) + 1}"
}
