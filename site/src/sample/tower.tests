fn at(door: Str) -> Home { behind_door(door) else panic("no such door") }

test "each of the 104 homes has its own id and door" {
  expect homes.size == 104
  expect Set.of(homes.map(it => it.door)).size == 104
  expect homes.all(it => home(it.id) == it)
}

test "over each home is either a roof, or the home in the same place one floor up" {
  for lower in homes {
    expect (lower.above is none) != (lower.roof is none)
    upper = home(lower.above else continue)
    expect (upper.floor, upper.bay) == (lower.floor + 1, lower.bay)
    expect upper.front_wall.facing == lower.front_wall.facing
  }
}

test "door numbers don't say what's above" {
  expect at("703").above == at("807").id
  expect at("703").parts().all(part => not at("803").touches(part))
}

test "a replumbed home isn't on the same stack as the one above it" {
  expect at("702").above == at("806").id
  expect (at("702").stack, at("806").stack) == (Stack.b, Stack.a)
}

test "the terrace covers the east bay, and the main roof the top floor" {
  expect homes.filter(it => it.touches(:roof(:terrace))).map(it => it.door) == ["1008", "1001"]
  expect homes.filter(it => it.touches(:roof(:main))) == homes.filter(it => it.floor == 14)
}

test "a floor is touched by just the home on it and the one under it" {
  for upper in homes {
    floors_touching = homes.filter(it => it.touches(:floor_of(upper.id))).map(it => it.floor)
    expect floors_touching == if upper.floor == 1 { [1] } else { [upper.floor - 1, upper.floor] }
  }
}

test "no wall reaches across a movement joint, and only a corner has two" {
  for each in homes {
    band = each.front_wall.band
    expect band
      == if each.floor <= 5 { :lower } else if each.floor <= 10 { :middle } else { :upper }
    last_bay = if each.floor <= 10 { 3 } else { 2 }
    facing: Facing? = if each.bay == 0 {
      :west
    } else if each.bay == last_bay {
      :east
    } else {
      none
    }

    expect each.end_wall == facing.map(it => Wall { facing: it, band })
  }
}
