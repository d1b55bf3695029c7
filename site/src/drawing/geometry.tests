import ../rules/helpers { home }

test "every wall and roof in the layout is drawn" {
  for each in tower.homes {
    drawn = Viewpoint.all.flat_map(it => it.faces(each)).map(it => it.part)
    expect each.parts().filter(part => part is :wall(_) | :roof(_)).all(part => drawn.has(part))
  }
}

test "the home above is drawn straight above" {
  for lower in tower.homes {
    upper = tower.home(lower.above else continue)
    expect window_center(upper) == window_center(lower).plus(0, -38)
  }
}

test "a waste pipe runs to the stack beside it, but for the five replumbed homes" {
  expect waste_pipe(home("701")) == "M73 344V361H102"
  far = tower.homes.filter(it => (junction(it).x - window_center(it).x).abs() > bay_width)
  expect far.map(it => it.door) == ["306", "406", "702", "903", "1202"]
}

test "a link runs along its part, from one home to the other" {
  drain = Link { from: home("701"), to: home("102"), part: :drain(:a) }
  expect link_path(drain) == "M73 344V361H102V589H131V572"

  // 1101 faces south, but its piece of the west wall is at the back of the other view.
  west = home("1101").end_wall else panic("it's on a corner")
  expect link_path(Link { from: home("1106"), to: home("1101"), part: :wall(west) })
    == "M633 187L660 172"
}
