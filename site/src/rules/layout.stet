// The building's recorded layout: where each home is, and which parts of the building it touches.

pub type HomeId = distinct Int

pub table Stack | letter: Str {
  a             | "A"
  b             | "B"
  c             | "C"
  d             | "D"
}

pub type Facing = south | east | north | west

// Movement joints cut each face of the tower into bands, and water doesn't cross a joint.
pub table Band | lowest: Int | highest: Int {
  lower        | 1           | 5
  middle       | 6           | 10
  upper        | 11          | 14
}

pub data Wall { facing: Facing, band: Band }

pub table Roof | label: Str {
  main         | "Main roof"
  terrace      | "Terrace roof"
}

pub data Home {
  key id: HomeId,
  // This is only what's written on the door. It says nothing about where the home is.
  door: Text,
  floor: Int,
  // Bays are counted from 0 at the west end.
  bay: Int,
  stack: Stack,
  front_wall: Wall,
  // Only a home on a corner has a second outside wall.
  end_wall: Wall? = none,
  roof: Roof? = none,
  above: HomeId? = none,
}

// Something that several homes share, and in which one fault can trouble them all.
pub type Part = drain(Stack) | wall(Wall) | roof(Roof) | floor_of(HomeId)

// The kinds of part, by which a member narrows the reports.
pub table Route | label: Str {
  drain         | "Shared drain"
  wall          | "Outside wall"
  roof          | "Roof"
  above         | "Apartment above"
}

pub fn Part.route(self) -> Route {
  claim (result is :drain) == (self is :drain(_)) and (result is :wall) == (self is :wall(_))
  claim (result is :roof) == (self is :roof(_)) and (result is :above) == (self is :floor_of(_))

  match self {
    :drain(_) => :drain
    :wall(_) => :wall
    :roof(_) => :roof
    :floor_of(_) => :above
  }
}

// This is printed, so a floor's label mustn't say whose floor it is.
pub fn Part.label(self) -> Text {
  match self {
    :drain(stack) => "Drain stack {stack.letter}"
    :wall(wall) => "{wall_name(wall.facing)}, floors {wall.band.lowest}–{wall.band.highest}"
    :roof(roof) => roof.label
    :floor_of(_) => "Floor between two apartments"
  }
}

// This has a door in it, so it's printed only by agreement.
pub fn Home.floor_label(self) -> Text { "Floor under door {@door}" }

table wall_name(facing: Facing) -> Str {
  :south => "South wall"
  :east  => "East wall"
  :north => "North wall"
  :west  => "West wall"
}

// A home's parts are those that its record names, and no others.
spec fn is_in_layout(part: Part, home: Home) -> Bool {
  part == Part.drain(home.stack)
    or part == Part.wall(home.front_wall)
    or part == Part.floor_of(home.id)
    or (home.end_wall is some(wall) and part == Part.wall(wall))
    or (home.roof is some(roof) and part == Part.roof(roof))
    or (home.above is some(upper) and part == Part.floor_of(upper))
}

// A floor is touched by the home that stands on it, and by the one whose ceiling it is.
pub fn Home.touches(self, part: Part) -> Bool {
  claim result == is_in_layout(part, self)

  match part {
    :drain(stack) => @stack == stack
    :wall(wall) => @front_wall == wall or @end_wall == wall
    :roof(roof) => @roof == roof
    :floor_of(upper) => @id == upper or @above == upper
  }
}

pub fn Home.parts(self) -> List<Part> {
  claim every part: Part { result.has(part) == @touches(part) }

  var parts = List<Part>()
  if @roof is some(roof) { parts.push(:roof(roof)) }
  parts.push(:drain(@stack))
  parts.push(:wall(@front_wall))
  if @end_wall is some(wall) { parts.push(:wall(wall)) }
  if @above is some(upper) { parts.push(:floor_of(upper)) }
  parts.push(:floor_of(@id))
  parts
}
