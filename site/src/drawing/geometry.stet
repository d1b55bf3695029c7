// Where things go in the drawing, which shows the tower twice, from opposite corners. Between them
// the two views show every wall.
import ../rules/cases { Link }
import ../rules/layout { Facing, Home, Part, Stack }
import ../sample/tower

pub const width = 700
pub const height = 660
pub const ground = 594
pub const bay_width = 58
pub const floor_height = 38

// How far one row of homes recedes, to the right and upward.
const depth = Point { x: 27, y: -15 }

pub data Point { x: Int, y: Int }

pub table Viewpoint | front: Facing | end: Facing | left: Int | caption: Str {
  southeast         | :south        | :east       | 44        | "South and east walls"
  northwest         | :north        | :west       | 388       | "North and west walls"
}

// One home's piece of a wall or a roof.
pub data Face { part: Part, corner: Point, across: Point, down: Point }

pub fn Point.plus(self, x: Int, y: Int) -> Point { Point { x: @x + x, y: @y + y } }

pub fn Face.center(self) -> Point {
  @corner.plus((@across.x + @down.x) / 2, (@across.y + @down.y) / 2)
}

pub fn Face.outline(self) -> Text {
  "M{@corner.x} {@corner.y}l{@across.x} {@across.y}l{@down.x} {@down.y}l{-@across.x} {-@across.y}z"
}

// The view in which this home is in the front row.
pub fn viewpoint_for(home: Home) -> Viewpoint {
  if home.front_wall.facing is :south { :southeast } else { :northwest }
}

pub fn ceiling_y(floor: Int) -> Int { ground - floor * floor_height }

// The top left corner of the home's box, on the side that's toward the viewer.
fn Viewpoint.corner(self, home: Home) -> Point {
  column = if self is :southeast { home.bay } else { tower.bays - 1 - home.bay }
  near = Point { x: @left + column * bay_width, y: ceiling_y(home.floor) }
  if home.front_wall.facing == @front { near } else { near.plus(depth.x, depth.y) }
}

pub fn Viewpoint.faces(self, home: Home) -> List<Face> {
  corner = @corner(home)
  (across, down) = (Point { x: bay_width, y: 0 }, Point { x: 0, y: floor_height })
  var faces = List<Face>()
  if home.front_wall.facing == @front {
    faces.push(Face { part: :wall(home.front_wall), corner, across, down })
  }

  if home.end_wall is some(wall) and wall.facing == @end {
    faces.push(Face { part: :wall(wall), corner: corner.plus(bay_width, 0), across: depth, down })
  }

  if home.roof is some(roof) {
    faces.push(Face { part: :roof(roof), corner, across, down: depth })
  }

  faces
}

pub fn window_center(home: Home) -> Point {
  viewpoint_for(home).corner(home).plus(bay_width / 2, 16)
}

// Each stack runs down between two bays.
pub table stack_x(stack: Stack) -> Int {
  :a => Viewpoint.southeast.left + bay_width
  :b => Viewpoint.southeast.left + 3 * bay_width
  :c => Viewpoint.northwest.left + bay_width
  :d => Viewpoint.northwest.left + 3 * bay_width
}

// Where the home's waste pipe meets its stack.
fn junction(home: Home) -> Point {
  Point { x: stack_x(home.stack), y: window_center(home).y + 17 }
}

pub fn waste_pipe(home: Home) -> Text {
  (start, end) = (window_center(home), junction(home))
  "M{start.x} {start.y}V{end.y}H{end.x}"
}

// A link is drawn along the part that carries it.
pub fn link_path(link: Link) -> Text {
  (start, end) = (window_center(link.from), window_center(link.to))
  match link.part {
    :drain(_) => "{waste_pipe(link.from)}V{junction(link.to).y}H{end.x}V{end.y}"
    :floor_of(_) => line(start.plus(-12, 0), end.plus(-12, 0))
    :wall(_) | :roof(_) => Viewpoint.all.filter_map(it => it.line_across(link)).join("")
  }
}

fn Viewpoint.line_across(self, link: Link) -> Text? {
  start = try @faces(link.from).first_where(it => it.part == link.part)
  end = try @faces(link.to).first_where(it => it.part == link.part)
  line(start.center(), end.center())
}

fn line(start: Point, end: Point) -> Text { "M{start.x} {start.y}L{end.x} {end.y}" }
