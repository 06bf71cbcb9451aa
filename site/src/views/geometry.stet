// Where things are on the map, in the SVG's own units.
import /site/src/plan { Plan }
import /site/src/rules/floor { Room }

const column_width = 54
const row_height = 94
const side_margin = 62
const top_margin = 100
const bottom_margin = 44

pub data Point { x: Int, y: Int }

pub fn Point.shifted(self, right: Int, down: Int) -> Point { Point { x: @x + right, y: @y + down } }

// The middle of a room's plaque.
pub fn center_of(plan: Plan, room: Room) -> Point {
  spot = plan.spots[room]
  Point { x: side_margin + spot.column * column_width, y: top_margin + spot.row * row_height }
}

// Where the feet go, of someone who's standing on a room's plaque.
pub fn footing_of(plan: Plan, room: Room) -> Point { center_of(plan, room).shifted(0, -16) }

pub const chair_footing = Point { x: side_margin, y: top_margin + 4 }

pub fn map_width(plan: Plan) -> Int { plan.last_column() * column_width + 2 * side_margin }

pub fn map_height(plan: Plan) -> Int { top_margin + plan.last_row() * row_height + bottom_margin }

pub data Camera { x: F64 = 0.0, y: F64 = 0.0, scale: F64 = 1.0 }

// Closes in on the Chair, until it and the ushers fill the map.
pub fn close_up(plan: Plan) -> Camera {
  scale = F64(map_width(plan)) / 240.0
  Camera {
    x: F64(map_width(plan)) / 2.0 - F64(chair_footing.x) * scale,
    y: F64(map_height(plan)) / 2.0 - F64(chair_footing.y - 42) * scale,
    scale,
  }
}
