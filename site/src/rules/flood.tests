// A slow way to find what a loop encloses, to check the real one against. It cuts the board into
// cells that no line passes through, and lets water in from the outside. It never follows the loop.
import ./path { Edge }
import ./point { Point }
import ./presets { points }

// The loop is turned by this angle first, so that none of its lines is upright.
const askew = 0.318

const sky = Edge { from: Point { x: -999.0, y: -999.0 }, to: Point { x: 999.0, y: -999.0 } }
const floor = Edge { from: Point { x: -999.0, y: 999.0 }, to: Point { x: 999.0, y: 999.0 } }

// What lies between two lines, in an upright strip that has no corner or crossing in it.
data Cell { left: F64, right: F64, top: Edge, bottom: Edge }

// The shore is all the parts of the loop that the water reaches.
pub type Flood { wet: List<Cell>, pub readonly shore: List<Edge> }

pub fn Flood.around(loop_points: [Point]) -> Flood {
  var dry = cells(path.edges(loop_points.map(point => point.turned(askew))))
  var wet: List<Cell> = [dry.remove(0)], shore = List<Edge>(), done = 0
  while done < wet.size {
    cell = copy wet[done]
    wet.append(dry.filter(other => cell.opens_into(other)))
    dry.retain(other => not cell.opens_into(other))
    for wall in [cell.top, cell.bottom].filter(wall => wall != sky and wall != floor) {
      (from, to) = (point_on(wall, cell.left), point_on(wall, cell.right))
      shore.push(Edge { from: from.turned(-askew), to: to.turned(-askew) })
    }

    done += 1
  }

  Flood { wet, shore }
}

pub fn Flood.reaches(self, point: Point) -> Bool {
  Point { x, y } = point.turned(askew)
  @wet.any(cell => {
    cell.left <= x <= cell.right and point_on(cell.top, x).y <= y <= point_on(cell.bottom, x).y
  })
}

fn Cell.opens_into(self, other: Cell) -> Bool {
  x = if @right == other.left {
    @right
  } else if @left == other.right {
    @left
  } else {
    return false
  }

  top = max(point_on(@top, x).y, point_on(other.top, x).y)
  min(point_on(@bottom, x).y, point_on(other.bottom, x).y) > top + 1e-6
}

fn point_on(wall: Edge, x: F64) -> Point {
  wall.from.part_way_to(wall.to, (x - wall.from.x) / (wall.to.x - wall.from.x))
}

fn cells(walls: [Edge]) -> List<Cell> {
  var found = List<Cell>(), left = sky.from.x
  for right in strip_ends(walls) {
    if right < left + 1e-9 { continue }
    middle = (left + right) / 2.0
    var layers =
      (walls + [sky, floor]).filter(wall => (wall.from.x < middle) != (wall.to.x < middle))
    layers.sort_with((upper, lower) => point_on(upper, middle).y < point_on(lower, middle).y)
    for i in 1..layers.size {
      found.push(Cell { left, right, top: layers[i - 1], bottom: layers[i] })
    }

    left = right
  }

  found
}

fn strip_ends(walls: [Edge]) -> List<F64> {
  var xs = walls.map(wall => wall.from.x) + [sky.to.x]
  for wall in walls {
    along = wall.to - wall.from
    for other in walls {
      (before, after) = (along.cross(other.from - wall.from), along.cross(other.to - wall.from))
      if before * after < 0.0 {
        xs.push(other.from.part_way_to(other.to, before / (before - after)).x)
      }
    }
  }

  xs.sort_with((a, b) => a < b)
  xs
}

test "water doesn't get into a hollow whose mouth is shut at a single point" {
  mouth = each(0, 1)
  flood = Flood.around(points([
    (-90, -90),
    (0, -90),
    (-40, 0),
    (40, 0),
    (mouth, -90),
    (90, -90),
    (0, 90),
    (-90, -90),
  ]))
  expect flood.reaches(Point { y: -30.0 }) == (mouth > 0)
  expect flood.reaches(Point { x: 80.0 }) and not flood.reaches(Point { y: 30.0 })
  expect (path.clearance(flood.shore, Point {}) < 0.01) == (mouth > 0)
}
