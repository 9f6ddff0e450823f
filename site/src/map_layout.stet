// Where each space goes on the map. The trail winds down it, left to right and then right to left.

const step = 100
const row_height = 150
const margin = 100
const sky_height = 185

pub data MapLayout { length: Int, columns: Int }
pub data Spot { x: Int, y: Int, faces_left: Bool }

pub fn MapLayout.width(self) -> Int { 2 * margin + (@columns - 1) * step }
pub fn MapLayout.height(self) -> Int { @spot(@length).y + 70 }

pub fn MapLayout.spot(self, space: Int) -> Spot {
  (row, along) = (space / @columns, space % @columns)
  faces_left = row % 2 == 1
  column = if faces_left { @columns - 1 - along } else { along }

  // A little rise and fall keeps the road from looking ruled.
  Spot {
    x: margin + column * step,
    y: sky_height + row * row_height + [0, 7, 2, -6][space % 4],
    faces_left,
  }
}

// The road, as an SVG path.
pub fn MapLayout.road(self) -> Text {
  var path = "M{@spot(0).x} {@spot(0).y}"
  for space in 1..=@length {
    (from, to) = (@spot(space - 1), @spot(space))
    reach = if from.faces_left == to.faces_left { step / 2 } else { 90 }
    (leaving, arriving) = (from.ahead(reach), to.ahead(-reach))
    path.add("C{leaving} {from.y} {arriving} {to.y} {to.x} {to.y}")
  }

  path
}

pub fn Spot.ahead(self, distance: Int) -> Int {
  if @faces_left { @x - distance } else { @x + distance }
}

test "the trail turns back at the end of each row" {
  layout = MapLayout { length: 12, columns: 5 }
  expect [0, 4, 5, 9, 10, 12].map(space => layout.spot(space).x) == [100, 500, 500, 100, 100, 300]
  expect layout.width() == 600 and layout.height() == 555
}
