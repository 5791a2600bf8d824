// 1,000 candela in every direction, upward too.
fn globe() -> IntensityTable {
  IntensityTable { c_angles: [0.0], gamma_angles: [0.0, 180.0], candela: [[1000.0, 1000.0]] }
}

fn ten_metres_up(tilt: Tilt = 0.0, rotation: Rotation = 0.0) -> Aimed {
  Luminaire { type_name: "", x: 0.0, y: 0.0, height: 10, tilt, rotation }.aim()
}

fn Aimed.sees(self, x: F64, y: F64, c: F64, gamma: F64) -> Bool {
  direction = @direction_to(x, y)
  direction.c.is_near(c, 1e-9) and direction.gamma.is_near(gamma, 1e-9)
}

test "light falls off with the square of the distance, and with the cosine" {
  expect ten_metres_up().illuminance(globe(), 0.0, 0.0) == 10.0
  expect ten_metres_up().illuminance(globe(), 7.5, 0.0).is_near(5.12, 1e-12)
}

test "C runs anticlockwise from along the road" {
  expect ten_metres_up().sees(10.0, 0.0, c: 0.0, gamma: 45.0)
  expect ten_metres_up().sees(0.0, 10.0, c: 90.0, gamma: 45.0)
  expect ten_metres_up().sees(-10.0, 0.0, c: 180.0, gamma: 45.0)
  expect ten_metres_up().sees(0.0, -10.0, c: 270.0, gamma: 45.0)
}

test "a tilt swings the beam toward C 90" {
  expect ten_metres_up(tilt: 15.0).sees(0.0, 10.0, c: 90.0, gamma: 30.0)
  expect ten_metres_up(tilt: 15.0).sees(0.0, 0.0, c: 270.0, gamma: 15.0)
}

test "a rotation turns the luminaire anticlockwise, and its tilt with it" {
  expect ten_metres_up(rotation: 30.0).sees(0.0, 10.0, c: 60.0, gamma: 45.0)
  expect ten_metres_up(tilt: 15.0, rotation: 90.0).sees(-10.0, 0.0, c: 90.0, gamma: 30.0)
  expect ten_metres_up(tilt: 15.0, rotation: 180.0).sees(0.0, -10.0, c: 90.0, gamma: 30.0)
}

test "a fraction of a degree counts, and so does a rotation past a half turn" {
  expect ten_metres_up(tilt: 2.25).sees(0.0, 10.0, c: 90.0, gamma: 42.75)
  expect ten_metres_up(rotation: 0.125).sees(0.0, 10.0, c: 89.875, gamma: 45.0)
  expect ten_metres_up(rotation: 300.5).sees(0.0, 10.0, c: 149.5, gamma: 45.0)
  expect ten_metres_up(rotation: -300.5).sees(0.0, 10.0, c: 30.5, gamma: 45.0)
}

test "a tilt doesn't change the angle at which light meets the road" {
  expect ten_metres_up(tilt: 60.0).illuminance(globe(), 0.0, 0.0) == 10.0
}

test "a luminaire on its side lights only what's in front of it" (rotation: Rotation) {
  expect ten_metres_up(tilt: 90.0, rotation).illuminance(globe(), 0.0, 0.0) == 0.0
  expect ten_metres_up(tilt: 90.0).illuminance(globe(), 5.0, -0.001) == 0.0
  expect ten_metres_up(tilt: 90.0).illuminance(globe(), 5.0, 0.001) > 7.0
}

test "a point exactly at the horizontal is dark, however the positions round" {
  y = F64(each(0..100)) / 10.0
  aimed = Luminaire { type_name: "", x: 0.0, y, height: 6.3, tilt: 45.0 }.aim()
  expect aimed.illuminance(globe(), 1.0, y - 6.3) == 0.0
  expect aimed.illuminance(globe(), 1.0, y - 6.299) > 8.0
}

test "a luminaire that faces the sky adds nothing" (x: Coordinate, y: Coordinate) {
  expect ten_metres_up(tilt: 180.0).illuminance(globe(), x, y) == 0.0
}

test "any luminaire gives a finite illuminance" (
  luminaire: Luminaire,
  x: Coordinate,
  y: Coordinate,
) {
  expect 0.0 <= luminaire.aim().illuminance(globe(), x, y) <= 1.001e9
}
