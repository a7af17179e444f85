// A dispatcher on Earth sends for the nearer of two ships, which are in neighbouring docking bays
// in the Andromeda galaxy. Floating point can't tell them apart.
import nanospace { Position, light_year, metre }
import nanospace/i256

fn float_squared_distance(a: Position, b: Position) -> F64 {
  (dx, dy, dz) = (F64(a.x - b.x), F64(a.y - b.y), F64(a.z - b.z))
  dx * dx + dy * dy + dz * dz
}

fn main() {
  earth = nanospace.origin
  heron = Position(1_500_000 * light_year, 2_000_000 * light_year, 0)
  petrel = heron.moved_by(-40 * metre, 0, 0)

  is_float_tie = float_squared_distance(earth, heron) == float_squared_distance(earth, petrel)
  Console.print(
    "Floating point {if is_float_tie { "calls it a tie" } else { "tells them apart" }}."
  )

  to_heron = earth.squared_distance(heron)
  Console.print("Heron:  {to_heron} square nanometres")
  Console.print("Petrel: {earth.squared_distance(petrel)} square nanometres")
  Console.print(match earth.nearer(heron, petrel) {
    :first => "Heron is nearer."
    :second => "Petrel is nearer."
    :tie => "They're equally far."
  })

  square_light_years = to_heron.div(i256.product(light_year, light_year))
  Console.print("Heron's squared distance is {square_light_years} square light years.")

  // An answer that doesn't fit is a failure, which passes up to the caller unless it's caught.
  _ = to_heron.mul(to_heron) catch e { Console.print("Squaring that again fails: {e}.") }
}
