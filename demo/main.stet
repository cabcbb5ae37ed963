// A hall has 500 thermometers on a 25 by 20 grid, and is warmed by 20 heaters. This finds the few
// thermometers worth keeping, and then tries them on readings that the search never saw.

import random
import standins { Request, Selection, Table }

const width = 25
const depth = 20
const tolerance = 0.05

// The fire code needs the thermometer by the door, and the last row is about to be walled off.
const by_the_door = 12
const first_walled_off = width * (depth - 1)

// Returns how much each of the 20 heaters warms each thermometer.
fn place_heaters(edit rng: random.Rng) -> List<List<F64>> {
  List.filled_by(20, heater => {
    x = 5.0 * F64(heater % 5) + 4.0 * rng.float()
    y = 5.0 * F64(heater / 5) + 3.0 * rng.float()
    List.filled_by(width * depth, at => {
      distance = (F64(at % width) - x).hypot(F64(at / width) - y)
      (-distance / 4.0).exp()
    })
  })
}

fn read_thermometers(edit rng: random.Rng, heaters: [List<F64>]) -> List<F64> {
  var degrees = List.filled_by(width * depth, _ => 0.01 * rng.normal())
  for reach in heaters {
    power = 10.0 * rng.float()
    for at, share in reach { degrees[at] += power * share }
  }

  degrees
}

fn print_map(found: Selection, request: Request) {
  for y in 0..depth {
    marks = List.filled_by(width, x => {
      at = y * width + x
      if request.required.has(at) {
        "R"
      } else if found.chosen.has(at) {
        "#"
      } else if request.barred.has(at) {
        "x"
      } else {
        "."
      }
    })

    Console.print(marks.join(" "))
  }
}

fn main() -> u8 {
  var rng = random.new(1)
  heaters = place_heaters(edit rng)
  past = Table.from_rows(List.filled_by(2_000, _ => read_thermometers(edit rng, heaters)))

  barred = List.filled_by(width, x => first_walled_off + x)
  request = Request { tolerance, required: [by_the_door], barred }
  found = match standins.choose_columns(past, request) {
    :met(selection) => selection
    :shortfall(selection) | :capped(selection) => {
      Log.line("{selection.unmet(tolerance).size} barred thermometers can't be inferred")
      return 1
    }
  }

  Console.print("Keep {found.chosen.size} of {found.total} (# picked, R required, x barred):")
  print_map(found, request)
  Console.print("Worst error on past readings: {found.worst_error().to_fixed(3)} degrees")

  today = read_thermometers(edit rng, heaters)
  inferred = found.rebuild(found.chosen.map(index => today[index]))
  for index in [0, 260, 499] {
    Console.print(
      "Thermometer {index} today: inferred {inferred[index].to_fixed(2)}, read {today[index].to_fixed(2)}"
    )
  }

  0
}
