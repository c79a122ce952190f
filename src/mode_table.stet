// The table of resonances, which lists every resonance in every gear, with one coupling fitted.
import parallel
import unicode
import ./catalog { Coupling }
import ./chain { OpenChain }
import ./close_modes
import ./digits { Places }
import ./driveline { Driveline }
import ./engine { Engine, critical_speed }
import ./holzer { Spectrum }
import ./shape { MostTwisted }

type Modes { spectrum: Spectrum, twisted: List<MostTwisted> }

// The columns, which are two spaces apart.
type Widths { gear: Size, mode: Size, hertz: Size, orders: List<Size> }

pub fn text(driveline: Driveline, coupling: Coupling) -> List<u8> {
  engine = driveline.engine
  by_gear = parallel.map(driveline.gears, gear => modes_of(gear.chain, coupling))
  widths = widths_of(driveline, by_gear)
  var heading =
    "Resonances with {coupling.name}, and the rpm that excites each (* is a working speed):\n"
  heading.add(
    "{"gear".pad_end(widths.gear)}  {"mode".pad_start(widths.mode)}  {"Hz".pad_start(widths.hertz)}"
  )
  for i, order in engine.orders {
    heading.add("  {"order {order}".pad_start(widths.orders[i])}")
  }

  heading.add("  twists most\n")

  var out = heading.into_bytes()
  for g, gear in driveline.gears {
    name = gear.name + " ".repeat(widths.gear - unicode.display_width(gear.name))
    for i, hertz in by_gear[g].spectrum {
      out.extend(name)
      add_cell(edit out, F64(i + 1), 0, widths.mode)
      add_cell(edit out, hertz, 3, widths.hertz)
      add_speeds(edit out, engine, hertz, widths.orders)
      twisted = by_gear[g].twisted[i]
      out.extend("  ")
      out.extend(gear.chain.shaft_name(twisted.shaft))
      out.extend(" (")
      digits.add_fixed(edit out, 100.0 * twisted.share, 0)
      out.extend("%)\n")
    }
  }

  out
}

fn modes_of(chain: OpenChain, coupling: Coupling) -> Modes {
  spectrum = holzer.spectra(chain, [coupling])[0]
  Modes { twisted: close_modes.most_twisted(chain.closed_by(coupling), spectrum), spectrum }
}

fn widths_of(driveline: Driveline, by_gear: [Modes]) -> Widths {
  engine = driveline.engine
  var widths = Widths {
    gear: "gear".size,
    mode: "mode".size,
    hertz: "Hz".size,
    orders: engine.orders.map(order => "order {order}".size),
  }

  for g, Modes { spectrum, .. } in by_gear {
    widths.gear = max(widths.gear, unicode.display_width(driveline.gears[g].name))
    widths.mode = max(widths.mode, "{spectrum.size}".size)
    for hertz in spectrum {
      widths.hertz = max(widths.hertz, digits.fixed_size(hertz, 3))
      for i, edit width in widths.orders {
        rpm = critical_speed(hertz, engine.orders[i]).rpm
        width = max(width, Int(engine.works_at(rpm)) + digits.fixed_size(rpm, 0))
      }
    }
  }

  widths
}

fn add_speeds(edit out: List<u8>, engine: Engine, hertz: F64, widths: [Size]) {
  for i, order in engine.orders {
    rpm = critical_speed(hertz, order).rpm
    add_cell(edit out, rpm, 0, widths[i])
    if engine.works_at(rpm) { out[out.size - digits.fixed_size(rpm, 0) - 1] = '*' }
  }
}

inline fn add_cell(edit out: List<u8>, number: F64, places: Places, width: Size) {
  out.grow_by(2 + width, ' ')
  digits.put_fixed(edit out, number, places)
}
