// The report's last table.
import parallel
import unicode { Align }
import ./catalog { Coupling }
import ./driveline { Driveline, Gear }
import ./engine { Engine }
import ./holzer
import ./shape

// Lists every resonance in every gear, with one coupling fitted.
pub fn text(driveline: Driveline, coupling: Coupling) -> Text {
  engine = driveline.engine
  orders = engine.orders.map(order => "order {order}")
  var rows: List<List<Text>> = [["gear", "mode", "Hz"] + orders + ["twists most"]]
  by_gear = parallel.map(driveline.gears, gear => gear_rows(engine, gear, coupling))
  for in_gear in take by_gear { rows.append(in_gear) }

  alignments = [Align.left] + List.filled(2 + orders.size, Align.right)
  "Resonances with {coupling.name}, and the rpm that excites each (* is a working speed):\n"
    + unicode.format_table(rows, alignments)
}

fn gear_rows(engine: Engine, gear: Gear, coupling: Coupling) -> List<List<Text>> {
  chain = gear.chain.closed_by(coupling)
  spectrum = holzer.spectra(gear.chain, [coupling])[0]
  List.filled_by(spectrum.size, i => {
    hertz = spectrum[i]
    speeds = engine.critical_speeds(hertz).map(speed => marked_speed(engine, speed.rpm))
    twisted = shape.most_twisted(chain, hertz)
    [gear.name, "{i + 1}", hertz.to_fixed(3)]
      + speeds
      + ["{twisted.shaft} ({percent(twisted.share, 0)})"]
  })
}

fn marked_speed(engine: Engine, rpm: F64) -> Text {
  mark = if engine.works_at(rpm) { "*" } else { "" }
  "{mark}{rpm.to_fixed(0)}"
}

fn percent(fraction: F64, places: u8) -> Text { "{(100.0 * fraction).to_fixed(places)}%" }
