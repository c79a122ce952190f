// Reads a driveline file, whose format README.md gives.
import ./chain { Chain, Shaft }
import ./driveline { Driveline, Gear, Layout, Link, Selection, Stage }
import ./engine { Engine }
import ./input { Field, Mistake }
import ./quantity { Quantity }
import ./statement { Statement }

pub fn parse(text: Str) -> Driveline {
  lines = statement.parse_all(text)
  engines = lines.filter(line => line.keyword is :engine)
  if engines.is_empty() { fail missing("engine") }
  if engines.size > 1 { fail engines[1].mistake("is a second engine") }

  layout = read_layout(lines.filter(line => line.keyword is not :engine | :gear))
  var gears = List<Gear>(), names = Set<Text>()
  for line in lines {
    if line.keyword is :gear { gears.push(read_gear(line, layout, edit names)) }
  }

  if gears.is_empty() { fail missing("gear") }

  // allow(slow-guard): the gears are compared just once, here.
  Driveline { engine: read_engine(engines[0]), idle_shafts: layout.idle_shafts(gears), gears }
}

fn missing(keyword: Str) -> Mistake { Mistake { line: none, message: "there's no {keyword} line" } }

fn read_engine(line: Statement) -> Engine {
  line.allow_only(["min_rpm", "max_rpm", "torque", "orders", "pulses"])
  (min_rpm, max_rpm) = (line.setting("min_rpm").quantity(), line.setting("max_rpm").quantity())
  if min_rpm > max_rpm { fail line.mistake("has min_rpm above max_rpm") }

  var orders = read_list(line.setting("orders"), "an order")
  pulses = read_pulses(line, orders)
  orders.sort_by(order => order)
  orders.dedup()

  // allow(slow-guard): the orders are checked just once, here.
  Engine { min_rpm, max_rpm, torque: line.setting("torque").quantity(), orders, pulses }
}

fn read_list(listed: Field, key: Str) -> List<Quantity> {
  listed.text.split(',').map(text => Field { ..listed, key, text }.quantity())
}

// Pairs any pulses with the orders as they're written, and returns them from the lowest order up.
fn read_pulses(line: Statement, orders: [Quantity]) -> List<Quantity> {
  listed = line.optional_setting("pulses") else return []
  pulses = read_list(listed, "each of the pulses")
  if pulses.size != orders.size { fail line.mistake("needs as many pulses as orders") }

  rising = List.filled_by(orders.size, i => i).sorted_by(i => orders[i])
  for k in 1..rising.size {
    order = orders[rising[k]]
    if order == orders[rising[k - 1]] { fail line.mistake("has two pulses for order {order}") }
  }

  rising.map(i => pulses[i])
}

fn read_layout(parts: [Statement]) -> Layout {
  gap = parts.find_where(part => part.keyword is :coupling) else fail missing("coupling")
  check_sequence(parts)

  var inertias: List<F64> = [read_inertia(parts[0])], shafts = List<Shaft>()
  for i in 1..gap by 2 {
    :shaft(shaft) = read_link(parts[i]) else fail parts[i].mistake("must come after the coupling")
    shafts.push(shaft)
    inertias.push(read_inertia(parts[i + 1]))
  }

  driven_inertia = read_inertia(parts[gap + 1])
  var stages = List<Stage>()
  for i in gap + 2..parts.size by 2 { stages.push(read_stage(parts[i], parts[i + 1])) }

  parts[gap].allow_only([])
  Layout {
    engine_side: Chain { inertias, shafts },
    gap_name: parts[gap].name.text,
    driven_inertia,
    stages,
  }
}

// Masses and links have to take turns, with a mass at each end, and each needs a name of its own.
fn check_sequence(parts: [Statement]) {
  var names = Set<Text>()
  for i, part in parts {
    _ = part.name.new_name(edit names)
    if part.keyword is :mass {
      if i % 2 == 1 { fail part.mistake("isn't joined to the mass before it") }
    } else if i % 2 == 0 or i == parts.size - 1 {
      fail part.mistake("needs a mass on each side")
    }
  }
}

fn read_stage(link: Statement, mass: Statement) -> Stage {
  Stage { link: read_link(link), mass_name: mass.name.text, inertia: read_inertia(mass) }
}

fn read_inertia(mass: Statement) -> Quantity { mass.only_setting("inertia").quantity() }

fn read_link(part: Statement) -> Link {
  match part.keyword {
    :shaft => :shaft(read_shaft(part))
    :mesh => :mesh(read_ratio(part.only_setting("ratio")))
    :gearbox => {
      part.allow_only([])
      :gearbox(part.name.text)
    }
    :coupling => fail part.mistake("is a second coupling, so write it as a shaft")
    :engine | :mass | :gear => panic("only links lie between masses")
  }
}

fn read_shaft(part: Statement) -> Shaft {
  part.allow_only(["stiffness", "loss_factor", "vibratory_limit"])
  var shaft = Shaft.new(part.name.text, part.setting("stiffness").quantity())
  if part.optional_setting("loss_factor") is some(field) { shaft.loss_factor = field.loss_factor() }

  if part.optional_setting("vibratory_limit") is some(field) {
    shaft.vibratory_limit = field.quantity()
  }

  shaft
}

// A reverse gear's ratio may be negative, but the direction makes no difference to a resonance.
fn read_ratio(field: Field) -> Quantity {
  Field { ..field, text: field.text.trim_prefix("-") }.quantity()
}

fn read_gear(line: Statement, layout: Layout, edit names: Set<Text>) -> Gear {
  gearboxes = layout.gearbox_names()
  line.allow_only(gearboxes)
  var selections = Map<Text, Selection>()
  for gearbox in gearboxes {
    field = line.setting(gearbox)
    selections[field.key] = if field.text == "neutral" {
      :neutral
    } else {
      :engaged(read_ratio(field))
    }
  }

  open = layout.chain_with(selections) catch e {
    fail line.mistake("takes {e.part} outside 1e-15 to 1e15, once it's referred to engine speed")
  }

  Gear { name: line.name.new_name(edit names), chain: open }
}
