// Solves the modes that are in the engine's reach. Of those that are too high to be excited, only
// the first can set a margin, so the rest may be left out.
import parallel
import ./catalog { Coupling }
import ./driveline { Driveline }
import ./engine
import ./holzer { Spectrum, fitting, roots_rise }
import ./quantity { Quantity }
import ./resonance { Resonance, has_mode, hertz_of }

// Returns each coupling's frequencies in each gear.
pub fn spectra_in_reach(driveline: Driveline, couplings: [Coupling]) -> List<List<Spectrum>> {
  claim result.size == couplings.size
  claim every i, spectra in result { are_in_reach(driveline, couplings[i], spectra) }

  ceiling = driveline.engine.top_hertz()
  by_gear =
    parallel.map(driveline.gears, gear => holzer.spectra_up_to(gear.chain, couplings, ceiling))
  List.filled_by(couplings.size, i => by_gear.map(in_gear => in_gear[i]))
}

pub spec fn are_in_reach(driveline: Driveline, coupling: Coupling, spectra: [Spectrum]) -> Bool {
  spectra.size == driveline.gears.size and every g, gear in driveline.gears {
    holzer.is_cut_above(spectra[g], gear.chain, coupling, driveline.engine.top_hertz())
  }
}

// A mode that's left out isn't excited, and is no closer than the last one that's kept.
pub proof fn left_out_is_further(
  driveline: Driveline,
  coupling: Coupling,
  spectra: [Spectrum],
  found: Resonance,
  order: Quantity,
) {
  require roots_rise(), are_in_reach(driveline, coupling, spectra)
  require has_mode(driveline, found), driveline.engine.orders.has(order)

  spec kept = spectra[found.gear]
  spec hertz = hertz_of(driveline, coupling, found)
  spec last = kept[kept.size - 1]
  claim if found.mode <= kept.size { identical(hertz, kept[found.mode - 1]) }
  claim if found.mode > kept.size {
    60.0 * hertz / order > driveline.engine.max_rpm
      and driveline.engine.margin_at(60.0 * last / order)
        <= driveline.engine.margin_at(60.0 * hertz / order)
  }

  if found.mode > kept.size {
    holzer.modes_rise(driveline.gears[found.gear].chain, fitting(coupling), kept.size, found.mode)
    engine.higher_is_no_closer(driveline.engine, order, last, hertz)
  }
}
