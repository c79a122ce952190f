// Why counting modes at the bands' edges finds the excited ones.
part of bands

// No higher order's band can start or end below this one.
spec fn ends_with_order(band: Band, engine: Engine, order: F64) -> Bool {
  every point: u64 {
    if can_be_mode(point) {
      (point >= band.start.bits() or rpm_at(point, order) < engine.min_rpm)
        and (point >= band.end.bits() or rpm_at(point, order) <= engine.max_rpm)
    }
  }
}

// The resonance's number lies between the counts at the edges of one of the bands.
spec fn is_counted(
  driveline: Driveline,
  coupling: Coupling,
  bands: [Band],
  found: Resonance,
) -> Bool {
  driveline.gears.get(found.gear) is some(gear) and any band in bands {
    modes_below(gear.chain, fitting(coupling), band.start)
      < found.mode
      <= modes_below(gear.chain, fitting(coupling), band.end)
  }
}

proof fn counted_is_excited(bands: Bands, driveline: Driveline, coupling: Coupling) {
  require identical(bands.engine, driveline.engine)
  claim every found: Resonance {
    if roots_rise() and is_counted_soundly(driveline, coupling) {
      is_counted(driveline, coupling, bands.bands, found)
        == (has_mode(driveline, found)
          and driveline.engine.excites(hertz_of(driveline, coupling, found)))
    }
  } by {
    one_counted_is_excited(bands, driveline, coupling, found)
  }
}

proof fn one_counted_is_excited(
  bands: Bands,
  driveline: Driveline,
  coupling: Coupling,
  found: Resonance,
) {
  require identical(bands.engine, driveline.engine),
    roots_rise(),
    is_counted_soundly(driveline, coupling)
  claim is_counted(driveline, coupling, bands.bands, found)
    == (has_mode(driveline, found)
      and driveline.engine.excites(hertz_of(driveline, coupling, found)))

  if driveline.gears.get(found.gear) is some(gear) {
    fitted = fitting(coupling)
    point = holzer.mode_point(gear.chain, fitted, found.mode)
    prove every band in bands.bands {
      (modes_below(gear.chain, fitted, band.start)
          < found.mode
          <= modes_below(gear.chain, fitted, band.end))
        == (has_mode(driveline, found) and band.holds(point))
    } by {
      holzer.counted_above_found(gear.chain, fitted, found.mode, band.start.bits())

      // The same goes for the band's other edge.
      holzer.counted_above_found(gear.chain, fitted, found.mode, band.end.bits())
    }

    // Together, the bands hold just the frequencies that are excited.
    prove (any band in bands.bands { band.holds(point) })
      == driveline.engine.excites(point_hertz(point))
  }
}
