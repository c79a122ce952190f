// Puts the report's sections in order. Each has a module of its own, which makes its text.
//
// The summary can be far larger than the catalog, so it's made a little at a time, for blocks.stet
// to hand out.
import ./adviser
import ./catalog { Coupling }
import ./coupling_table { CouplingTable }
import ./driveline { Driveline }
import ./excited_list { ExcitedList }
import ./load_table { LoadTable }
import ./mode_table
import ./opening
import ./preference { Advice }
import ./ranked { Ranked }
import ./results { Results }
import ./survey { Survey }
import ./torque_table

// Gives the verdict, compares the couplings, and names each resonance in the working range.
pub type Summary {
  pub readonly ranked: Ranked,
  opening: Text,
  couplings: CouplingTable,
  loads: LoadTable,
  pub readonly excited: ExcitedList,
}
  claim @excited.is_for(@ranked.results)

pub fn Summary.new(survey: Survey, take results: Results, advice: Advice) -> Summary {
  proved require results.are_from(survey) and adviser.supports(results.contest, advice)
  claim identical(result.ranked.results, old results)

  driveline = survey.driveline
  ranked = Ranked.new(results, driveline.engine)
  couplings = CouplingTable.new(driveline, ranked)
  Summary {
    opening: opening.text(driveline, advice),
    loads: LoadTable.new(driveline, ranked.results, couplings.widths),
    excited: ExcitedList.new(survey, ranked.results),
    couplings,
    ranked,
  }
}

// A place in the summary, from which its text can go on.
pub type Section =
  | opening
  | couplings(rank: Size)
  | loads(rank: Size)
  | excited(rank: Size)
  | finished

// The text has all the resonances that come before this section, at its end.
pub spec fn Summary.has_reached(self, section: Section, text: [u8]) -> Bool {
  match section {
    :opening | :couplings(_) | :loads(_) => true
    :excited(rank) => @excited.has_reached(@ranked, rank, text)
    :finished => @excited.ends(@ranked, text)
  }
}

// Adds to `out`, stopping near `size` bytes or at the end of the section, and returns where to go
// on from. `before` is all the text that came before `out`.
pub fn Summary.add_section(
  self,
  section: Section,
  size: Size,
  edit out: List<u8>,
  before: ProofOnly<List<u8>>,
) -> Section {
  proved require @has_reached(section, before + out)
  claim @has_reached(result, before + out)

  match section {
    :opening => {
      out.extend(@opening)
      :couplings(0)
    }
    :couplings(first) if first < @ranked.count() =>
      :couplings(@couplings.add_rows(@ranked, first, size, edit out))
    :couplings(_) => :loads(0)
    :loads(first) if first < @loads.count() =>
      :loads(@loads.add_rows(@ranked.results, first, size, edit out))
    :loads(_) => {
      out.extend(@excited.heading())
      :excited(0)
    }
    :excited(first) => match @excited.add_lines(@ranked, first, size, edit out, before) {
      some(rank) => :excited(rank)
      none => :finished
    }
    :finished => :finished
  }
}

// The tables that follow the summary, which are for one coupling.
pub fn last_tables(driveline: Driveline, shown: Coupling) -> List<u8> {
  var tables = mode_table.text(driveline, shown)
  if driveline.engine.has_pulses() { tables.extend("\n" + torque_table.text(driveline, shown)) }
  tables
}
