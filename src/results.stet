// What's kept of the survey. A catalog is surveyed a page at a time, and only what the report
// prints is kept of most couplings.
import ./catalog { Coupling }
import ./choice { Candidate }
import ./contest { Contest }
import ./driveline { Driveline }
import ./groups { Groups }
import ./loads { Load }
import ./names { Names }
import ./ranking { Place }
import ./resonance { Approach, Resonance, has_mode }
import ./survey { Survey }

// `rpm` and `cause` are the coupling's closest approach, and `group` says which resonances it has.
pub data Entry { rated_torque: F64, rpm: F64, cause: u32, group: u32 }

// The resonance and the order that set a margin. Causes are numbered with the lowest modes first.
pub data Cause { resonance: Resonance, order: F64 }

pub fn cause_numbered(driveline: Driveline, number: Size) -> Cause {
  (gears, orders) = (driveline.gears.size, driveline.engine.orders)
  Cause {
    resonance: Resonance {
      gear: number / orders.size % gears,
      mode: number / orders.size / gears + 1,
    },
    order: orders[number % orders.size],
  }
}

fn cause_number(driveline: Driveline, closest: Approach) -> u32 {
  claim if has_mode(driveline, closest.resonance) { is_cause(driveline, result, closest) }

  (gears, orders) = (driveline.gears.size, driveline.engine.orders)
  order =
    orders.find_where(each => each == closest.speed.order) else panic("it's one of the engine's")
  row = (closest.resonance.mode - 1) * gears + closest.resonance.gear
  u32(row * orders.size + order)
}

spec fn is_cause(driveline: Driveline, number: u32, closest: Approach) -> Bool {
  opaque

  cause = cause_numbered(driveline, number)
  cause.resonance == closest.resonance and cause.order == closest.speed.order
}

// Each row has its own coupling's name, rating, closest approach, load and group.
pub spec fn are_rows_of(
  all: [Candidate],
  driveline: Driveline,
  names: Names,
  entries: [Entry],
  loads: [Load],
  groups: Groups,
) -> Bool {
  entries.size == all.size and every row, each in all {
    Candidate { coupling, closest, load } = each
    names.name(row) == coupling.name.bytes
      and entries[row].rated_torque == coupling.rated_torque
      and identical(entries[row].rpm, closest.speed.rpm)
      and is_cause(driveline, entries[row].cause, closest)
      and loads.get(row)?.share == load
      and groups.has(entries[row].group, coupling)
  }
}

// A page that has been surveyed. Its entries' groups are numbered by its own `groups`.
pub type Page {
  names: Names,
  entries: List<Entry>,
  loads: List<Load>,  // empty without pulses
  groups: Groups,
  pub readonly contest: Contest,
  requested: List<Coupling>,
}
  claim identical(@groups.bands, @contest.survey.bands)
  claim are_rows_of(@contest.all, @contest.survey.driveline, @names, @entries, @loads, @groups)
  claim every coupling in @requested { @contest.has(coupling) }

// `requested` has the names of the couplings to keep whole, if they're on this page.
pub fn Page.new(survey: Survey, couplings: [Coupling], requested: [Text]) -> Page {
  claim identical(result.contest.survey, survey)
    and identical(result.contest.couplings(), couplings)

  var groups = Groups.new(survey.bands)
  numbers = survey.bands.sort_into(edit groups, couplings)
  approaches = survey.closest_approaches(couplings)
  loads = loads.for_each_coupling(survey.driveline, couplings)
  var contest = Contest.empty(survey)
  for i, coupling in couplings {
    invariant identical(contest.survey, survey) and contest.all.size == i
    invariant every row, each in contest.all {
      identical(each.coupling, couplings[row])
        and identical(each.closest, approaches[row])
        and each.load == loads.get(row)?.share
    }

    contest.enter(Candidate { coupling, closest: approaches[i], load: loads.get(i)?.share })
  }

  Page {
    names: Names.of(couplings),
    entries: List.filled_by(couplings.size, i => Entry {
      rated_torque: couplings[i].rated_torque,
      rpm: approaches[i].speed.rpm,
      cause: cause_number(survey.driveline, approaches[i]),
      group: numbers[i],
    }),
    loads,
    groups,
    contest,
    requested: requested.filter_map(name => couplings.first_where(each => each.name == name)),
  }
}

pub type Results {
  // These have an item for each page, in the catalog's order.
  pub readonly pages: ProofOnly<List<List<Candidate>>> = proof_only([]),
  pub readonly names: List<Names> = [],
  pub readonly entries: List<List<Entry>> = [],
  pub readonly loads: List<List<Load>> = [],
  pub readonly contest: Contest,
  pub readonly groups: Groups,
  requested: List<Coupling> = [],
}
  claim identical(@groups.bands, @contest.survey.bands)
  claim identical(@pages.flat_map(page => page), @contest.all)
  claim @names.size == @pages.size and @entries.size == @pages.size and @loads.size == @pages.size
  claim every p, page in @pages {
    are_rows_of(page, @contest.survey.driveline, @names[p], @entries[p], @loads[p], @groups)
  }
  claim every coupling in @requested { @contest.has(coupling) }

pub spec fn Results.are_from(self, survey: Survey) -> Bool { identical(@contest.survey, survey) }

pub fn Results.new(survey: Survey) -> Results {
  claim result.are_from(survey) and result.contest.couplings().is_empty()

  Results { contest: Contest.empty(survey), groups: Groups.new(survey.bands) }
}

// Adds the pages that come next in the catalog.
pub fn Results.add_pages(edit self, take pages: List<Page>) {
  proved require every page in pages { identical(page.contest.survey, @contest.survey) }
  claim identical(@contest.survey, old @contest.survey)
  claim identical(@contest.couplings(), old @contest.couplings() + couplings_on(old pages))

  for done, page in take pages {
    invariant identical(
      @contest.couplings(),
      old @contest.couplings() + couplings_on((old pages)[..done]),
    )

    @add(page)
  }
}

pub spec fn couplings_on(pages: [Page]) -> List<Coupling> {
  pages.flat_map(page => page.contest.couplings())
}

fn Results.add(edit self, take page: Page) {
  proved require identical(page.contest.survey, @contest.survey)
  claim identical(@contest.survey, old @contest.survey)
  claim identical(@contest.couplings(), old @contest.couplings() + old page.contest.couplings())

  Page { names, entries: numbered_by_page, loads, groups, contest, requested } = take page
  numbers = @groups.merge(groups)
  var entries = take numbered_by_page
  for edit entry in entries { entry.group = numbers[entry.group] }

  @entries.push(entries)
  @loads.push(loads)
  @names.push(names)
  @pages = proof_only(@pages + [contest.all])
  @contest.join(contest)
  @requested.append(requested)
}

// Only finds a coupling that was requested when the pages were made.
pub fn Results.named(self, name: Str) -> Coupling? {
  claim if result is some(coupling) { coupling.name == name and @contest.has(coupling) }

  @requested.first_where(each => each.name == name)
}

pub inline fn Results.entry(self, place: Place) -> Entry { @entries[place.page][place.row] }
