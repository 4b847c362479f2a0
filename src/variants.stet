// Gives each site that selectors have a say in a variant for each row or side that they may pick.
import ./sites { Lookup, Place, Role, Site, SiteId, Trace }
import ./terms { Substitution, TermId, Terms, no, unknown }

// Sites whose selectors have to be given their values together.
type Group { sites: List<SiteId> = [], selectors: List<TermId> = [], is_for_rows: Bool = false }

// The terms of a group's sites, once some selectors have their values. Each site has three: its
// term, its guard, and the value that the script gets from it.
type State = List<TermId>

type Builder {
  originals: read List<Site>,
  row_places: read Set<Place>,
  sites: List<Site> = [],
  kept: Map<SiteId, SiteId> = Map(),  // The new ids of the sites that stay as they are.
  kept_terms: Map<TermId, SiteId> = Map(),
  made: Map<(SiteId, TermId, TermId), SiteId> = Map(),
  next_number: Size,  // For a loop or a route.
}

// Leaves out the sites that have nothing to do with a selector, as the main trace has those.
pub fn of(take whole: Trace) -> Trace {
  var Trace { terms, sites, cut_short, .. } = take whole
  var substitution = Substitution.new(
    Set.of(sites.filter(site => site.role is :condition([_, ..])).map(site => site.term))
  )
  var worlds = List<(Group, List<State>)>(), row_places = Set<Place>(), branch_places = Set<Place>()
  for group in groups(terms, sites) {
    states = states_of(edit terms, edit substitution, group, sites)
    if states.is_empty() { continue }
    edit places = if group.is_for_rows { row_places } else { branch_places }
    places.extend(group.sites.map(id => sites[id].place))
    worlds.push((group, states))
  }

  var builder = Builder {
    originals: sites,
    row_places,
    next_number: (sites.map(site => max(site.unrolled_loop else 0, site.route else 0)).max() else 0)
      + 1,
  }

  builder.keep_others(terms, Set.of(worlds.flat_map(((group, _)) => group.sites)))
  for (group, states) in worlds {
    for state in states { builder.add_variants(edit terms, group, state) }
  }

  Trace { terms, sites: builder.sites, cut_short, row_places, branch_places }
}

// Joins terms into sets, each of which is known by one of them.
type Links { parents: Map<TermId, TermId> = Map() }

fn Links.root(edit self, id: TermId) -> TermId {
  var root = id
  while @parents.get(root) is some(parent) { root = parent }
  if root != id { @parents[id] = root }
  root
}

fn Links.join(edit self, first: TermId, second: TermId) {
  (one, other) = (@root(first), @root(second))
  if one != other { @parents[max(one, other)] = min(one, other) }
}

// Sites go together if they share a selector, or are the rows of one loop.
fn groups(terms: Terms, sites: [Site]) -> List<Group> {
  selected = sites.filter(site => terms.get(site.term).newest_selector is not none)
  needed = terms.needed_for(selected.map(site => site.term))
  var links = Links {}, loops = Map<(Size, Place), TermId>()
  for id in needed {
    for operand in terms.operands(id) {
      if terms.get(id).newest_selector is not none
          and terms.get(operand).newest_selector is not none {
        links.join(id, operand)
      }
    }
  }

  for site in selected {
    if site.unrolled_loop is some(number) {
      links.join(site.term, loops.get_or_insert((number, site.place), site.term))
    }
  }

  var found = Map<TermId, Group>()
  for id, site in sites {
    member = if terms.get(site.term).newest_selector is not none {
      site.term
    } else {
      loops.get((site.unrolled_loop else continue, site.place)) else continue
    }

    found.get_or_insert(links.root(member), Group {}).sites.push(id)
  }

  for id in needed {
    if terms.get(id).form is not :selector { continue }
    edit group = found[links.root(id)]
    group.selectors.push(id)
    if terms.selector(id).is_for_rows { group.is_for_rows = true }
  }

  found.values()
}

// Selectors that multiply each other's values beyond this, or take more steps, are tried one by one
// while the others stay unknown. A plain branch's is then left to the main trace.
const states_per_value = 8
const spare_states = 256
const spare_steps = 1_000_000
const steps_per_value = 100

type Budget { states: Int, last_step: Int }

fn states_of(
  edit terms: Terms,
  edit substitution: Substitution,
  group: Group,
  sites: [Site],
) -> List<State> {
  start = group.sites.flat_map(
    id => [sites[id].term, sites[id].guard, sites[id].role.value() else unknown].list()
  )
  count = group.selectors.sum(id => terms.selector(id).values.size)
  most = Budget {
    states: count * states_per_value + spare_states,
    last_step: substitution.steps + count * steps_per_value + spare_steps,
  }

  // A single key needs no budget, as it has a state for each row and no more.
  keys = group.selectors.filter(id => terms.selector(id).is_key)
  is_single = group.selectors.size == 1 and keys.size == 1
  if not is_single and settled(edit terms, edit substitution, start, most) is some(states) {
    return states
  }

  var states = List<State>()
  for selector in keys {
    for value in copy terms.selector(selector).values {
      states.push(substitution.put(edit terms, start, selector, value))
    }
  }

  states
}

// Gives the selectors all their values, or returns none if that makes too many states. The newest
// goes first, so that the branches of a long search only lead to one state for each row.
fn settled(
  edit terms: Terms,
  edit substitution: Substitution,
  start: State,
  most: Budget,
) -> List<State>? {
  var seen = Set.of([copy start]), waiting = [copy start].list(), finished = List<State>()
  while waiting.pop() is some(state) {
    if finished.size > most.states or substitution.steps > most.last_step { return none }
    selector = state.chunks(3).filter_map(site => terms.get(site[0]).newest_selector).max() else {
      finished.push(state)
      continue
    }

    for value in copy terms.selector(selector).values {
      next = substitution.put(edit terms, state, selector, value)
      if seen.has(next) { continue }
      seen.add(next)
      waiting.push(next)
    }
  }

  finished
}

// Keeps the sites that a selector leads to, that the variants use, or that share their places.
fn Builder.keep_others(edit self, terms: Terms, varied: Set<SiteId>) {
  is_wanted = @originals.map(site => {
    (terms.get(site.guard).newest_selector is some(id) and terms.selector(id).is_for_rows)
      or @row_places.has(site.place)
  })

  var roots = varied.map(id => @originals[id].term)
  for id, site in @originals {
    if is_wanted[id] { roots.push(site.term) }
  }

  needed = Set.of(terms.needed_for(roots))
  for id, site in @originals {
    is_used = needed.has(site.term) or site.role.value() is some(value) and needed.has(value)
    if not is_used or varied.has(id) or terms.get(site.term).newest_selector is not none {
      continue
    }

    @kept[id] = @sites.size
    @kept_terms[site.term] = @sites.size
    @sites.push(Site {
      ..site,
      role: @role_with(site.role, Map()),
      is_uncertain: site.is_uncertain or not @row_places.has(site.place),
    })
  }
}

// `ids` has the new ids of the sites that a condition's variant may join.
fn Builder.role_with(self, role: Role, ids: Map<SiteId, SiteId>) -> Role {
  :condition(parts) = role else return role
  :condition(parts.filter_map(id => ids.get(id) else try @kept.get(id)))
}

// A variant has loops and tables of its own, so that no other's changes stand in for its own. But
// of the caps that branches may put on one key, the first still stands for all.
fn Builder.add_variants(edit self, edit terms: Terms, group: Group, state: State) {
  var ids = Map<SiteId, SiteId>(), numbers = Map<Size, Size>(), tables = Map<TermId, TermId>()
  for at, id in group.sites {
    (site, term, guard, value) =
      (@originals[id], state[at * 3], state[at * 3 + 1], state[at * 3 + 2])
    if not terms.reads_clock(term) or guard == no { continue }

    // What a picked object's method gives has its site in that method.
    same = if site.role is :condition([]) { @kept_terms.get(term) } else { none }
    repeated = if site.route is none { @made.get((id, term, guard)) } else { none }
    if (same else repeated) is some(known) {
      ids[id] = known
      continue
    }

    role: Role = match site.role {
      :condition(_) => @role_with(site.role, ids)
      :calculation(_) => :calculation(value)
      :lookup(lookup) if lookup.is_cap and not group.is_for_rows => site.role
      :lookup(lookup) => :lookup(Lookup {
        ..lookup,
        value,
        table: tables.get_or_insert_by(lookup.table, () => terms.identified(unknown)),
      })
    }

    ids[id] = @sites.size
    @made[(id, term, guard)] = @sites.size
    unrolled_loop = site.unrolled_loop.map(number => @renumbered(number, edit numbers))
    route = site.route.map(number => @renumbered(number, edit numbers))
    @sites.push(Site { ..site, role, term, guard, unrolled_loop, route, is_uncertain: true })
  }
}

fn Builder.renumbered(edit self, number: Size, edit numbers: Map<Size, Size>) -> Size {
  if not numbers.has(number) {
    numbers[number] = @next_number
    @next_number += 1
  }

  numbers[number]
}
