// Puts each of a layout's arrivals in the part where it belongs, one comparison at a time. It's a
// binary search of the parts, which compares the arrival with an item at the edge of one.

import ./block { Block }
import ./bounds { Bounds, End, Lead, Search }
import ./changes { Changes }
import ./effort { Effort }
import ./layout { Layout, belongs_in, items_of }
import ./ordering { Index, Keys, Question, is_true_answer, precedes }
import ./strategy

// An item belongs in one of the parts `low..=high`, since it's within `passed`.
type Window { low: Size, high: Size, passed: Bounds = Bounds {} }

spec fn Window.fits(self, item: Index, parts: [Box<Block>], keys: Keys) -> Bool {
  @passed.fits([item], keys) and belongs_in(@low, @high, item, parts, keys)
}

type Edge { part: Size, end: End }

// How many parts come before it.
fn Edge.cut(self) -> Int {
  if @end is :least { @part } else { @part + 1 }
}

// The item at an edge has to be searched for if the pivot that was there is gone.
type Step = done | searching(Edge, Search) | comparing(Edge, Index)

spec fn Step.is_valid(self, layout: Layout, window: Window) -> Bool {
  (self is :done) == layout.arrivals.is_empty() and match self {
    :done => true
    :searching(edge, search) => window.low < edge.cut() <= window.high
      and search.end == edge.end
      and search.is_among(items_at(edge, layout.parts))
    :comparing(edge, item) =>
      window.low < edge.cut() <= window.high and items_at(edge, layout.parts).has(item)
  }
}

spec fn Step.fits(self, parts: [Box<Block>], keys: Keys) -> Bool {
  match self {
    :done => true
    :searching(edge, search) => search.fits(items_at(edge, parts), keys)
    :comparing(edge, item) => edge.end.is_at(item, items_at(edge, parts), keys)
  }
}

spec fn items_at(edge: Edge, parts: [Box<Block>]) -> [Index] {
  if edge.part < parts.size { parts[edge.part].items() } else { [] }
}

// The window is the last arrival's. `starts` has each part's first rank before any were placed, and
// then the end of the last part.
pub type Placing { pub readonly layout: Layout, starts: List<Size>, window: Window, step: Step }
  claim @layout.is_valid() and @layout.items().size <= Size.max_items()
  claim @window.low < @window.high < @layout.parts.size and @starts.size == @layout.parts.size + 1
  claim @step.is_valid(@layout, @window)

pub spec fn Placing.items(self) -> [Index] { @layout.items() }

pub spec fn Placing.fits(self, keys: Keys) -> Bool {
  @layout.fits(keys)
    and @step.fits(@layout.parts, keys)
    and if @layout.arrivals.last() is some(item) { @window.fits(item, @layout.parts, keys) }
}

pub spec fn Placing.effort(self) -> Effort {
  Effort {
    steps: @layout.arrivals.size,
    items: @window.high - @window.low,
    places: if @step is :searching(_, search) { search.questions_left() } else { 0 },
  }
}

// A search that a refresh broke into is finished first, so that no other can take its place.
pub fn Placing.new(take layout: Layout, lead: Lead?) -> Placing {
  require layout.parts.size > 1, not layout.arrivals.is_empty()
  proved require layout.is_valid() and layout.items().size <= Size.max_items()
  claim identical(result.layout, old layout)
  claim every keys: Keys {
    if (old layout).fits(keys) and (if lead is some(known) { known.fits(keys) }) {
      result.fits(keys)
    }
  }

  starts = starts_of(layout.parts)
  window = Window { low: 0, high: layout.parts.size - 1 }
  step = resumed_search(layout, window, lead) else next_step(layout, starts, window)
  Placing { layout, starts, window, step }
}

// Returns how far its search has got, by the new indexes.
pub fn Placing.lead(self, changes: Changes) -> Lead? {
  claim if result is some(lead) {
    every old_keys: Keys {
      every keys: Keys {
        if changes.keeps(old_keys, keys) and @fits(old_keys) { lead.fits(keys) }
      }
    }
  }

  if @step is :searching(_, search) { search.lead(changes) } else { none }
}

fn resumed_search(layout: Layout, window: Window, lead: Lead?) -> Step? {
  proved require layout.is_valid() and not layout.arrivals.is_empty()
  claim if result is some(step) {
    step.is_valid(layout, window) and lead is some(known) and every keys: Keys {
      if layout.fits(keys) and known.fits(keys) { step.fits(layout.parts, keys) }
    }
  }

  known = try lead
  for at, part in layout.parts {
    edge = Edge { part: at, end: known.end }
    if not window.low < edge.cut() <= window.high { continue }
    if part.search_for(known.end).resumed(known) is some(search) { return :searching(edge, search) }
  }

  none
}

fn starts_of(parts: [Box<Block>]) -> List<Size> {
  proved require items_of(parts).size <= Size.max_items()
  claim result.size == parts.size + 1

  var starts: List<Size> = [0]
  for at, part in parts {
    invariant starts.size == at + 1 and starts[at] == items_of(parts[..at]).size

    starts.push(starts[at] + part.size)
  }

  starts
}

// Returns none once every arrival is placed.
pub fn Placing.question(self) -> Question? {
  claim (result is none) == @layout.arrivals.is_empty()
  claim if result is some(question) { question.is_about(@items()) }

  match @step {
    :done => none
    :searching(_, search) => search.question()
    :comparing(_, item) => Question { first: try @layout.arrivals.last(), second: item }
  }
}

pub fn Placing.answer(edit self, is_before: Bool) {
  require not @layout.arrivals.is_empty()
  claim @effort().is_less((old self).effort())
  claim is_permutation(@items(), (old self).items())
  claim @layout.parts.size == old @layout.parts.size
  claim every keys: Keys {
    if (old self).fits(keys) and is_true_answer((old self).question(), is_before, keys) {
      @fits(keys)
    }
  }

  if edit @step is :searching(edge, search) {
    item = search.answer(is_before) else return
    @layout.set_bound(edge.part, edge.end, item)
    @step = :comparing(edge, item)
  } else if @step is :comparing(edge, item) {
    window = @window.narrowed(edge, item, is_before)
    proof narrowing_fits(@layout, @window, edge, item, is_before)
    @go_on_in(window)
  }
}

// Places the last arrival if just one part is left for it.
fn Placing.go_on_in(edit self, window: Window) {
  require window.low <= window.high < @layout.parts.size, not @layout.arrivals.is_empty()
  claim if window.high - window.low < old @window.high - old @window.low {
    @effort().is_less((old self).effort())
  }

  claim is_permutation(@items(), (old self).items())
  claim @layout.parts.size == old @layout.parts.size
  spec arrival = (old @layout.arrivals)[old @layout.arrivals.size - 1]
  claim every keys: Keys {
    if (old @layout).fits(keys) and window.fits(arrival, old @layout.parts, keys) { @fits(keys) }
  }

  if window.low < window.high {
    @window = window
  } else {
    @layout.place(window.low, window.passed)
    @window = Window { low: 0, high: @layout.parts.size - 1 }
  }

  @step = next_step(@layout, @starts, @window)
}

fn Window.narrowed(self, edge: Edge, item: Index, is_before: Bool) -> Window {
  require @low < edge.cut() <= @high

  if is_before {
    Window { ..self, high: edge.cut() - 1, passed: Bounds { ..@passed, greatest: item } }
  } else {
    Window { ..self, low: edge.cut(), passed: Bounds { ..@passed, least: item } }
  }
}

proof fn narrowing_fits(layout: Layout, window: Window, edge: Edge, item: Index, is_before: Bool) {
  require window.low < edge.cut() <= window.high < layout.parts.size
  require items_at(edge, layout.parts).has(item), not layout.arrivals.is_empty()

  spec arrival = layout.arrivals[layout.arrivals.size - 1]
  claim every keys: Keys {
    if layout.fits(keys)
        and edge.end.is_at(item, items_at(edge, layout.parts), keys)
        and window.fits(arrival, layout.parts, keys)
        and is_before == precedes(arrival, item, keys) {
      window.narrowed(edge, item, is_before).fits(arrival, layout.parts, keys)
    }
  }

  // The item at the edge divides all the parts, and not just the two beside it.
  prove every keys: Keys {
    if layout.fits(keys) and edge.end.is_at(item, items_at(edge, layout.parts), keys) {
      belongs_in(edge.cut(), edge.cut() - 1, item, layout.parts, keys)
    }
  }
}

fn next_step(layout: Layout, starts: [Size], window: Window) -> Step {
  require window.low < window.high < layout.parts.size < starts.size
  proved require layout.is_valid()
  claim result.is_valid(layout, window)
  claim every keys: Keys {
    if layout.fits(keys) { result.fits(layout.parts, keys) }
  }

  if layout.arrivals.is_empty() { return :done }

  cut = strategy.middle_cut(starts, window.low, window.high)
  before = layout.parts[cut - 1]
  after = layout.parts[cut]
  (lower, upper) = (Edge { part: cut - 1, end: :greatest }, Edge { part: cut, end: :least })
  if after.bounds.least is some(item) { return :comparing(upper, item) }
  if before.bounds.greatest is some(item) { return :comparing(lower, item) }

  (below, above) = (before.search_for(:greatest), after.search_for(:least))
  if below.cost() < above.cost() { :searching(lower, below) } else { :searching(upper, above) }
}

pub fn Placing.into_parts(take self) -> List<Box<Block>> {
  require @layout.arrivals.is_empty()

  take @layout.parts
}
