// Puts each of a layout's arrivals in the block where it belongs, one comparison at a time. It's a
// binary search of the blocks, which compares the arrival with an item at the edge of one.

import ./block { Block }
import ./bounds { Bounds, End, Lead, Search }
import ./changes { Changes }
import ./effort { Effort }
import ./layout { Layout, belongs_in, items_of }
import ./ordering { Index, Keys, Question, is_true_answer, precedes }
import ./strategy

// An item belongs in one of the blocks `low..=high`, since it's within `passed`.
type Window { low: Size, high: Size, passed: Bounds = Bounds {} }

spec fn Window.fits(self, item: Index, blocks: [Box<Block>], keys: Keys) -> Bool {
  @passed.fits([item], keys) and belongs_in(@low, @high, item, blocks, keys)
}

type Edge { block: Size, end: End }

// How many blocks come before it.
fn Edge.cut(self) -> Int {
  if @end is :least { @block } else { @block + 1 }
}

// The item at an edge has to be searched for if the pivot that was there is gone.
type Step = done | searching(Edge, Search) | comparing(Edge, Index)

spec fn Step.is_valid(self, layout: Layout, window: Window) -> Bool {
  (self is :done) == layout.arrivals.is_empty() and match self {
    :done => true
    :searching(edge, search) => window.low < edge.cut() <= window.high
      and search.end == edge.end
      and search.is_among(items_at(edge, layout.blocks))
    :comparing(edge, item) =>
      window.low < edge.cut() <= window.high and items_at(edge, layout.blocks).has(item)
  }
}

spec fn Step.fits(self, blocks: [Box<Block>], keys: Keys) -> Bool {
  match self {
    :done => true
    :searching(edge, search) => search.fits(items_at(edge, blocks), keys)
    :comparing(edge, item) => edge.end.is_at(item, items_at(edge, blocks), keys)
  }
}

spec fn items_at(edge: Edge, blocks: [Box<Block>]) -> [Index] {
  if edge.block < blocks.size { blocks[edge.block].items() } else { [] }
}

// The window is the last arrival's. `starts` has each block's first rank before any were placed,
// and then the end of the last block.
pub type Placing { pub readonly layout: Layout, starts: List<Size>, window: Window, step: Step }
  claim @layout.is_valid() and @layout.items().size <= Size.max_items()
  claim @window.low < @window.high < @layout.blocks.size and @starts.size == @layout.blocks.size + 1
  claim @step.is_valid(@layout, @window)

pub spec fn Placing.items(self) -> [Index] { @layout.items() }

pub spec fn Placing.fits(self, keys: Keys) -> Bool {
  @layout.fits(keys)
    and @step.fits(@layout.blocks, keys)
    and if @layout.arrivals.last() is some(item) { @window.fits(item, @layout.blocks, keys) }
}

pub spec fn Placing.effort(self) -> Effort {
  Effort {
    steps: @layout.arrivals.size,
    items: @window.high - @window.low,
    places: if @step is :searching(_, search) { search.questions_left() } else { 0 },
  }
}

// A search that a refresh broke into is finished first, so that no other can take its place.
pub fn Placing.new(take layout: Layout, lead: Lead?) -> Placing {
  require layout.blocks.size > 1, not layout.arrivals.is_empty()
  proved require layout.is_valid() and layout.items().size <= Size.max_items()
  claim identical(result.layout, old layout)
  claim every keys: Keys {
    if (old layout).fits(keys) and (if lead is some(known) { known.fits(keys) }) {
      result.fits(keys)
    }
  }

  starts = starts_of(layout.blocks)
  window = Window { low: 0, high: layout.blocks.size - 1 }
  step = resumed_search(layout, window, lead) else next_step(layout, starts, window)
  Placing { layout, starts, window, step }
}

// Returns how far its search has got, by the new indexes.
pub fn Placing.lead(self, changes: Changes) -> Lead? {
  claim if result is some(lead) {
    every old_keys: Keys {
      every keys: Keys {
        if changes.keeps(old_keys, keys) and @fits(old_keys) { lead.fits(keys) }
      }
    }
  }

  if @step is :searching(_, search) { search.lead(changes) } else { none }
}

fn resumed_search(layout: Layout, window: Window, lead: Lead?) -> Step? {
  proved require layout.is_valid() and not layout.arrivals.is_empty()
  claim if result is some(step) {
    step.is_valid(layout, window) and lead is some(known) and every keys: Keys {
      if layout.fits(keys) and known.fits(keys) { step.fits(layout.blocks, keys) }
    }
  }

  known = try lead
  for at, block in layout.blocks {
    edge = Edge { block: at, end: known.end }
    if not window.low < edge.cut() <= window.high { continue }
    if block.search_for(known.end).resumed(known) is some(search) {
      return :searching(edge, search)
    }
  }

  none
}

fn starts_of(blocks: [Box<Block>]) -> List<Size> {
  proved require items_of(blocks).size <= Size.max_items()
  claim result.size == blocks.size + 1

  var starts: List<Size> = [0]
  for at, block in blocks {
    invariant starts.size == at + 1 and starts[at] == items_of(blocks[..at]).size

    starts.push(starts[at] + block.size)
  }

  starts
}

// Returns none once every arrival is placed.
pub fn Placing.question(self) -> Question? {
  claim (result is none) == @layout.arrivals.is_empty()
  claim if result is some(question) { question.is_about(@items()) }

  match @step {
    :done => none
    :searching(_, search) => search.question()
    :comparing(_, item) => Question { first: try @layout.arrivals.last(), second: item }
  }
}

pub fn Placing.answer(edit self, is_before: Bool) {
  require not @layout.arrivals.is_empty()
  claim @effort().is_less((old self).effort())
  claim is_permutation(@items(), (old self).items())
  claim @layout.blocks.size == old @layout.blocks.size
  claim every keys: Keys {
    if (old self).fits(keys) and is_true_answer((old self).question(), is_before, keys) {
      @fits(keys)
    }
  }

  if edit @step is :searching(edge, search) {
    item = search.answer(is_before) else return
    @layout.set_bound(edge.block, edge.end, item)
    @step = :comparing(edge, item)
  } else if @step is :comparing(edge, item) {
    window = @window.narrowed(edge, item, is_before)
    proof narrowing_fits(@layout, @window, edge, item, is_before)
    @go_on_in(window)
  }
}

// Places the last arrival if just one block is left for it.
fn Placing.go_on_in(edit self, window: Window) {
  require window.low <= window.high < @layout.blocks.size, not @layout.arrivals.is_empty()
  claim if window.high - window.low < old @window.high - old @window.low {
    @effort().is_less((old self).effort())
  }

  claim is_permutation(@items(), (old self).items())
  claim @layout.blocks.size == old @layout.blocks.size
  spec arrival = (old @layout.arrivals)[old @layout.arrivals.size - 1]
  claim every keys: Keys {
    if (old @layout).fits(keys) and window.fits(arrival, old @layout.blocks, keys) { @fits(keys) }
  }

  if window.low < window.high {
    @window = window
  } else {
    @layout.place(window.low, window.passed)
    @window = Window { low: 0, high: @layout.blocks.size - 1 }
  }

  @step = next_step(@layout, @starts, @window)
}

fn Window.narrowed(self, edge: Edge, item: Index, is_before: Bool) -> Window {
  require @low < edge.cut() <= @high

  if is_before {
    Window { ..self, high: edge.cut() - 1, passed: Bounds { ..@passed, greatest: item } }
  } else {
    Window { ..self, low: edge.cut(), passed: Bounds { ..@passed, least: item } }
  }
}

proof fn narrowing_fits(layout: Layout, window: Window, edge: Edge, item: Index, is_before: Bool) {
  require window.low < edge.cut() <= window.high < layout.blocks.size
  require items_at(edge, layout.blocks).has(item), not layout.arrivals.is_empty()

  spec arrival = layout.arrivals[layout.arrivals.size - 1]
  claim every keys: Keys {
    if layout.fits(keys)
        and edge.end.is_at(item, items_at(edge, layout.blocks), keys)
        and window.fits(arrival, layout.blocks, keys)
        and is_before == precedes(arrival, item, keys) {
      window.narrowed(edge, item, is_before).fits(arrival, layout.blocks, keys)
    }
  }

  // The item at the edge divides all the blocks, and not just the two beside it.
  prove every keys: Keys {
    if layout.fits(keys) and edge.end.is_at(item, items_at(edge, layout.blocks), keys) {
      belongs_in(edge.cut(), edge.cut() - 1, item, layout.blocks, keys)
    }
  }
}

fn next_step(layout: Layout, starts: [Size], window: Window) -> Step {
  require window.low < window.high < layout.blocks.size < starts.size
  proved require layout.is_valid()
  claim result.is_valid(layout, window)
  claim every keys: Keys {
    if layout.fits(keys) { result.fits(layout.blocks, keys) }
  }

  if layout.arrivals.is_empty() { return :done }

  cut = strategy.middle_cut(starts, window.low, window.high)
  before = layout.blocks[cut - 1]
  after = layout.blocks[cut]
  (lower, upper) = (Edge { block: cut - 1, end: :greatest }, Edge { block: cut, end: :least })
  if after.bounds.least is some(item) { return :comparing(upper, item) }
  if before.bounds.greatest is some(item) { return :comparing(lower, item) }

  (below, above) = (before.search_for(:greatest), after.search_for(:least))
  if below.cost() < above.cost() { :searching(lower, below) } else { :searching(upper, above) }
}

pub fn Placing.into_blocks(take self) -> List<Box<Block>> {
  require @layout.arrivals.is_empty()

  take @layout.blocks
}
