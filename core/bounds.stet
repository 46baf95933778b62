// The items at the two ends of a block. A new item is compared with one of them, to tell which side
// of a split it belongs on.

import ./changes { Changes }
import ./ordering { Index, Keys, Question, is_true_answer, precedes }
import ./pile { Pile }
import ./lists

pub type End = least | greatest

// None of the items is nearer to this end than `bound` is.
pub spec fn End.is_at(self, bound: Index, items: [Index], keys: Keys) -> Bool {
  every item in items {
    not if self is :least { precedes(item, bound, keys) } else { precedes(bound, item, keys) }
  }
}

// Each is none if it isn't known.
pub data Bounds { least: Index? = none, greatest: Index? = none }

pub spec fn Bounds.fits(self, items: [Index], keys: Keys) -> Bool {
  (if @least is some(bound) { End.least.is_at(bound, items, keys) })
    and if @greatest is some(bound) { End.greatest.is_at(bound, items, keys) }
}

pub spec fn Bounds.are_among(self, items: [Index]) -> Bool {
  (if @least is some(bound) { items.has(bound) })
    and if @greatest is some(bound) { items.has(bound) }
}

// Returns the bounds that are still among the kept items, by their new indexes.
pub fn Bounds.carried(self, changes: Changes, kept: Pile) -> Bounds {
  claim result.are_among(kept.items()) and result.came_from(self, changes)

  Bounds {
    least: carried_bound(@least, changes, kept),
    greatest: carried_bound(@greatest, changes, kept),
  }
}

pub spec fn Bounds.came_from(self, earlier: Bounds, changes: Changes) -> Bool {
  (if @least is some(bound) {
    changes.is_kept(bound) and earlier.least == changes.old_index(bound)
  })
    and if @greatest is some(bound) {
      changes.is_kept(bound) and earlier.greatest == changes.old_index(bound)
    }
}

pub proof fn Bounds.still_hold(
  self,
  earlier: Bounds,
  changes: Changes,
  old_items: [Index],
  items: [Index],
) {
  require @came_from(earlier, changes), changes.came_from(old_items, items)
  claim every old_keys: Keys {
    every keys: Keys {
      if changes.keeps(old_keys, keys) and earlier.fits(old_items, old_keys) { @fits(items, keys) }
    }
  }
}

fn carried_bound(bound: Index?, changes: Changes, kept: Pile) -> Index? {
  item = try changes.new_index(try bound)
  if kept.has(item) { item } else { none }
}

// Finds the item at one end of a pile, one comparison at a time. `best` is the nearest to it of the
// candidates before `at`.
pub type Search { pub readonly end: End, candidates: List<Index>, at: Size, best: Index }
  claim @at < @candidates.size and @candidates.has(@best)

pub spec fn Search.questions_left(self) -> Int { @candidates.size - @at }

pub spec fn Search.is_among(self, items: [Index]) -> Bool {
  every candidate in @candidates { items.has(candidate) }
}

pub spec fn Search.has_its_best(self, keys: Keys) -> Bool {
  @end.is_at(@best, @candidates[..@at], keys)
}

pub spec fn Search.fits(self, items: [Index], keys: Keys) -> Bool {
  @has_its_best(keys) and every bound: Index {
    if @end.is_at(bound, @candidates, keys) { @end.is_at(bound, items, keys) }
  }
}

// Of each run, only the item at that end is a candidate.
pub fn Search.new(pile: Pile, end: End) -> Search {
  proved require pile.has_no_empty_run() and pile.items().size > 0
  claim result.end == end and result.is_among(pile.items())
  claim every keys: Keys {
    if pile.fits(keys) { result.fits(pile.items(), keys) }
  }

  var candidates = copy pile.loose
  for run in pile.runs {
    candidates.push(if end is :least { run[0] } else { run[run.size - 1] })
  }

  best = candidates[0]
  Search { end, candidates, at: 0, best }
}

pub fn Search.cost(self) -> Size { @candidates.size }

// The first question compares an item with itself, which costs nothing.
pub fn Search.question(self) -> Question { Question { first: @candidates[@at], second: @best } }

// Returns the item once it's found.
pub fn Search.answer(edit self, is_before: Bool) -> Index? {
  if is_before == (@end is :least) { @best = @candidates[@at] }
  if @at + 1 == @candidates.size { return @best }
  @at += 1
  none
}

// How far a search had got before a refresh: `best` is nearer to the end than all that it has
// beaten.
pub data Lead { end: End, best: Index, beaten: List<Index> }

pub spec fn Lead.fits(self, keys: Keys) -> Bool { @end.is_at(@best, @beaten, keys) }

// Returns none if its best item is gone.
pub fn Search.lead(self, changes: Changes) -> Lead? {
  claim if result is some(lead) {
    every old_keys: Keys {
      every keys: Keys {
        if changes.keeps(old_keys, keys) and @has_its_best(old_keys) { lead.fits(keys) }
      }
    }
  }

  Lead { end: @end, best: try changes.new_index(@best), beaten: changes.carry(@candidates[..@at]) }
}

// Returns the same search with the beaten candidates behind it, or none if the lead isn't its own.
pub fn Search.resumed(self, lead: Lead) -> Search? {
  claim if result is some(search) {
    search.end == @end
      and is_permutation(search.candidates, @candidates + [lead.best])
      and @candidates.has(lead.best)
      and every keys: Keys {
        if lead.fits(keys) { search.has_its_best(keys) }
      }
  }

  if lead.end != @end or not @candidates.has(lead.best) { return none }
  var is_beaten = List<Bool>()
  for item in lead.beaten {
    is_beaten.grow_to(item + 1, false)
    is_beaten[item] = true
  }

  var rest = copy @candidates
  beaten = lists.take_where(edit rest, item => is_beaten.get(item) == true)
  Search { end: @end, at: beaten.size, candidates: beaten + [lead.best] + rest, best: lead.best }
}
