// Finds whether a stretch of a refreshed listing is in order, or in the opposite order. It goes
// through the stretch like a scan, but only asks about neighbors whose order isn't known. It holds
// no items, so whatever step was in progress can wait until it ends, and then go on.

import ./changes { Changes }
import ./ordering { Index, Keys, Question, Run, Stretch, is_run, is_true_answer, precedes }

// What's known of an item and the next one in the listing.
type Link = unknown | rising | falling

spec fn Link.fits(self, item: Int, keys: Keys) -> Bool {
  self is :unknown or (self is :rising) == precedes(item, item + 1, keys)
}

// It asks about the link `at`, which is past the end once it has ended. The links are still kept
// then, so that a later rescan needn't ask about them again.
pub type Rescan { pub readonly stretch: Stretch, links: List<Link>, at: Size }
  claim @links.size == @stretch.last - @stretch.first and @at <= @links.size

pub spec fn Rescan.links_left(self) -> Int { @links.size - @at }

pub spec fn Rescan.fits(self, keys: Keys) -> Bool {
  every at, link in @links { link.fits(@stretch.first + at, keys) }
}

// Begins with what the runs show, and what an earlier rescan of this listing knew.
pub fn Rescan.new(stretch: Stretch, runs: [Run], earlier: Box<Rescan>?) -> Rescan {
  claim result.stretch == stretch
  claim every keys: Keys {
    if (every run in runs { is_run(run, keys) })
        and (if earlier is some(known) { known.fits(keys) }) {
      result.fits(keys)
    }
  }

  var rescan = ended_rescan(stretch)
  if earlier is some(known) {
    for at, link in known.links { rescan.note(known.stretch.first + at, link) }
  }

  for run in runs { rescan.note_run(run) }
  rescan.go_on_from(0)
  rescan
}

fn ended_rescan(stretch: Stretch) -> Rescan {
  size = stretch.last - stretch.first
  Rescan { stretch, links: List.filled(size, Link.unknown), at: size }
}

fn Rescan.note(edit self, item: Index, link: Link) {
  if @stretch.first <= item < @stretch.last { @links[item - @stretch.first] = link }
}

fn Rescan.note_run(edit self, run: [Index]) {
  claim @stretch == old @stretch
  claim every keys: Keys {
    if (old self).fits(keys) and is_run(run, keys) { @fits(keys) }
  }

  for at in 1..run.size {
    (lower, higher) = (run[at - 1], run[at])
    if higher == lower + 1 { @note(lower, :rising) }
    if lower == higher + 1 { @note(higher, :falling) }
  }
}

// Moves to the next link that's unknown, unless one before that goes against the first.
fn Rescan.go_on_from(edit self, from: Size) {
  require from <= @links.size
  claim @at >= from and @stretch == old @stretch and @links == old @links

  var at = from
  while at < @links.size and @links[at] is not :unknown {
    at = if @links[at] == @links[0] { at + 1 } else { @links.size }
  }

  @at = at
}

// Returns none once it has ended.
pub fn Rescan.question(self) -> Question? {
  if @at == @links.size { return none }
  Question { first: @stretch.first + @at, second: @stretch.first + @at + 1 }
}

pub fn Rescan.answer(edit self, is_before: Bool) {
  proved require @question() is not none
  claim 0 <= @links_left() < (old self).links_left() and @stretch == old @stretch
  claim every keys: Keys {
    if (old self).fits(keys) and is_true_answer((old self).question(), is_before, keys) {
      @fits(keys)
    }
  }

  @links[@at] = if is_before { :rising } else { :falling }
  @go_on_from(if @links[@at] == @links[0] { @at + 1 } else { @links.size })
}

// Returns the longest start of the stretch that's known to be in order, and whether it rises.
pub fn Rescan.found(self) -> (Stretch, Bool) {
  claim every keys: Keys {
    if @fits(keys) { result.0.is_in_order(result.1, keys) }
  }

  is_rising = @links.first() == Link.rising
  var found = Stretch { first: @stretch.first, last: @stretch.first }
  for at, link in @links {
    invariant found.first == @stretch.first and found.last == @stretch.first + at
    invariant every keys: Keys {
      if @fits(keys) { found.is_in_order(is_rising, keys) }
    }

    if link != if is_rising { Link.rising } else { Link.falling } { break }
    found.last += 1
  }

  (found, is_rising)
}

// Returns an ended rescan that knows the links between kept items that are still neighbors.
pub fn Rescan.carried(self, changes: Changes) -> Rescan? {
  claim if result is some(rescan) {
    rescan.question() is none and every old_keys: Keys {
      every keys: Keys {
        if changes.keeps(old_keys, keys) and @fits(old_keys) { rescan.fits(keys) }
      }
    }
  }

  kept = changes.carry(List.filled_by(@links.size + 1, at => Index(@stretch.first + at)))
  (first, last) = (try kept.min(), try kept.max())
  var rescan = ended_rescan(Stretch { first, last })
  for at, link in @links {
    item = changes.new_index(@stretch.first + at) else continue
    if changes.new_index(@stretch.first + at + 1) is some(next) and next == item + 1 {
      rescan.note(item, link)
    }
  }

  rescan
}
