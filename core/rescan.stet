// Finds whether a stretch of a refreshed listing is in order, or in the opposite order. It goes
// through the stretch like a scan, but only asks about neighbors whose order isn't known. It holds
// no items, so whatever step was in progress can wait until it ends, and then go on.

import ./changes { Changes }
import ./ordering { Index, Keys, Question, Run, Stretch, is_run, is_true_answer, precedes }

// What's known of an item and the next one in the listing.
type Link = unknown | rising | falling

spec fn Link.fits(self, item: Int, keys: Keys) -> Bool {
  self is :unknown or (self is :rising) == precedes(item, item + 1, keys)
}

// A link for each item of a stretch but its last. They outlive a rescan, so that a later one
// needn't ask about them again.
pub type Links { pub readonly stretch: Stretch, list: List<Link> }
  claim @list.size == @stretch.last - @stretch.first

pub spec fn Links.fits(self, keys: Keys) -> Bool {
  every at, link in @list { link.fits(@stretch.first + at, keys) }
}

// Returns what the runs show, and what an earlier rescan of this listing found.
pub fn Links.known_from(stretch: Stretch, runs: [Run], earlier: Box<Links>?) -> Links {
  claim result.stretch == stretch
  claim every keys: Keys {
    if (every run in runs { is_run(run, keys) })
        and (if earlier is some(known) { known.fits(keys) }) {
      result.fits(keys)
    }
  }

  var links = unknown_links(stretch)
  if earlier is some(known) {
    for at, link in known.list { links.note(known.stretch.first + at, link) }
  }

  for run in runs { links.note_run(run) }
  links
}

fn unknown_links(stretch: Stretch) -> Links {
  Links { stretch, list: List.filled(stretch.last - stretch.first, Link.unknown) }
}

fn Links.note(edit self, item: Index, link: Link) {
  if @stretch.first <= item < @stretch.last { @list[item - @stretch.first] = link }
}

fn Links.note_run(edit self, run: [Index]) {
  claim @stretch == old @stretch
  claim every keys: Keys {
    if (old self).fits(keys) and is_run(run, keys) { @fits(keys) }
  }

  for at in 1..run.size {
    (lower, higher) = (run[at - 1], run[at])
    if higher == lower + 1 { @note(lower, :rising) }
    if lower == higher + 1 { @note(higher, :falling) }
  }
}

// Returns the longest start of the stretch that's known to be in order, and whether it rises.
pub fn Links.first_run(self) -> (Stretch, Bool) {
  claim every keys: Keys {
    if @fits(keys) { result.0.is_in_order(result.1, keys) }
  }

  is_rising = @list.first() == Link.rising
  var found = Stretch { first: @stretch.first, last: @stretch.first }
  for link in @list {
    if link != if is_rising { Link.rising } else { Link.falling } { break }
    found.last += 1
  }

  (found, is_rising)
}

// Returns the links between kept items that are still neighbors, or none if all the items are gone.
pub fn Links.carried(self, changes: Changes) -> Links? {
  claim if result is some(links) {
    every old_keys: Keys {
      every keys: Keys {
        if changes.keeps(old_keys, keys) and @fits(old_keys) { links.fits(keys) }
      }
    }
  }

  kept = changes.carry(List.filled_by(@list.size + 1, at => Index(@stretch.first + at)))
  (first, last) = (try kept.min(), try kept.max())
  var links = unknown_links(Stretch { first, last })
  for at, link in @list {
    item = changes.new_index(@stretch.first + at) else continue
    if changes.new_index(@stretch.first + at + 1) is some(next) and next == item + 1 {
      links.note(item, link)
    }
  }

  links
}

// It asks about the link `at`, which is past the end once it has ended.
pub type Rescan { pub readonly links: Links, at: Size }
  claim @at <= @links.list.size

pub spec fn Rescan.links_left(self) -> Int { @links.list.size - @at }

pub fn Rescan.new(take links: Links) -> Rescan {
  claim result.links == old links

  var rescan = Rescan { links, at: 0 }
  rescan.go_on_from(0)
  rescan
}

// Moves to the next link that's unknown, unless one before that goes against the first.
fn Rescan.go_on_from(edit self, from: Size) {
  require from <= @links.list.size
  claim @at >= from and @links == old @links

  list = @links.list
  var at = from
  while at < list.size and list[at] is not :unknown {
    at = if list[at] == list[0] { at + 1 } else { list.size }
  }

  @at = at
}

pub fn Rescan.is_done(self) -> Bool { @at == @links.list.size }

// Returns none once it has ended.
pub fn Rescan.question(self) -> Question? {
  if @is_done() { return none }
  first = @links.stretch.first + @at
  Question { first, second: first + 1 }
}

pub fn Rescan.answer(edit self, is_before: Bool) {
  proved require not @is_done()
  claim 0 <= @links_left() < (old self).links_left() and @links.stretch == old @links.stretch
  claim every keys: Keys {
    if (old @links).fits(keys) and is_true_answer((old self).question(), is_before, keys) {
      @links.fits(keys)
    }
  }

  link: Link = if is_before { :rising } else { :falling }
  @links.list[@at] = link
  @go_on_from(if link == @links.list[0] { @at + 1 } else { @links.list.size })
}

pub fn Rescan.into_links(take self) -> Links { take @links }
