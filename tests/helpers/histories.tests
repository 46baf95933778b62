// Drawn calls, and drawn histories of requests and refreshes.

import ../../core/audit { Finding }
import ../../core/callback { Reply }
import ../../core/ordering { Index }
import ../../lazysort { Sorter }
import ./callbacks { Compare }
import ./folders { changed, random_keys }
import ./requests { attempt_page }

// A drawn request for a page, which is canceled after `patience` answers.
pub data Request { start: u8, size: u8, patience: u16 }

// A drawn call of any kind. `make_call` brings its numbers into range.
pub type Call = page(u8, u8) | select(u8) | sort | check(u8)

// What a call returned, in a form that suits them all.
pub type Returned = indexes(List<Index>) | finding(Finding)

pub fn make_call(edit sorter: Sorter, call: Call, compare: Compare) -> Returned {
  match call {
    :page(start, size) => :indexes(sorter.page(start % sorter.count, size % 16, compare))
    :select(rank) => :indexes([sorter.select(rank % sorter.count, compare)])
    :sort => :indexes(sorter.sort(compare))
    :check(reach) => :finding(sorter.check(1 + reach % 4, compare))
  }
}

// A refresh removes and adds that many items, and a move moves them, halved up to seven times.
pub type Event = ask(Request) | glance(u8) | refresh(u8, u8, u8) | move(u8, u8, u8)

// Takes a folder of 120 through the events, and returns its last sorter and keys. Each page that's
// returned goes to `inspect`, with the folder's keys and the rank that it starts at.
pub fn live_through(
  events: [Event],
  spread: Int,
  seed: Int,
  compare: fn([Int], Index, Index) -> Reply,
  inspect: fn([Int], Int, [Index]),
) -> (Sorter, List<Int>) {
  var keys = random_keys(120, spread, seed), sorter = Sorter(120)
  for at, event in events {
    Request { start, size, patience } = match event {
      :ask(asked) => asked
      :glance(rank) => Request { start: rank, size: 3, patience: 5000 }
      :refresh(removed, added, halvings) => {
        listing =
          changed(keys, removed >> (halvings % 8), added >> (halvings % 8), spread, seed ^ at)
        (sorter, keys) = (sorter.refresh(listing.old_indexes), listing.keys)
        continue
      }
      :move(moved, replaced, halvings) => {
        var listing = changed(keys, replaced % 4, replaced / 64, spread, seed ^ at)
        listing.move_drawn(moved >> (halvings % 8), seed ^ at)
        (sorter, keys) = (sorter.refresh(listing.old_indexes), listing.keys)
        continue
      }
    }

    page =
      attempt_page(edit sorter, start, size, patience, (a, b) => compare(keys, a, b)) else continue
    inspect(keys, min(Int(start), keys.size), page)
  }

  (sorter, keys)
}
