// Sorts items that were in order until they moved in the listing. Their keys still rise, so only
// equal items can be out of place. One pass over the neighbors finds the groups of equals, and each
// group is then put in the order of the new listing, which takes no comparisons.

import ./changes { absent }
import ./ordering { Answer, Index, Keys, Question, key_of }
import ./pile { Pile }
import ./ranks { has_each_index_once }

// Equal items have the same level.
type Entry { item: Index, level: Size }

spec fn items_of(entries: [Entry]) -> [Index] { entries.map(entry => entry.item) }

spec fn levels_fit(entries: [Entry], keys: Keys) -> Bool {
  every a in entries {
    every b in entries {
      (a.level < b.level) == (key_of(a.item, keys) < key_of(b.item, keys))
    }
  }
}

// `rest` is taken from the end. Its order is only expected, so an item that breaks it becomes
// loose.
pub type Regroup { found: List<Entry>, rest: List<Index>, loose: List<Index> }
  claim not @found.is_empty()
  claim every entry in @found {
    entry.level <= @found[@found.size - 1].level and entry.level + @rest.size <= Size.max_items()
  }

pub spec fn Regroup.items(self) -> [Index] { items_of(@found) + @rest + @loose }

pub spec fn Regroup.fits(self, keys: Keys) -> Bool { levels_fit(@found, keys) }

pub spec fn Regroup.items_left(self) -> Int { @rest.size }

// `order` has some of the listing's items, whose keys should rise. The others are loose.
pub fn Regroup.new(order: [Index], count: Size) -> Regroup {
  proved require order.size > 0 and count <= Size.max_items()
  proved require every item in order { item < count }
  claim has_each_index_once(result.items(), count)
  claim every keys: Keys { result.fits(keys) }

  var ranks = List.filled(count, absent)
  for rank, item in order { ranks[item] = rank }

  var rest = List<Index>(), loose = List<Index>()
  for item, rank in ranks {
    if rank == absent { loose.push(item) } else { rest.push(item) }
  }

  rest.sort_by_int(item => -ranks[item])
  first = rest.remove(rest.size - 1)
  Regroup { found: [Entry { item: first, level: 0 }], rest, loose }
}

pub fn Regroup.size(self) -> Size { @found.size + @rest.size + @loose.size }

// Returns none at the end of the pass.
pub fn Regroup.question(self) -> Question? {
  claim if result is some(question) { question.is_about(@items()) }

  Question { first: @found[@found.size - 1].item, second: try @rest.last() }
}

// Returns whether there's another question.
pub fn Regroup.answer(edit self, answer: Answer) -> Bool {
  proved require @question() is not none
  claim result == (@question() is not none) and @items_left() < (old self).items_left()
  claim is_permutation(@items(), (old self).items())
  claim every keys: Keys {
    if (old self).fits(keys) and answer.is_true((old self).question(), keys) { @fits(keys) }
  }

  item = @rest.remove(@rest.size - 1)
  level = @found[@found.size - 1].level
  if answer.is_tie {
    @found.push(Entry { item, level })
  } else if answer.is_before {
    @found.push(Entry { item, level: level + 1 })
  } else {
    @loose.push(item)
  }

  not @rest.is_empty()
}

// Stops, and returns the items as one run and some loose ones.
pub fn Regroup.into_pile(take self) -> Pile {
  claim is_permutation(result.items(), (old self).items()) and result.has_no_empty_run()
  claim every keys: Keys {
    if (old self).fits(keys) { result.fits(keys) }
  }

  var found = take @found, pile = Pile { loose: take @loose }
  pile.loose.append(take @rest)
  found.sort_by_int(entry => entry.item)
  found.sort_by_int(entry => entry.level)
  pile.add_run(found.map(entry => entry.item))
  pile
}
