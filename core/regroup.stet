// Sorts items that were in order until they moved in the listing. Their keys still rise, so only
// equal items can be out of place. One pass over the neighbors finds the groups of equals, and each
// group is then put in the order of the new listing, which takes no comparisons.

import ./changes { Changes, keeps_keys }
import ./ordering { Answer, Index, Keys, Question, key_of }
import ./pile { Pile }
import ./ranks { has_each_index_once }
import ./lists

// Equal items have the same level.
type Entry { item: Index, level: Size }

spec fn items_of(entries: [Entry]) -> [Index] { entries.map(entry => entry.item) }

spec fn levels_rise(entries: [Entry]) -> Bool {
  every j in 0..entries.size {
    every i in 0..j { entries[i].level <= entries[j].level }
  }
}

spec fn levels_fit(entries: [Entry], keys: Keys) -> Bool {
  every a in entries {
    every b in entries {
      (a.level < b.level) == (key_of(a.item, keys) < key_of(b.item, keys))
    }
  }
}

// A listing that's in order would have the item that was found at `position` at this index, or else
// one of its equals. Each later item would be one index further on.
type Landmark { position: Size, index: Index }

// `rest` is taken from the end. Its order is only expected, so an item that breaks it is made
// loose.
//
// A sorted folder may only take one pass, new items included. So until a guess proves wrong, the
// pass guesses that the listing is in order, and tries each of the `guesses` at the position that
// the landmark gives it. Only the first `anchored` items found are known to lead on to the rest.
// The others are all guesses, and are given up if one proves wrong.
pub type Regroup {
  found: List<Entry>,
  anchored: Size,
  rest: List<Index>,
  landmark: Landmark = Landmark { position: 0, index: 0 },
  guesses: List<Index> = [],
  loose: List<Index>,
}
  claim 0 < @anchored <= @found.size and levels_rise(@found)
  claim every entry in @found { entry.level + @rest.size + @guesses.size <= Size.max_items() }

pub spec fn Regroup.items(self) -> [Index] { items_of(@found) + @rest + @guesses + @loose }

pub spec fn Regroup.fits(self, keys: Keys) -> Bool { levels_fit(@found, keys) }

// A guess may have to be both taken and given up.
pub spec fn Regroup.steps_left(self) -> Int {
  @rest.size + 2 * @guesses.size + @found.size - @anchored
}

// `order` has some of the listing's items, whose keys should rise. Nothing is known of the others.
pub fn Regroup.new(order: [Index], count: Size) -> Regroup {
  require order.size > 0
  proved require count <= Size.max_items()
  proved require every item in order { item < count }
  claim has_each_index_once(result.items(), count)
  claim every keys: Keys { result.fits(keys) }

  var is_listed = List.filled(count, false), rest = List<Index>()
  rest.reserve(order.size)
  for item in reverse order {
    invariant every index: Index { rest.count_of(index) == Int(is_listed.get(index) == true) }

    if not is_listed[item] { rest.push(item) }
    is_listed[item] = true
  }

  var loose = List<Index>()
  loose.reserve(count - rest.size)
  for item in 0..count {
    invariant every index: Index {
      loose.count_of(index) == Int(index < item and not is_listed[index])
    }

    if not is_listed[item] { loose.push(item) }
  }

  proof ranks.counts_give_the_size(rest + loose, count)
  first = rest.remove(rest.size - 1)
  var regroup = Regroup { found: [Entry { item: first, level: 0 }], anchored: 1, rest, loose }

  // A listing that's in order has the first item found before all the rest.
  is_rising = not falls(order)
  reached = if is_rising { order.min() else panic("there are items") } else { order[0] }
  regroup.guess_beyond(reached, is_rising)
  regroup
}

pub fn Regroup.size(self) -> Size { @found.size + @rest.size + @guesses.size + @loose.size }

// Makes guesses of the loose items that the listing has beyond `reached`, which is where it would
// have the last item found if it were in order.
fn Regroup.guess_beyond(edit self, reached: Index, is_rising: Bool) {
  proved require @guesses.is_empty() and @items().size <= Size.max_items()
  proved require every at, entry in @found { entry.level <= at }
  claim is_permutation(@items(), (old self).items()) and @found == old @found

  @landmark = Landmark { position: @found.size - 1, index: reached }
  var guesses = lists.take_where(edit @loose, item => (item >= reached) == is_rising)
  guesses.sort_by_int(item => -place_of(item, is_rising))
  @guesses = guesses
}

fn Regroup.is_guess_next(self) -> Bool {
  guess = @guesses.last() else return false
  (guess - @landmark.index).abs() == @found.size - @landmark.position
}

// Returns none at the end of the pass.
pub fn Regroup.question(self) -> Question? {
  claim if result is some(question) { question.is_about(@items()) }

  expected = try @rest.last()
  second = if @is_guess_next() { @guesses[@guesses.size - 1] } else { expected }
  Question { first: @found[@found.size - 1].item, second }
}

// Returns whether there's another question.
pub fn Regroup.answer(edit self, answer: Answer) -> Bool {
  proved require @question() is not none
  claim result == (@question() is not none) and @steps_left() < (old self).steps_left()
  claim is_permutation(@items(), (old self).items())
  claim every keys: Keys {
    if (old self).fits(keys) and answer.is_true((old self).question(), keys) { @fits(keys) }
  }

  is_guess = @is_guess_next()
  if answer.is_tie or answer.is_before {
    item = (if is_guess { @guesses.pop() } else { @rest.pop() }) else panic("it was asked about")
    level = @found[@found.size - 1].level
    @found.push(Entry { item, level: if answer.is_tie { level } else { level + 1 } })

    // A guess that equals an anchored item leads on to the rest just as that one does. Otherwise a
    // long stretch of equal guesses could be given up, and tried again, at every refresh.
    equals_an_anchor = answer.is_tie and @anchored == @found.size - 1
    if not is_guess or equals_an_anchor { @anchored = @found.size }
  } else if is_guess or @anchored < @found.size {
    @stop_guessing()
  } else {
    @loose.push(@rest.remove(@rest.size - 1))
  }

  not @rest.is_empty()
}

pub fn Regroup.add(edit self, item: Index) {
  claim @items() == (old self).items() + [item] and @question() == (old self).question()
  claim every keys: Keys {
    if (old self).fits(keys) { @fits(keys) }
  }

  @loose.push(item)
}

fn Regroup.stop_guessing(edit self) {
  claim is_permutation(@items(), (old self).items()) and @rest == old @rest
  claim @guesses.is_empty() and @anchored == @found.size
  claim @found == (old @found)[..old @anchored]
  claim every keys: Keys {
    if (old self).fits(keys) { @fits(keys) }
  }

  @loose.append(replace(edit @guesses, []))
  @loose.append(@found.split_off(@anchored).map(entry => entry.item))
}

// Stops, and returns the items as one run and some loose ones.
pub fn Regroup.into_pile(take self) -> Pile {
  claim is_permutation(result.items(), (old self).items()) and result.has_no_empty_run()
  claim every keys: Keys {
    if (old self).fits(keys) { result.fits(keys) }
  }

  var found = take @found, pile = Pile { loose: take @loose }
  pile.loose.append(take @guesses)
  pile.loose.append(take @rest)
  found.sort_by_int(entry => entry.item)
  found.sort_by_int(entry => entry.level)
  pile.add_run(found.map(entry => entry.item))
  pile
}

// Returns the same pass over a new listing, or none if all of its order is gone. Levels don't
// depend on the indexes, so they hold however the items have moved.
pub fn Regroup.carried(self, changes: Changes) -> Regroup? {
  proved require has_each_index_once(@items(), changes.old_count())
  claim if result is some(regroup) { has_each_index_once(regroup.items(), changes.count()) }
  claim if result is some(regroup) {
    every old_keys: Keys {
      every keys: Keys {
        if keeps_keys(changes.old_indexes, old_keys, keys) and @fits(old_keys) {
          regroup.fits(keys)
        }
      }
    }
  }

  (found, rest) = (carry_entries(@found, changes), changes.carry(@rest))
  loose = changes.carry(@guesses + @loose) + changes.new_items()

  spec kept = items_of(found) + rest + changes.carry(@guesses + @loose)
  proof changes.listing_is_whole(@items(), kept, changes.new_items())
  prove has_each_index_once(items_of(found) + rest + loose, changes.count())

  anchored =
    found.size - @found[@anchored..].count(entry => changes.new_index(entry.item) is not none)
  if anchored <= 0 {
    return if rest.is_empty() { none } else { Regroup(rest.reversed(), changes.count()) }
  }

  var regroup = Regroup { found: renumbered(found), anchored, rest, loose }
  regroup.guess_again()
  regroup
}

// If the listing may be in order, goes on guessing from the place that the pass has reached in it.
fn Regroup.guess_again(edit self) {
  proved require @guesses.is_empty() and @items().size <= Size.max_items()
  proved require every at, entry in @found { entry.level <= at }
  claim is_permutation(@items(), (old self).items())
  claim every keys: Keys {
    if (old self).fits(keys) { @fits(keys) }
  }

  order = @found[..@anchored].map(entry => entry.item) + @rest.reversed()
  is_rising = not falls(order) or furthest_place(@found, is_rising: false) is none
  furthest = furthest_place(@found, is_rising) else return @stop_guessing()

  // The guesses that it has taken only stand if the listing has all the rest after them.
  if @rest.any(item => place_of(item, is_rising) < furthest) { @stop_guessing() }

  var listed = @found.map(entry => entry.item) + @rest
  listed.sort_by_int(item => place_of(item, is_rising))
  @guess_beyond(listed[@found.size - 1], is_rising)
}

// A listing in the opposite order is read from its end.
fn place_of(item: Index, is_rising: Bool) -> Int {
  if is_rising { item } else { -item }
}

// Returns the furthest place of these items, or none if their levels show that the listing isn't in
// order.
fn furthest_place(found: [Entry], is_rising: Bool) -> Int? {
  var furthest = Int.min_value(), furthest_below = Int.min_value()
  for at, entry in found {
    if at > 0 and found[at - 1].level < entry.level { furthest_below = furthest }
    place = place_of(entry.item, is_rising)
    if place < furthest_below { return none }
    furthest = max(furthest, place)
  }

  furthest
}

fn falls(order: [Index]) -> Bool {
  every at in 1..order.size { order[at - 1] > order[at] }
}

// Closes up the levels, so that no number of refreshes can use them all up.
fn renumbered(entries: [Entry]) -> List<Entry> {
  proved require levels_rise(entries)
  claim items_of(result) == items_of(entries) and levels_rise(result)
  claim every at, entry in result { entry.level <= at }
  claim every keys: Keys {
    if levels_fit(entries, keys) { levels_fit(result, keys) }
  }

  var closed = List<Entry>()
  for at, entry in entries {
    is_tie = at > 0 and entries[at - 1].level == entry.level
    closed.push(Entry { ..entry, level: if is_tie { closed[at - 1].level } else { at } })
  }

  closed
}

fn carry_entries(entries: [Entry], changes: Changes) -> List<Entry> {
  claim changes.carries(items_of(entries), items_of(result))
  claim every entry in result {
    changes.is_kept(entry.item)
      and entries.has(Entry { ..entry, item: changes.old_index(entry.item) })
  }

  claim if levels_rise(entries) { levels_rise(result) }

  var carried = List<Entry>()
  for entry in entries {
    if changes.new_index(entry.item) is some(item) { carried.push(Entry { ..entry, item }) }
  }

  carried
}
