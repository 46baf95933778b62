// When a block is rescanned, and what becomes of its work then.
//
// A sorted folder has to take one pass, even if it was a refresh that put it in order. But a
// refresh mustn't throw away the step in progress for a listing that only may be. So:
//
// 1. After a refresh, `follow_listing` pauses the work for a rescan, if one could succeed.
// 2. Once that has ended, the work goes on, unless the run that it found is a `shortcut`.
// 3. The block keeps the links, and the next refresh carries them over for the next rescan. That
//    refresh also takes any shortcut that they give, even if it broke into their rescan.

part of block

// How a block's items lie in the listing. They're `scattered` unless they're a stretch of it.
type Outlook = scattered | out_of_order | may_be_in_order(Links)

// After a refresh, begins a rescan if the items are a stretch of the listing that may be in order.
pub fn Block.follow_listing(edit self) {
  claim @splits_left() == (old self).splits_left()
  claim is_permutation(@items(), (old self).items())
  claim if (old @stage).has_waiting_work() { @stage.has_waiting_work() }
  claim every keys: Keys {
    if (old self).fits(keys) { @fits(keys) }
  }

  if edit @stage is :working(work) {
    earlier_links = @links.take()
    outlook = work.lend_pile(pile => work.outlook(pile, earlier_links))
    if outlook is not :scattered and edit work is :waiting(pile) { pile.sort_loose() }
    :may_be_in_order(links) = take outlook else return

    rescan = Rescan(links)
    is_done = rescan.is_done()
    paused = work.take_out()
    @stage = :rescanning(Box.of(rescan), Box.of(paused))
    if is_done { @links = Box.of(@stage.end_rescan(@size)) }
  }
}

spec fn Stage.has_waiting_work(self) -> Bool {
  self is :working(:waiting(_)) or (self is :rescanning(_, paused) and paused is :waiting(_))
}

// Goes by all that's known of its items, which are `pile`.
fn Work.outlook(self, pile: Pile, earlier_links: Box<Links>?) -> Outlook {
  claim if result is :may_be_in_order(links) {
    links.stretch.is_among(pile.items()) and every keys: Keys {
      if pile.fits(keys) and (if earlier_links is some(known) { known.fits(keys) }) {
        links.fits(keys)
      }
    }
  }

  stretch = pile.stretch() else return :scattered
  if not [true, false].any(is_rising => @agrees_with_listing(pile, is_rising)) {
    return :out_of_order
  }

  :may_be_in_order(Links.known_from(stretch, pile.runs, earlier_links))
}

fn Work.agrees_with_listing(self, pile: Pile, is_rising: Bool) -> Bool {
  if self is :splitting(partition) and not partition.agrees_with_listing(is_rising) { return false }
  pile.agrees_with_listing(is_rising)
}

// Goes back to the work that was paused, or takes a shortcut. Returns what the rescan found.
fn Stage.end_rescan(edit self, size: Size) -> Links {
  proved require self is :rescanning(_, paused) and paused.is_valid()
  claim self is :working(work)
    and work.is_valid()
    and old self is :rescanning(_, paused)
    and (work is :waiting(_) or identical(work, paused))
  claim is_permutation(@items(), (old self).items())
  claim every keys: Keys {
    if (old self).fits(keys) { @fits(keys) and result.fits(keys) }
  }

  :rescanning(rescan, work) = @take_out() else panic("it was rescanning")
  links = rescan.into_links()
  self = :working(if work.shortcut(links, size) is some(pile) { :waiting(pile) } else { work })
  links
}

// Lets `look` see the work that `end_rescan` would leave, if a rescan ended with these links.
fn Work.lend_after<T: Owned>(self, links: Links, size: Size, look: fn(Work) -> T) -> T {
  proved require @is_valid()

  if @shortcut(links, size) is some(pile) { look(:waiting(pile)) } else { look(self) }
}

// Returns the items with the links' first run joined up, if that saves more comparisons than the
// step in progress has cost, and so is worth giving it up for.
fn Work.shortcut(self, links: Links, size: Size) -> Pile? {
  proved require @is_valid()
  claim if result is some(pile) {
    pile.has_no_empty_run() and is_permutation(pile.items(), @items()) and every keys: Keys {
      if @fits(keys) and links.fits(keys) { pile.fits(keys) }
    }
  }

  (stretch, is_rising) = links.first_run()
  (pile, count) = @lend_pile(unjoined => unjoined.joined(stretch, is_rising))
  if pile.is_one_run() or count - 1 > @cost_so_far(size) { pile } else { none }
}

// About how many comparisons it would lose by giving up the step in progress.
fn Work.cost_so_far(self, size: Size) -> Int {
  match self {
    :sorting(_) => strategy.search_cost(size)
    :sampling(_, _) => strategy.sample_cost(size)
    :splitting(partition) => strategy.sample_cost(size) + partition.progress()
    :waiting(_) => 0
  }
}

// Returns what its latest rescan has found, whether or not that has ended.
fn Block.latest_links(self) -> read Links? {
  if @stage is :rescanning(rescan, _) { return rescan.links }
  if @links is some(links) { links } else { none }
}
