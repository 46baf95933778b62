// Some items, and what's known so far about their order.

import ./ordering { Index, Run }

// Nothing is known about the `loose` items. The steps take them from the end.
pub data Pile { runs: List<Run> = [], loose: List<Index> = [] }

// Returns a pile whose items will be looked at in the order given.
pub fn Pile.of(items: [Index]) -> Pile { Pile { loose: items.reversed() } }

pub fn Pile.add_run(edit self, take run: Run) {
  if not run.is_empty() { @runs.push(run) }
}

pub fn Pile.take_run(edit self) -> Run {
  require not @runs.is_empty()

  @runs.remove(@runs.size - 1)
}

pub fn Pile.take_loose(edit self) -> Index {
  require not @loose.is_empty()

  @loose.remove(@loose.size - 1)
}

// Adds the items to `out`, in no particular order.
pub fn Pile.list_into(self, edit out: List<Index>) {
  for run in @runs { out.extend(run) }
  out.extend(@loose)
}

pub fn Pile.size(self) -> Size { @runs.sum(run => run.size) + @loose.size }
