// Sorts a pile, one comparison at a time, by finding the runs in its loose items and merging them.

import ./changes { Changes }
import ./effort { Effort }
import ./merge { Merge }
import ./ordering { Index, Keys, Question, Run, is_run, is_true_answer }
import ./pile { Pile }
import ./scan { Scan }

type Step = idle | scanning(Scan) | merging(Merge)

spec fn Step.items(self) -> [Index] {
  match self {
    :idle => []
    :scanning(scan) => scan.items()
    :merging(merge) => merge.items()
  }
}

spec fn Step.fits(self, keys: Keys) -> Bool {
  match self {
    :idle => true
    :scanning(scan) => scan.fits(keys)
    :merging(merge) => merge.fits(keys)
  }
}

// Returns none if too few of its items were kept for it to go on.
fn Step.carried(self, changes: Changes) -> Step? {
  match self {
    :idle => none
    :scanning(scan) => :scanning(try scan.carried(changes))
    :merging(merge) => :merging(try merge.carried(changes))
  }
}

// The step has a question, unless there's nothing left to sort.
spec fn Step.is_ready(self, pile: Pile) -> Bool {
  match self {
    :idle => pile.loose.is_empty() and pile.runs.size <= 1
    :scanning(_) => not pile.loose.is_empty()
    :merging(merge) => not merge.is_done()
  }
}

// What decides the next step, besides the pile.
type Schedule {
  // How many more loose items go into the newest run.
  insertions_left: Size = 0,
  // A refresh has carried the sort over, so its runs may be a little shorter than they were made.
  runs_may_have_shrunk: Bool = false,
}

// The pile's runs are used as a stack. The `late` items were added after it began, and wait until
// no others are loose, so that they don't break a run.
pub type MergeSort { pile: Pile, step: Step, schedule: Schedule, late: List<Index> = [] }
  claim @pile.has_no_empty_run() and @step.is_ready(@pile)
  claim if @step is :idle { @late.is_empty() }

pub spec fn MergeSort.items(self) -> [Index] { @pile.items() + @step.items() + @late }
pub spec fn MergeSort.fits(self, keys: Keys) -> Bool { @pile.fits(keys) and @step.fits(keys) }

pub spec fn MergeSort.effort(self) -> Effort {
  steps = steps_left(@pile, @step) + 2 * @late.size
  if @step is :merging(merge) { Effort { ..merge.effort(), steps } } else { Effort { steps } }
}

// A loose item has to be put in a run, and a run has to be merged.
spec fn steps_left(pile: Pile, step: Step) -> Int {
  2 * pile.loose.size + pile.runs.size + if step is :idle { 0 } else { 2 }
}

// A run shorter than this is probably chance. Scanning shuffled items wastes comparisons, so such a
// run is grown to `grown_run_size` by binary insertion.
const natural_run_size = 6
const grown_run_size = 32

pub fn MergeSort.new(take pile: Pile) -> MergeSort {
  proved require pile.has_no_empty_run()
  claim is_permutation(result.items(), (old pile).items())
  claim if (old pile).loose.size > 1 { not result.is_done() }
  claim every keys: Keys {
    if (old pile).fits(keys) { result.fits(keys) }
  }

  var schedule = Schedule {}
  step = schedule.begin_step(edit pile)
  MergeSort { pile, step, schedule }
}

pub fn MergeSort.is_done(self) -> Bool { @step is :idle }

// Whether all the items that it has looked at so far make one run.
pub fn MergeSort.has_one_run(self) -> Bool {
  @is_done() or (@step is :scanning(_) and @pile.runs.is_empty())
}

// Returns none once the sort is done.
pub fn MergeSort.question(self) -> Question? {
  claim (result is none) == @is_done()
  claim if result is some(question) { question.is_about(@items()) }

  match @step {
    :idle => none
    :scanning(scan) => scan.question(@pile.loose[@pile.loose.size - 1])
    :merging(merge) => merge.question()
  }
}

// Without `inline`, a sort takes 3% more instructions.
pub inline fn MergeSort.answer(edit self, is_before: Bool) {
  require not @is_done()
  claim @effort().is_less((old self).effort())
  claim is_permutation(@items(), (old self).items())
  claim every keys: Keys {
    if (old self).fits(keys) and is_true_answer((old self).question(), is_before, keys) {
      @fits(keys)
    }
  }

  if advance_step(edit @step, edit @pile.loose, is_before) { return }
  if @step is :scanning(scan) and scan.size() < natural_run_size {
    @schedule.insertions_left = grown_run_size - scan.size()
  }

  end_step(replace(edit @step, :idle), edit @pile)
  if @pile.loose.is_empty() { swap(edit @pile.loose, edit @late) }
  @step = @schedule.begin_step(edit @pile)
}

pub fn MergeSort.add(edit self, item: Index) {
  require not @is_done()
  claim @items() == (old self).items() + [item]
  claim every keys: Keys {
    if (old self).fits(keys) { @fits(keys) }
  }

  @late.push(item)
}

// Stops, and returns the items along with the runs that have been made so far.
pub fn MergeSort.into_pile(take self) -> Pile {
  claim is_permutation(result.items(), (old self).items()) and result.has_no_empty_run()
  claim every keys: Keys {
    if (old self).fits(keys) { result.fits(keys) }
  }

  var pile = take @pile
  end_step(take @step, edit pile)
  if not @late.is_empty() { pile.loose = @late + pile.loose }
  pile
}

// Returns the same sort of the items that were kept, or none if they're all gone.
pub fn MergeSort.carried(self, changes: Changes) -> MergeSort? {
  claim if result is some(sort) {
    changes.carries(@items(), sort.items()) and sort.items().size > 0
  }

  claim if result is some(sort) {
    every old_keys: Keys {
      every keys: Keys {
        if changes.keeps(old_keys, keys) and @fits(old_keys) { sort.fits(keys) }
      }
    }
  }

  pile = @pile.carried(changes)
  if @step.carried(changes) is some(step) and (step is :merging(_) or not pile.loose.is_empty()) {
    schedule = Schedule { ..@schedule, runs_may_have_shrunk: true }
    return MergeSort { pile, step, schedule, late: changes.carry(@late) }
  }

  whole = (copy self).into_pile().carried(changes)
  if whole.runs.is_empty() and whole.loose.is_empty() { none } else { MergeSort(whole) }
}

pub fn MergeSort.into_run(take self) -> Run {
  require @is_done()
  claim result == (old self).items()
  claim every keys: Keys {
    if (old self).fits(keys) { is_run(result, keys) }
  }

  var runs = take @pile.runs
  runs.pop() else []  // A pile of no items has no run.
}

// Moves the next step's items out of the pile. It's idle only if the pile is sorted.
fn Schedule.begin_step(edit self, edit pile: Pile) -> Step {
  proved require pile.has_no_empty_run()
  claim pile.has_no_empty_run() and result.is_ready(pile)
  claim steps_left(pile, result) <= steps_left(old pile, :idle)
  claim is_permutation(pile.items() + result.items(), (old pile).items())
  claim every keys: Keys {
    if (old pile).fits(keys) { pile.fits(keys) and result.fits(keys) }
  }

  if @insertions_left > 0 and not pile.runs.is_empty() and not pile.loose.is_empty() {
    @insertions_left -= 1
    return :merging(Merge([pile.take_loose()], pile.take_run()))
  }

  if pile.loose.size == 1 { pile.add_run([pile.take_loose()]) }
  if @should_merge(pile) { return :merging(Merge(pile.take_run(), pile.take_run())) }
  if pile.loose.is_empty() { :idle } else { :scanning(Scan(pile.take_loose())) }
}

// The two newest runs are merged once the newer is about as long as the older, as in Shivers' sort.
fn Schedule.should_merge(self, pile: Pile) -> Bool {
  [.., older, newer] = pile.runs else return false
  pile.loose.is_empty() or @level_of(newer) >= @level_of(older)
}

// Grown runs double as they're merged, so one that has lost a few items to a refresh would be a
// level too low, and be merged with runs of half its size. So sizes are then rounded up.
fn Schedule.level_of(self, run: [Index]) -> Int {
  slack = if @runs_may_have_shrunk { run.size / grown_run_size + 1 } else { 0 }
  64 - u64(run.size + slack).leading_zeros()
}

// Returns whether the step has another question.
fn advance_step(edit step: Step, edit loose: List<Index>, is_before: Bool) -> Bool {
  proved require step is not :idle and step.is_ready(Pile { loose })
  claim is_permutation(loose + step.items(), old loose + (old step).items())

  match edit step {
    :idle => false
    :scanning(scan) => {
      if not scan.answer(loose[loose.size - 1], is_before) { return false }
      loose.truncate(loose.size - 1)
      not loose.is_empty()
    }
    :merging(merge) => {
      merge.answer(is_before)
      not merge.is_done()
    }
  }
}

// Puts a step's items back in the pile, whether or not it has finished.
fn end_step(take step: Step, edit pile: Pile) {
  claim is_permutation(pile.items(), (old pile).items() + (old step).items())
  claim every keys: Keys {
    if (old pile).fits(keys) and (old step).fits(keys) { pile.fits(keys) }
  }

  claim if (old pile).has_no_empty_run() { pile.has_no_empty_run() }

  match take step {
    :idle => {}
    :scanning(scan) => pile.add_run(scan.into_run())
    :merging(merge) => {
      (merged, rest) = merge.into_runs()
      pile.add_run(merged)
      pile.add_run(rest)
    }
  }
}
