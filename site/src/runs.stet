// Finds the numbers in round brackets that count up as a list does, but are sizes or amounts. It
// takes the nesting to tell where such a run begins and ends.
import ./entries { Entry }
import ./markers { Style }
import ./nesting
import ./sequences { max_skipped }
import ./units

// These are numbers of one list, each within reach of the last. `unit` comes after them all.
data Run { style: Style, list: Size, first: Int, last: Int, unit: Text?, ids: List<Size> }

// Returns the lines whose numbers have to stay in the text.
pub fn find_figures(believed: [Entry]) -> Set<Size> {
  if not believed.any(is_bracketed) { return Set() }
  runs = find_runs(believed.map(entry => {
    if entry.text.has(')') and is_bracketed(entry.marked()) { entry.marked() } else { entry }
  }))

  var figures = Set<Size>(), count = Count {}
  for index, run in runs {
    if has_one_unit(runs, index) or not count.reaches(run) {
      for id in run.ids { figures.add(id) }
    } else {
      count.add(run)
    }
  }

  figures
}

fn is_bracketed(entry: Entry) -> Bool {
  entry.marker is some(:number(number)) and number.has_round_brackets()
}

fn find_runs(all: [Entry]) -> List<Run> {
  var runs = List<Run>(), open = Map<Size, Size>()
  for id, guess in nesting.infer(all) {
    if not is_bracketed(all[id]) { continue }
    value = all[id].value() else panic("a number has a value")
    unit = units.leading_unit(all[id].words)
    if open.get(guess.list) is some(index) and is_in_reach(runs[index].last, value) {
      edit run = runs[index]
      run.ids.push(id)
      run.last = value
      if run.unit != unit { run.unit = none }
    } else {
      open[guess.list] = runs.size
      runs.push(Run {
        style: guess.style,
        list: guess.list,
        first: value,
        last: value,
        unit,
        ids: [id],
      })
    }
  }

  runs
}

fn is_in_reach(from: Int, to: Int) -> Bool { 0 <= to - from - 1 <= max_skipped }

// It takes two amounts. They may go down or leap, which leaves each in a run of its own.
fn has_one_unit(runs: [Run], index: Size) -> Bool {
  run = runs[index]
  nearby = runs[max(index - 1, 0)..min(index + 2, runs.size)]
  run.unit is not none and nearby.any(other => {
    has_another_amount = other.first != run.first or other.last != run.first
    other.style == run.style and other.unit == run.unit and has_another_amount
  })
}

// This is how far each list, and each style, has counted.
type Count {
  in_list: Map<Size, Int> = Map(),
  latest: Map<Style, Int> = Map(),
  highest: Map<Style, Int> = Map(),
}

// A run may go on or back in its own list, or carry on from an earlier one.
fn Count.reaches(self, run: Run) -> Bool {
  run.first <= (@in_list.get(run.list) else 0) + max_skipped + 1
    or is_in_reach(@latest.get(run.style) else 0, run.first)
    or is_in_reach(@highest.get(run.style) else 0, run.first)
}

fn Count.add(edit self, run: Run) {
  @in_list[run.list] = max(@in_list.get(run.list) else 0, run.last)
  @latest[run.style] = run.last
  @highest[run.style] = max(@highest.get(run.style) else 0, run.last)
}
