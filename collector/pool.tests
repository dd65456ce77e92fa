const pages = 12

type Page = Int where 0 <= it < pages
type RunLength = Int where 1 <= it <= 4
type Step = take_run(RunLength) | release(Page)

test "it gives the run that a search from the start would" (steps: List<Step>) {
  var pool = Pool(pages), model = List.filled(pages, State.unused)
  for step in steps {
    match step {
      :take_run(count) => {
        lowest = lowest_run(model, count)
        expect pool.take_run(count) == lowest
        if lowest is some(first) { model[first..first + count].fill(:in_use) }
      }
      :release(page) => {
        pool.release(page)
        model[page] = :unused
      }
    }

    expect pool.states == model
  }
}

fn lowest_run(states: [State], count: Size) -> Size? {
  for first in 0..=states.size - count {
    if states[first..first + count].all(state => state == :unused) { return first }
  }

  none
}

test "a run may be the whole heap, and no longer" {
  var pool = Pool(pages)
  expect pool.take_run(pages + 1) is none
  expect pool.take_run(pages) == 0
  expect pool.take_run(1) is none
}
