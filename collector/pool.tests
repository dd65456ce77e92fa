const pages = 12

type Page = Int where 0 <= it < pages
type RunLength = Int where 1 <= it <= 4
type Step = take_run(RunLength, Choice) | release(Page, Bool)

test "it gives the run that a search from the start would" (steps: List<Step>) {
  var pool = Pool(pages), model = List.filled(pages, State.clean)
  for step in steps {
    match step {
      :take_run(count, choice) => {
        lowest = lowest_run(model, count, choice)
        expect pool.take_run(count, choice) == lowest
        if lowest is some(first) { model[first..first + count].fill(:in_use) }
      }
      :release(page, is_suspect) => {
        pool.release(page, is_suspect)
        model[page] = if is_suspect { :blacklisted } else { :clean }
      }
    }

    expect pool.states == model
  }
}

fn lowest_run(states: [State], count: Size, choice: Choice) -> Size? {
  for first in 0..=states.size - count {
    run = states[first..first + count]
    if not run.has(:in_use) and (choice == :any_unused or not run.has(:blacklisted)) {
      return first
    }
  }

  none
}

test "a run may be the whole heap, and no longer" {
  var pool = Pool(pages)
  expect pool.take_run(pages + 1, :any_unused) is none
  expect pool.take_run(pages, :clean_only) == 0
  expect pool.take_run(1, :any_unused) is none
}
