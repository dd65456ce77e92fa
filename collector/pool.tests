const pages = 12

type Page = Int where 0 <= it < pages
type RunLength = Int where 1 <= it <= 4
type Step = take_run(RunLength, Choice) | release(Page, Bool) | add_page | shrink(Page)

test "a pool gives the run that a search from the start would" (steps: List<Step>) {
  var pool = Pool(pages), model = List.filled(pages, State.clean)
  for step in steps {
    match step {
      :add_page => {
        model.push(:clean)
        pool.grow_to(model.size)
      }
      :shrink(last_page) => {
        pool.shrink_toward(min(last_page + 1, model.size))
        while model.size > last_page + 1 and model.last() != :in_use { model.pop() }
      }
      :take_run(count, choice) => {
        expect pool.has_clean_run(count) == (lowest_run(model, count, :clean_only) is not none)
        for more in 0..=4 {
          expect pool.could_fit(count, model.size + more)
            == (lowest_run(model + List.filled(more, State.clean), count, :any_unused) is not none)
        }

        lowest = lowest_run(model, count, choice)
        expect pool.take_run(count, choice) == lowest
        if lowest is some(first) { model[first..first + count].fill(:in_use) }
      }
      :release(page, is_suspect) => {
        if page >= model.size { continue }
        pool.release(page, is_suspect)
        model[page] = if is_suspect { :blacklisted } else { :clean }
      }
    }

    expect pool.states == model
  }
}

fn lowest_run(states: [State], count: Size, choice: Choice) -> Size? {
  for first in 0..=states.size - count {
    run = states[first..first + count]
    if not run.has(:in_use) and (choice == :any_unused or not run.has(:blacklisted)) {
      return first
    }
  }

  none
}

test "a run may be the whole heap, and no longer" {
  var pool = Pool(pages)
  expect pool.take_run(pages + 1, :any_unused) is none
  expect pool.take_run(pages, :clean_only) == 0
  expect pool.take_run(1, :any_unused) is none
}

test "a search that found nothing finds a run that ends in new pages" {
  var pool = Pool(pages)
  _ = pool.take_run(pages - 1, :clean_only)
  choice = each(Choice.all)
  expect pool.take_run(2, choice) is none
  pool.grow_to(pages + 1)
  expect pool.take_run(2, choice) == pages - 1
}

test "a pool is crowded once over half of it is in use or blacklisted" {
  var pool = Pool(pages)
  _ = pool.take_run(pages / 2, :clean_only)
  expect not pool.is_crowded()
  pool.release(pages - 1, is_suspect: true)
  expect pool.is_crowded()
}

test "shrinking takes clean and blacklisted pages, and stops at one that's in use" {
  var pool = Pool(pages)
  _ = pool.take_run(5, :clean_only)
  pool.release(3, is_suspect: false)
  pool.release(8, is_suspect: true)
  pool.shrink_toward(1)
  expect pool.states == [:in_use, :in_use, :in_use, :clean, :in_use]
}
