// Keeps track of which pages are unused, and hands out runs of them, lowest first.

import ./layout { PageCount }

pub type State = unused | in_use

pub type Pool {
  pub readonly states: List<State>,

  // For each length of run, the page where the last search for one ended. Taking pages never makes
  // a new run, so the next search can go on from there, and doesn't cross the same holes again.
  resume_at: List<Size> = [],
}

pub fn Pool.new(pages: PageCount) -> Pool { Pool { states: List.filled(pages, State.unused) } }

// Takes the lowest run of `count` unused pages, and returns the first of them.
pub fn Pool.take_run(edit self, count: Size) -> Size? {
  require count >= 1
  claim @states.size == old @states.size
  claim if result is some(first) { first + count <= @states.size }
  claim every page, state in old @states {
    if result is some(first) and first <= page < first + count {
      state != :in_use and @states[page] == :in_use
    } else {
      @states[page] == state
    }
  }

  if count > @states.size { return none }
  @resume_at.grow_to(count + 1, 0)
  found = find_run(@states, @resume_at[count], count)
  @resume_at[count] = found else @states.size

  first = try found
  @states[first..first + count].fill(:in_use)
  first
}

pub fn Pool.release(edit self, page: Size) {
  @states[page] = :unused
  @resume_at.clear()
}

fn find_run(states: [State], from: Size, count: Size) -> Size? {
  require count >= 1
  claim if result is some(first) {
    first + count <= states.size and every page in first..first + count { states[page] == :unused }
  }

  var first = from
  for page in from..states.size {
    invariant first <= page and every passed in first..page { states[passed] == :unused }

    if states[page] != :unused {
      first = page + 1
    } else if page + 1 - first == count {
      return first
    }
  }

  none
}
