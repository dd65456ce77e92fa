// Keeps track of which pages are unused or blacklisted, and hands out runs of them, lowest first.

import ./layout { PageCount }

pub type State = clean | blacklisted | in_use

// The pages that a search will settle for.
pub type Choice = clean_only | any_unused

table Choice.accepts(self, state: State) -> Bool {
  _           | :clean       => true
  :any_unused | :blacklisted => true
  _           | _            => false
}

pub type Pool {
  pub readonly states: List<State>,

  // For each length of run and each Choice, the page where the last search ended. Taking pages
  // never makes a new run, so the next search can go on from there, and doesn't cross the same
  // holes.
  resume_at: List<[Size; 2]> = [],
}
  claim every count, resume_at in @resume_at {
    every choice: Choice {
      every first in 0..resume_at[Int(choice)] { not has_run(@states, first, count, choice) }
    }
  }

// Says whether there are `count` pages from `first` on, which all suit the choice.
pub spec fn has_run(states: [State], first: Int, count: Int, choice: Choice) -> Bool {
  count >= 1
    and 0 <= first <= states.size - count
    and every page in first..first + count { choice.accepts(states[page]) }
}

// Says whether there would be `count` unused pages together, if the pool had this many in all.
pub spec fn would_have_run(states: [State], count: Int, pages: Int) -> Bool {
  any first in 0..pages - count + 1 {
    every page in first..first + count { states.get(page) != :in_use }
  }
}

pub fn Pool.new(pages: PageCount) -> Pool {
  claim result.states.size == pages and every state in result.states { state == :clean }

  Pool { states: List.filled(pages, State.clean) }
}

// Takes the lowest run of `count` pages that suit the choice, and returns the first of them.
pub fn Pool.take_run(edit self, count: Size, choice: Choice) -> Size? {
  require count >= 1
  claim @states.size == old @states.size
  claim if result is some(first) { first + count <= @states.size }
  claim every page, state in old @states {
    if result is some(first) and first <= page < first + count {
      state != :in_use and (choice == :any_unused or state == :clean) and @states[page] == :in_use
    } else {
      @states[page] == state
    }
  }

  // It passes over no run that would do.
  claim every first in 0..(result else @states.size) {
    not has_run(old @states, first, count, choice)
  }

  if count > @states.size { return none }
  @resume_at.grow_to(count + 1, [0, 0])
  edit resume_at = @resume_at[count][Int(choice)]
  found = find_run(@states, resume_at, count, choice)
  resume_at = found else @states.size

  first = try found
  @states[first..first + count].fill(:in_use)
  first
}

// Says that a page is unused, and whether it's under suspicion.
pub fn Pool.release(edit self, page: Size, is_suspect: Bool) {
  require page < @states.size
  claim @states == (old @states).with_item_at(page, if is_suspect { :blacklisted } else { :clean })

  @states[page] = if is_suspect { :blacklisted } else { :clean }
  @resume_at.clear()
}

// Adds clean pages, until there are this many.
pub fn Pool.grow_to(edit self, pages: PageCount) {
  require pages >= @states.size
  claim @states.size == pages
  claim every page, state in @states { state == ((old @states).get(page) else :clean) }

  @states.grow_to(pages, :clean)
  @resume_at.clear()
}

// Takes pages off the end, until there are this many or the last is in use, and frees their memory.
pub fn Pool.shrink_toward(edit self, pages: PageCount) {
  require pages <= @states.size
  claim pages <= @states.size and @states.is_prefix_of(old @states)
  claim every page in @states.size..old @states.size { (old @states)[page] != :in_use }
  claim @states.size == pages or @states[@states.size - 1] == :in_use

  @states.truncate(max(pages, @unused_from()))
  @states.shrink_to_fit()
  @resume_at = []
}

// Says whether over half of the pages are in use or blacklisted.
pub fn Pool.is_crowded(self) -> Bool { 2 * @states.count(state => state != :clean) > @states.size }

pub fn Pool.has_clean_run(self, count: Size) -> Bool {
  require count >= 1
  claim result == any first in 0..@states.size { has_run(@states, first, count, :clean_only) }

  first = find_run(@states, 0, count, :clean_only) else return false
  prove has_run(@states, first, count, :clean_only)
  true
}

// Says whether there would be `count` unused pages together, once it had grown to this many.
pub fn Pool.could_fit(self, count: Size, pages: PageCount) -> Bool {
  require count >= 1 and pages >= @states.size
  claim result == would_have_run(@states, count, pages)

  @unused_from() + count <= pages or find_run(@states, 0, count, :any_unused) is not none
}

// Returns the page after the last one that's in use, or 0 if none is.
fn Pool.unused_from(self) -> Size {
  if @states.find_last_where(state => state == :in_use) is some(page) { page + 1 } else { 0 }
}

fn find_run(states: [State], from: Size, count: Size, choice: Choice) -> Size? {
  require count >= 1
  claim if result is some(first) {
    first + count <= states.size
      and every page in first..first + count { choice.accepts(states[page]) }
  }

  claim every first in from..(result else states.size) { not has_run(states, first, count, choice) }

  var first = from
  for page in from..states.size {
    if not choice.accepts(states[page]) {
      first = page + 1
    } else if page + 1 - first == count {
      return first
    }
  }

  none
}
