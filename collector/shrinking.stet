// Making the heap smaller, which is only done on request.

part of heap

// Collects, and then takes pages off the end until there are this many, or the last has a block.
fn Space.shrink(edit self, pages: Int, roots: Roots<C>) {
  require pages >= 1

  @collect(roots)
  @pending = []  // It's empty, but has room for the most that any collection has needed.
  if pages >= @pages.size { return }

  @remove_pages(pages)
  @take_stock(roots)
}

// Takes off the pages that the pool gives up, and frees their memory.
fn Space.remove_pages(edit self, pages: PageCount) {
  @pool.shrink_toward(pages)
  words = @pool.states.size * page_words
  @size = u32(words)
  @words = copy_used_pages(@words, @pool.states, C.of_number(0))
  @ordinals = copy_used_pages(@ordinals, @pool.states, u8(0))
  @blocks = proof_only(padded(@blocks, words + 1))
  @pages.truncate(@pool.states.size)
  @pages.shrink_to_fit()
}

// Leaves the unused pages untouched, as a new heap does, so they needn't take memory yet.
fn copy_used_pages<T: Plain>(items: [T], states: [State], zero: T) -> List<T> {
  var copied = List.filled(states.size * page_words + 1, zero)
  for number, state in states {
    if state == :in_use {
      copied.chunk(number, page_words).copy_from(items.chunk(number, page_words))
    }
  }

  copied
}
