// Making the heap smaller, which is only done on request.

part of heap

// Collects, and then takes pages off the end until there are this many, or the last has a block.
fn Space.shrink(edit self, pages: Int, roots: Roots<C>) {
  require pages >= 1
  proved require @is_in_order()
  spec graph = (old self).graph(roots)
  claim @is_in_order() and @has_only(graph.kept_blocks(), old @words)
  claim @is_cut_toward(min(pages, old @pages.size)) and @pages.size <= old @pages.size
  claim are_as_collected(@pool.states, graph, @is_blacklisting)
  claim @totals.retained_words == words_in(graph.kept_blocks())
  claim @totals.blacklisted_pages == @pool.states.count(state => state == :blacklisted)

  @collect(roots)
  @pending = []  // It's empty, but has room for the most that any collection has needed.
  if pages >= @pages.size { return }

  @remove_pages(pages)
  @count_blacklisted_pages()
  @renew_allowance(roots)
}

// Takes off the pages that the pool gives up, and frees their memory.
fn Space.remove_pages(edit self, pages: PageCount) {
  proved require @is_in_order() and pages <= @pages.size
  proved require is_all_on_offer(@blocks, @pages, @pool.states, @first_open)
  claim @is_in_order() and @has_only(old @blocks, old @words)
  claim @is_cut_toward(pages) and @pool.states.is_prefix_of(old @pool.states)

  @pool.shrink_toward(pages)
  if @pool.states.size == @pages.size { return }

  words = @pool.states.size * page_words
  @size = u32(words)
  @words = copy_used_pages(@words, @pool.states, C.of_number(0))
  @ordinals = copy_used_pages(@ordinals, @pool.states, u8(0))
  @blocks = proof_only(padded(@blocks, words + 1))
  @pages.truncate(@pool.states.size)
  @pages.shrink_to_fit()
}

// Leaves the unused pages untouched, as a new heap does, so they needn't take memory yet.
fn copy_used_pages<T: Plain>(items: [T], states: [State], zero: T) -> List<T> {
  proved require states.size * page_words < items.size
  claim result.size == states.size * page_words + 1
  claim every at, item in result {
    identical(item, if states.get(at / page_words) == :in_use { items[at] } else { zero })
  }

  var copied = List.filled(states.size * page_words + 1, zero)
  for number, state in states {
    if state == :in_use {
      copied.chunk(number, page_words).copy_from(items.chunk(number, page_words))
    }
  }

  copied
}

// Says that a space has just these blocks, which may be listed for a larger one, with these words.
spec fn Space.has_only(self, blocks: [Block?], words: [C]) -> Bool {
  @blocks.size <= blocks.size and words.size == blocks.size and every offset, kept in blocks {
    block_of(@blocks, offset) == kept
      and (kept is none or (offset < @words.size and identical(@words[offset], words[offset])))
  }
}

// Says that a space has this many pages, or more only because its last one has a block.
spec fn Space.is_cut_toward(self, pages: Int) -> Bool {
  @pages.size == pages or (@pages.size > pages and not is_page_empty(@blocks, @pages.size - 1))
}
