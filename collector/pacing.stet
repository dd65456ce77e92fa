// When to collect, and when to grow. NOTES.md gives these rules in the same words.

part of heap

// All that those decisions remember of the last collection.
type Pace {
  // How many words it read, in the roots and in the blocks that it kept.
  words_read: Size = 0,

  // How many may be allocated before the next. It starts at 0, so that the numbers that a program
  // begins with are seen, and their pages blacklisted, before anything is put there.
  allowance: Size = 0,

  // How many have been allocated or reserved since.
  spent: Int = 0,
} where spent >= 0

// The allowance is at least the heap's words divided by this.
const least_allowance_divisor = 8

// At the limit, blacklisted pages are preferred to a collection until the allowance divided by this
// has been allocated.
const blacklist_override_divisor = 4

// Each word that's allocated pays for a collection to read this many words, and to visit this many
// pages. A collection that hasn't been paid for is early.
const reads_paid_per_word = 4
const pages_paid_per_word = 4

// Starts a new allowance, after a collection and again if the heap then changes its size.
fn Space.renew_allowance(edit self, roots: Roots<C>) {
  // A collection reads the roots and what's kept, and visits every page. Waiting for about that
  // many new words keeps its cost for each allocation constant. Counting pages instead would let a
  // few survivors on each page double the allowance every time, and spread over the whole heap.
  words_read = @totals.retained_words + roots.stack.size + roots.globals.size
  @pace = Pace { words_read, allowance: max(words_read, @size / least_allowance_divisor) }
}

inline fn Space.spend(edit self, words: Size) { add_to_count(edit @pace.spent, words) }

// Says that a block which needs a new page has to wait for a collection.
fn Space.is_collection_due(self) -> Bool { @has_allocated(@pace.allowance) }

// Says that a block which has no clean pages should take blacklisted ones without a collection. If
// nearly every page is blacklisted, collecting whenever the clean ones ran out would take a whole
// collection for every few blocks.
fn Space.prefers_blacklisted_pages(self) -> Bool {
  not @can_grow() and not @has_allocated(@pace.allowance / blacklist_override_divisor)
}

// Says that too little has been allocated to pay for the collection that a block of this size
// brings, so the heap should double. That can happen in a heap that's under half full, if its holes
// are too small for the block, or if it's small beside the roots.
fn Space.is_collection_early(self, size: Size) -> Bool {
  if @totals.collections <= 0 { return false }
  allocated = @words_allocated()
  is_early_for_words = allocated < @pace.words_read / reads_paid_per_word

  // Visiting the pages is most of the work if few words are kept. The new block helps to pay.
  is_early_for_pages = allocated < @pages.size / pages_paid_per_word - size
  is_early_for_words or is_early_for_pages
}

// Says that a heap with this pool should stop doubling. It's at most half full, and has a vacant
// slot for the block or else `count` clean pages together.
inline fn is_large_enough(pool: Pool, count: Size, has_vacancy: Bool) -> Bool {
  not pool.is_crowded() and (has_vacancy or pool.has_clean_run(count))
}

// Counts the words that have been allocated since the last collection.
fn Space.words_allocated(self) -> Int { @pace.spent - @reserved_words() }

// The first test usually saves adding up the reserved words.
fn Space.has_allocated(self, words: Size) -> Bool {
  @pace.spent >= words and @words_allocated() >= words
}
