# Notes

## Open questions about the spec
- Should a large heap that keeps very little also double? My rule for an early collection counts
  words, but a collection visits every page too. By that rule alone, a heap of 61,201 pages with one
  word on every 18th never grew, and took 50 s in place of 0.6 s (test/growth_time.stet). That
  breaks rule 18, so for now such a collection is early too, as the second rule on that says below.
  It changes no case of the ticket.

## Rules that must always hold
1. Nothing that my program can reach is ever freed, or changed behind its back.
2. No two live blocks overlap.
3. My program draws exactly what it would with unlimited memory and no collection, whether I run it
   in one go or a few steps at a time, provided that it never disguises addresses or draws with
   them.
4. A block that no word on the stack, in a global or in a kept block lands in is freed by the next
   collection.
5. An unused page that a word landed on isn't given out while any other unused page will do, or
   while the heap can still grow. It's trusted again once no word lands on it.
6. The report tells me truly how much garbage was kept, with and without blacklisting.
7. What my program reads from a block is what it last stored there, however it reached the block,
   whatever it stored, and however long it has been running.
8. My program's stack never passes its limit, and a program that stays within it is never stopped by
   it.
9. A limit stops my program at the same instruction, with the same drawing, whether I run it in one
   go or a few steps at a time, and however long it has been running.
10. A report that succeeds within `max_steps` is the one that I'd get without it.
11. The report fails at my program's first misuse of an address, however long it has run, and even
    if the drawing would be right.
12. A program that the report passes draws the same, wherever its heap starts and however it grows.
13. My heap never passes its limit, and I run out of memory only if the kept blocks leave no room at
    that limit.
14. My heap's sizes and statistics are the same, whether I run in one go or a few steps at a time.
15. Once I've shrunk it, a heap takes about the memory of a new one of its size, however large it
    was before.
16. A heap that I've shrunk can always grow back to its limit.
17. A machine that I never shrink has the drawing, statistics and speed that it would have if there
    were no `shrink_heap`.
18. While my heap can still grow, the collections that it makes cost in proportion to what I
    allocate.
19. The report's memory goes by the size of my heap and the most that my stack holds at once,
    however many words have passed through them.

## Other rules
- In a heap that's at its limit, a blacklisted page is used when no other unused page will do.
- Blocks never move, so a heap whose limit is too small stops the program with a fault. What it has
  drawn is the start of the right drawing.
- The heap grows only just after a collection that an allocation made. Each time, it doubles, or
  goes to its limit if that's less. It does so once if that collection came early, and then for as
  long as over half of its pages are in use or blacklisted, or the block has neither a vacant slot
  nor a run of clean pages.
- Add the words that the last collection kept to those that were then on the stack and in the
  globals, and divide by 4, rounding down. A collection is early if fewer words than that have been
  allocated since, not counting the block that brings it. The last collection may be one that I
  asked for, or a shrink's. A machine's first is never early. The 8 that each call adds to the
  stack's size aren't words on it.
- A later collection is also early if the words allocated since the last, now counting that block,
  are fewer than the heap's pages divided by 4, rounding down.
- New pages are blacklisted as if they'd been there for that collection, and count toward the next
  doubling. The wait for the next collection goes by the new size. It all counts as one collection.
- If a block would have no room even at the limit, the heap doesn't grow.
- Only `shrink_heap` shrinks a heap, and the report never does. It makes one collection, and then
  takes pages off the end, whether they're clean or blacklisted. The count of blacklisted pages and
  the wait for the next collection go by the pages that are left.
- If a kept block lies past the pages that I ask for, `shrink_heap` stops just after the last page
  that has one, and returns that size.
- `shrink_heap` takes any number from 1 up, even one that no heap could have. If the heap has no
  more pages than that, it only collects.
- Shrinking leaves the heap's start and limit as they were. With no `max_heap_pages`, the limit is
  the `heap_pages` that the machine was made with.
- Wherever the heap starts, it's a misuse to compare an address with a number of 65,536 or more, or
  to load or store through such a number.
- Disguising an address is any arithmetic on one, other than moving it within its block, or making
  one up from a number. A branch on where a block happens to lie counts as drawing with its address.
- An address just past a block's end may be compared or subtracted, but it doesn't keep that block
  alive, so it can't be moved back in. Like any word, it keeps whatever block it lands in, which may
  be the next one. The report counts what only it keeps as garbage.
- The first allocation starts with a collection, so a program's starting globals blacklist pages. If
  I've already collected or shrunk the heap, that was the first collection.
- After that, a collection comes when a new page is needed and the program has allocated as many
  words as were last kept and in the roots, or an eighth of the heap if that's more. It also comes
  when there's no room.
- Under the heap's limit, running out of clean pages always brings a collection. At the limit, if
  they run out in the first quarter of that wait, blacklisted ones are used without collecting
  first. Otherwise a nearly blacklisted heap would be collected for every few blocks.
- Suspicion lasts until a collection in which no word lands on the page. A page that's still in use
  after a collection isn't blacklisted, even if a word landed on one of its vacant slots.
- A heap can be too fragmented for a block though it has enough free words, as each small size needs
  a page of its own and a large block needs a run.
- A new block is all zeros, and has exactly the size asked for. An empty one has the address 0.
- The stack, the calls and the drawing are outside the heap.
- An instruction that would overflow the stack does nothing. If it has another fault too, that one
  is given.
- If the main procedure's locals alone don't fit, the machine starts with an empty stack, stopped at
  instruction 0. That's its fault even for `run_for(0)`, or a report with `max_steps` 0.
- The report fails if either of its runs overflows the stack or has too many steps, even if the
  other ran out of memory.
- After a fault, the machine keeps its drawing, and every later `run` fails with the same fault.
- When a program ends, its globals and the main procedure's locals and stack still count as
  reachable. The report's garbage is measured then, after one more collection, which never grows
  the heap.
- The report shows "heap full" for a run that ran out of memory, and fails if both did.
