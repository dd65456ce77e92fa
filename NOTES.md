# Notes

## Open questions about the spec
- **May a blacklisted page ever be used?** The spec says that the allocator "avoids" one, and also
  that a program draws what it would with unlimited memory. We let the drawing win: a blacklisted
  page is used when no other unused page will do.
- **What if the heap is too small?** Blocks never move and the heap never grows, so the program
  stops with a fault. What it has drawn is the start of the right drawing.
- **What counts as disguising an address?** We count any arithmetic on one, other than moving it
  within its block, and making one up from a number. An address just past a block's end may be
  compared or subtracted, but it keeps nothing alive, so it can't be moved back in. A branch on
  where a block happens to lie counts as drawing with its address.

## Rules that must always hold
1. Nothing that my program can reach is ever freed, or changed behind its back.
2. No two live blocks overlap.
3. My program draws exactly what it would with unlimited memory and no collection, provided that it
   never disguises addresses or draws with them.
4. A block that no word on the stack, in a global or in a kept block lands in is freed by the next
   collection.
5. An unused page that a word landed on isn't given out while any other unused page will do, and
   it's trusted again once no word lands on it.
6. The report tells me truly how much garbage was kept, with and without blacklisting.
