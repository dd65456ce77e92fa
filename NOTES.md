# Notes

## Rules that must always hold
1. Nothing that my program can reach is ever freed, or changed behind its back. What it reads from a
   block is what it last stored there, however it reached the block, whatever it stored, and however
   long it has been running.
2. No two live blocks overlap.
3. My program draws exactly what it would with unlimited memory and no collection, provided that it
   never disguises addresses or draws with them. So one that the report passes draws the same,
   wherever its heap starts and however it grows.
4. Whether I run my program in one go or a few steps at a time, it has the same drawing, heap sizes
   and statistics. A limit stops it at the same instruction, however long it has been running.
5. A block that no word on the stack, in a global or in a kept block lands in is freed by the next
   collection.
6. An unused page that a word landed on isn't given out while any other unused page will do, or
   while the heap can still grow. It's trusted again after a collection in which no word lands on
   it.
7. My heap never passes its limit, and I run out of memory only if the kept blocks leave no room at
   that limit. So a heap that I've shrunk can always grow back.
8. My program's stack never passes its limit, and a program that stays within it is never stopped by
   it.
9. While my heap can still grow, the collections that it makes cost in proportion to what I
   allocate.
10. Once I've shrunk it, a heap takes about the memory of a new one of its size, however large it
    was before.
11. The report tells me truly how much garbage was kept, with and without blacklisting. One that
    succeeds within `max_steps` is the one that I'd get without it.
12. The report fails at my program's first misuse of an address, however long it has run, and even
    if the drawing would be right.
13. The report's memory goes by the size of my heap and the most that my stack holds at once,
    however many words have passed through them.

## Other rules

### When a collection comes
- The first allocation starts with a collection, so a program's starting globals blacklist pages. If
  I've already collected or shrunk the heap, that was the first collection.
- A collection *reads* the words that it keeps, and those on the stack and in the globals. The 8
  that each call adds to the stack's size aren't words on it.
- The *allowance* is as many words as the last collection read, or an eighth of the heap's present
  size if that's more. A collection comes when a new page is needed and the program has allocated
  its allowance. It also comes when there's no room.
- Under the heap's limit, running out of clean pages always brings a collection. At the limit, if
  they run out in the first quarter of the allowance, blacklisted ones are used without collecting
  first. Otherwise a nearly blacklisted heap would be collected for every few blocks.
- A page that's still in use after a collection isn't blacklisted, even if a word landed on one of
  its vacant slots.

### When the heap grows or shrinks
- The heap grows only just after a collection that an allocation made. Each time, it doubles, or
  goes to its limit if that's less. It does so once if that collection was early, and then for as
  long as over half of its pages are in use or blacklisted, or the block has neither a vacant slot
  nor a run of clean pages.
- A collection is *early* if either of these holds of the words allocated since the last one, which
  may be one that I asked for, or a shrink's. A machine's first is never early.
  - Not counting the block that brings it, they're fewer than a quarter of the words that the last
    one read, rounding down.
  - Counting that block, they're fewer than a quarter of the heap's pages, rounding down.
- New pages are blacklisted as if they'd been there for that collection, and count toward the next
  doubling. It all counts as one collection.
- If a block would have no room even at the limit, the heap doesn't grow.
- `shrink_heap` takes pages off the end whether they're clean or blacklisted, and only those that
  are left count as blacklisted. It accepts any number from 1 up, even one that no heap could have.

### What counts as a misuse of an address
- Disguising an address is any arithmetic on one, other than moving it within its block, or making
  one up from a number. A branch on where a block happens to lie counts as drawing with its address.
- Wherever the heap starts, it's a misuse to compare an address with a number of 65,536 or more, or
  to load or store through such a number.
- An address just past a block's end may be compared or subtracted, but it can't be moved back in.

### Blocks and faults
- An empty block has the address 0.
- What was drawn before a fault is the start of the right drawing, and every later `run` fails with
  the same fault.
- An instruction that would overflow the stack does nothing. If it has another fault too, that one
  is given.
- If the main procedure's locals alone don't fit, the machine starts with an empty stack, and has
  its fault even for `run_for(0)`, or a report with `max_steps` 0.

### The report
- When a program ends, its globals and the main procedure's locals and stack still count as
  reachable. The report's garbage is measured then, after one more collection, which never grows
  the heap.
- The report fails if both of its runs run out of memory. It also fails if either overflows the
  stack or has too many steps, even if the other ran out of memory.
