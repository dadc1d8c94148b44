# Notes

## Open questions
- **What if no ready laptop lasts until graduation?** The student gets the ready one that expires
  soonest among those that last the school year, and swaps it in a later summer. The other reading
  leaves them without one.
- **Does software age from its release or from its installation?** From its release, so that
  installing an old image again doesn't make a spare fresh.
- **What if support is cut short after a laptop is issued?** The new date is accepted, since it's a
  fact. The loan shrinks to the school years that are still covered, and if this one isn't, the
  laptop is overdue on the collection list.

## Rules that must always hold
1. No laptop is assigned for a school year that outlasts its support.
2. Among ready laptops that last until graduation, the one expiring soonest is chosen.
3. Every laptop is counted exactly once, as issued, spare, in repair or retired.
4. No student is handed a laptop with old or withdrawn software, or a worn-out battery.
5. No student holds two laptops, and nobody is given one that another student still holds.
6. A school's office sees and changes only its own students.
7. The purchases are enough for every student each year, and no more than that.
