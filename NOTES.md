# Notes

## Open questions
- **What if no ready laptop lasts until graduation?** The student gets the ready one that expires
  soonest among those that last the school year, and swaps it in a later summer. The other reading
  leaves them without one.
- **Does software age from its release or from its installation?** From its release, so that
  installing an old image again doesn't make a spare fresh.
- **What if support is cut short after a laptop is issued?** The new date is accepted, since it's a
  fact. The loan shrinks to the school years that are still covered, and if this one isn't, the
  laptop is overdue on the collection list. The same goes for a change to an issued laptop's model,
  or to the year's end. So the student keeps an unsupported laptop until someone reads that list.
  The other reading refuses the change until the laptops are back.
- **May an office learn that a number attends another school?** It does, from `enrolled_elsewhere`,
  and it can take over any former student without their old school's consent. The other reading has
  an admin make each transfer. README.md lists all that shows.
- **May an office enroll a former student who still owes another school a laptop?** It may, and the
  laptop goes with them. So a mistyped number can take an overdue laptop off this summer's lists.
  The other reading makes the transfer wait for the return, and holds up the new school's batch.
- **Should purchases replace laptops that can't be handed out?** They don't. The forecast counts
  every laptop that isn't retired, even one that needs a repair or a battery, or that a former
  student never returned. So it can say to buy none while students wait.
- **Should purchases allow for students who haven't enrolled yet?** By default they don't, so later
  years come out low. `enrollment=steady` assumes that a newcomer replaces each graduate.
- **When does a school year end, and how old or worn is too much?** June 30, 180 days and 30% are
  guesses, which an admin can change.
- **How many students may one office record?** 50,000 is a guess. Four offices at that limit would
  still fill the district.
- **Can a mistyped tag be removed?** No, it can only be retired, and it stays in the counts.

## Rules that must always hold
1. No laptop is assigned for a school year that outlasts its support.
2. Among ready laptops that last until graduation, the one expiring soonest is chosen.
3. Every laptop is counted exactly once, as issued, spare, in repair or retired.
4. No student is handed a laptop with old or withdrawn software, or a worn-out battery.
5. No student holds two laptops, and nobody is given one that another student still holds.
6. A school's office sees and changes only its own students, apart from what README.md lists.
7. The purchases are enough for every student each year, and no more than that.
8. A laptop moves to another school's list only if its holder attends that school.
9. No one office can use up the district's room for students.

## Other rules
- Today is the date in UTC. An image's release date may be at most a day after it.
- Spares are one pool for the whole district. Among those that expire on the same day, the least
  worn is chosen, and then the first by tag.
- A school's handout serves those who graduate soonest first, so the youngest wait in a shortage.
- Nothing frees an issued laptop but its return, which has to name its holder. Until then the
  student can't be deleted or get another, even for next year.
- A summer's list includes what was due earlier and is still out. A laptop is overdue if its student
  has left or graduated, or its support doesn't cover this school year.
- Only spares are marked stale. One that also has a worn battery or too little support is listed
  with that `defect`. Both are judged on the `by` date, or today if that has passed.
- An image's release date can be corrected, but not to more than a day after it was installed on a
  laptop that still has it. That gets 409 `installed_earlier`, since a new release needs a new name.
- A withdrawal is final. Installing a stale image is recorded, and the reply says that it's stale.
- A laptop is never deleted. A retired one can be put back into service, as when it's found again.
- The forecast counts a student from the day that they're on a roll, and looks at most 50 years
  ahead.
- An assignment reads `school_year` only from its query, and ignores any body.
- Posting to a roll replaces the listed students' details, `has_left` too, and leaves the others.
- Student numbers are unique in the district. Another school can take a student over once they've
  left or graduated, and any laptop goes with them. If they hold one, an entry that lists them as
  left or graduated there too gets 409 `has_laptop`.
- A paged list goes by tag or student number, so an item that stays in it is on exactly one page.
- If one item of a batch is refused, none is saved.
- Tags and student numbers have up to 32 of A-Z, 0-9 and "-". Models, images and schools have names
  of up to 64 of a-z, 0-9, "-" and ".", and there are at most 10,000 of each.
- Starting with a new `ADMIN_NAME` adds an admin who can remove the earlier ones. Staff who forget a
  password are removed and added again.
