# Notes

## Open questions
None.

## Rules that must always hold
1. No laptop is assigned for a school year that outlasts its support, or that comes before its
   student's entry year.
2. Among ready laptops that last until graduation, the one expiring soonest is chosen.
3. Every laptop is counted exactly once, as issued, spare, in repair or retired.
4. No student is handed a laptop with old or withdrawn software, or a worn-out battery. Saving an
   image never makes any laptop's stale software fresh.
5. No student holds two laptops, and nobody is given one that another student still holds.
6. A school's office sees and changes only its own students, apart from what README.md lists, and
   can send on only its own.
7. The purchases are enough for every student each year, and no more than that, whichever way
   doubtful laptops are treated. If the forecast with `doubtful=left_out` says to buy none this
   year, every attending student who has no laptop can be given one, once the stale spares are
   reinstalled.
8. A laptop moves to another school's list only if its holder attends that school.
9. One office, acting alone, can take at most 100,000 of the district's 200,000 places for students,
   and can't fill another school's 50,000 with students of its own.
10. No write is made on a request of which some part of the query or body was ignored, apart from
    the routes for signing in and out, passwords and staff.
11. Once the laptops that a plan names are returned as spares and reinstalled as it says, and
    nothing else has changed, the district handout for that year gives each student the planned
    laptop.
12. The district's plan has as many `waiting` as that year's `students` exceed its `laptops`, or
    else none, in the forecast with `doubtful=left_out`.
13. A transfer changes nothing but its students' school, so the counts, the forecast and who holds
    which laptop stay as they were. (It also notes who sent them, for rule 9. No reply shows that.)
14. While a student who has left stays on one school's roll, only `"has_left": false` brings them
    back.

## Other rules

### Requests and accounts
- Today is the date in UTC.
- Tags and student numbers have up to 32 of A-Z, 0-9 and "-". Models, images and schools have names
  of up to 64 of a-z, 0-9, "-" and ".", and there are at most 10,000 of each.
- An empty `from`, `status` or `by` in a query is as if it were left out, and any other empty value
  gets 400.
- If one item of a batch is refused, none is saved.
- A paged list goes by tag or student number, so an item that stays in it is on exactly one page.
- Starting with a new `ADMIN_NAME` adds an admin who can remove the earlier ones. Staff who forget a
  password are removed and added again.

### Rolls
- A transfer may name anyone on the roll, including former students and newcomers. Any 400 comes
  before a 409. By rule 8, a summer's transfer of that year's graduates who hold laptops has to come
  before the year ends, or after their year is corrected.
- A student who is sent on counts toward the limit on sending of the school that first sent them,
  even if an admin made the transfer, and whatever the size of the other school's roll. Once they're
  posted to a roll, by its office or an admin, they're that school's own. If it then sends them to
  the school that they came from, it's their first sender, and they don't count there.
- A student who leaves before their entry year is no newcomer, so a laptop that they hold is
  overdue, and counts as doubtful in every year that it lasts.

### Software
- An image's release date may be at most a day after today. Software ages from its release, so
  installing an old image again doesn't make a spare fresh.
- A withdrawal is final. Installing a stale image is recorded, and the reply says that it's stale.
- Only spares are marked stale. One that also has a worn battery or too little support is listed
  with that `defect`. Both are judged on the `by` date, or today if that has passed.

### Laptops and loans
- Spares are one pool for the whole district. Among those that expire on the same day, the least
  worn is chosen, and then the first by tag.
- In a handout, students who graduate in the same year go by number, as text, so "10" is before "9".
- A laptop is never deleted, so a mistyped tag is retired, and stays in the counts. A retired laptop
  can be put back into service, as when it's found again.

### The plan and the forecast
- Each page of the plan is worked out afresh, so pages from before and after a change may name the
  same laptop.
- The forecast counts a student from their entry year, or at once if they have none, and looks at
  most 50 years ahead. Students who aren't on a roll are forecast only by `enrollment=steady`.
- Whether a laptop is doubtful is judged today, for all the years of a forecast. So a holder who
  graduates this summer doesn't make it doubtful in any of them.
