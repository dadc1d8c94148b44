# Reviews

## 2027-01-07, at b784da5

**No bug found.** The gaps below were all seen in the built server, and are for the owner to decide.

### What was tried
- 120 random districts of 250 steps, against a model written for this review: rolls, transfers,
  loans, returns, collection and reinstall lists, and the forecast's counts. Support, wear, software
  age and the year's end were at their edges. After a restart, each plan was carried out by three
  handouts at once.
- Odd queries and bodies: repeated names, nulls, bad escapes, the years 0 and 9999, and odd titles.
- Other schools' offices, removed staff, a new admin, and idempotency keys that were reused by other
  callers, on other requests and after a restart.
- One student sent to two schools at once, and ten kills during transfers of 1,000. None was split.
- A second server on the same data and a journal cut short (both refused), and data behind a link.
- 200,000 students who all hold laptops, in four schools and in one. No read took over 0.7 s. With
  32-character numbers and tags, the 50-year forecast and the one school's collection list go past
  their CPU limit. They still answer, but the log warns that too many at once would get 429.

### For the owner to decide, worst first
1. **One office can stop another from enrolling anyone.** Middle's office enrolled 50,000 made-up
   students and sent them to `high`. High's office then got 409 `roll_full` for one new student. It
   isn't told who sent them, so it can't know where to send them back, and it can delete only one
   in each request. Should students who were sent count toward its limit?
2. **Any office can take an overdue laptop off this summer's lists.** Student 2 left `middle` with
   laptop B, which was listed as overdue. West's office posted student 2 as graduating in 2031, and
   got 204. B was then on neither school's list for 2027, and the forecast no longer called it
   doubtful. A mistyped number would do the same. Should the old school have to agree, or be told?
3. **Some students who hold laptops can't be sent on, even by an admin.** A newcomer who had been
   given next year's laptop got 409 `has_laptop`. So did a student who was recorded as graduating in
   2027, on the day after that year ended. One such student stops the whole batch. The ticket says
   "They keep any laptop", and NOTES.md lets rule 8 outrank it. Is that right for a summer's move?
4. **The plan changes overnight when the year ends.** Student 4 graduates in 2027 and holds C, and
   the plan for 2028 gave C to student 5. With the year ended and C not yet back, the same plan had
   student 5 waiting, and the forecast with `left_out` went from buying none to buying one. Should
   this summer's graduates have some time to hand their laptops in?
5. **An office can't undo a transfer to the wrong school.** After sending student 3 to `west`,
   middle's office got 403 for sending them back, and 409 `enrolled_elsewhere` for posting them.
   West's office could delete them. Is it enough that west or an admin can send them back?
6. **A laptop can stay out for years with someone who doesn't attend.** Student 1 held A, and their
   `entry_year` was put off from 2028 to 2031. A wasn't on the collection list for 2027, or even for
   2030. Should it be called back?
7. **Rule 9 holds only while the other schools have fewer than 100,000 students.** With that many at
   `west`, middle's office took all the room that was left, by enrolling and sending. An admin then
   got 507 `full` for one new student. Former students count too. Should the limits be lower?
