# Reviews

The owner has decided every gap below. The first review's 1 and 6 are fixed, as are the second's 2
and 3, and the part of its 4 about `has_left`. The rest are settled as the program answers them.

## 2027-01-07, at b784da5

**No bug found.** The gaps below were all seen in the built server, and are for the owner to decide.

### What was tried
- 120 random districts of 250 steps, against a model written for this review: rolls, transfers,
  loans, returns, collection and reinstall lists, and the forecast's counts. Support, wear, software
  age and the year's end were at their edges. After a restart, each plan was carried out by three
  handouts at once.
- Odd queries and bodies: repeated names, nulls, bad escapes, the years 0 and 9999, and odd titles.
- Other schools' offices, removed staff, a new admin, and idempotency keys that were reused by other
  callers, on other requests and after a restart.
- One student sent to two schools at once, and ten kills during transfers of 1,000. None was split.
- A second server on the same data and a journal cut short (both refused), and data behind a link.
- 200,000 students who all hold laptops, in four schools and in one. No read took over 0.7 s. With
  32-character numbers and tags, the 50-year forecast and the one school's collection list go past
  their CPU limit. They still answer, but the log warns that too many at once would get 429.

### For the owner to decide, worst first
1. **One office can stop another from enrolling anyone.** Middle's office enrolled 50,000 made-up
   students and sent them to `high`. High's office then got 409 `roll_full` for one new student. It
   isn't told who sent them, so it can't know where to send them back, and it can delete only one
   in each request. Should students who were sent count toward its limit?
2. **Any office can take an overdue laptop off this summer's lists.** Student 2 left `middle` with
   laptop B, which was listed as overdue. West's office posted student 2 as graduating in 2031, and
   got 204. B was then on neither school's list for 2027, and the forecast no longer called it
   doubtful. A mistyped number would do the same. Should the old school have to agree, or be told?
3. **Some students who hold laptops can't be sent on, even by an admin.** A newcomer who had been
   given next year's laptop got 409 `has_laptop`. So did a student who was recorded as graduating in
   2027, on the day after that year ended. One such student stops the whole batch. The ticket says
   "They keep any laptop", and NOTES.md lets rule 8 outrank it. Is that right for a summer's move?
4. **The plan changes overnight when the year ends.** Student 4 graduates in 2027 and holds C, and
   the plan for 2028 gave C to student 5. With the year ended and C not yet back, the same plan had
   student 5 waiting, and the forecast with `left_out` went from buying none to buying one. Should
   this summer's graduates have some time to hand their laptops in?
5. **An office can't undo a transfer to the wrong school.** After sending student 3 to `west`,
   middle's office got 403 for sending them back, and 409 `enrolled_elsewhere` for posting them.
   West's office could delete them. Is it enough that west or an admin can send them back?
6. **A laptop can stay out for years with someone who doesn't attend.** Student 1 held A, and their
   `entry_year` was put off from 2028 to 2031. A wasn't on the collection list for 2027, or even for
   2030. Should it be called back?
7. **Rule 9 holds only while the other schools have fewer than 100,000 students.** With that many at
   `west`, middle's office took all the room that was left, by enrolling and sending. An admin then
   got 507 `full` for one new student. Former students count too. Should the limits be lower?

## 2027-01-07, second review, at 45c4442

**No bug found.** This one looked where the first didn't. The first one's gaps are still open.

### What was tried
- Data from three earlier builds (d277a5a, 1f95227 and c7d1ab2), opened by this one after a kill.
  Records, sessions, cursors and idempotency keys all held. After a transfer, the older builds refuse
  that data, and leave it whole.
- 200,000 spares and 200,000 waiting students, with 10,000 models and 10,000 images. The handouts
  followed the plan exactly, a repeated one gave its 1,000 loans again, and full tables could still
  be corrected.
- 300 races of an assignment against retiring the laptop, and deleting and sending on its student.
  An office that was removed while its request was arriving got 401.
- Repeated JSON keys, partial and extreme policies, chunked, form and indented bodies, and staff
  names that differ only in case or in how an accent is encoded.
- In a simulation, a full disk, and midnight on the year's last day and on an image's last fresh day.
- A memory limit of 128 MiB. With 199,000 students, the plan and the handout get 507.
- The data folder moved or replaced while in use. Writes get 503 after about 10 ms, as the store's
  documentation says. Any before that are saved in the folder that was moved.

### For the owner to decide, worst first
1. **A repeated return can free a laptop that a student has.** Student 1 returned A, was assigned a
   laptop, and got A again. The same return, sent again with no `Idempotency-Key`, got 204, and A
   then went to student 2. Should a return name its loan, or need a key?
2. **Old software can be made fresh on the day that it's recorded.** An image released on 2025-01-01
   was installed on C, which was stale. Saving that image with today's date got 200, and C was lent.
   That looks like a correction, but a new release under the old name does the same. Should a later
   date need confirming?
3. **Withdrawn software on an issued laptop is on no list.** A newcomer was assigned B for 2028, and
   its image was then withdrawn. B had no `stale` mark, and wasn't in the plan or on the reinstall or
   collection list, though it may sit at the school until autumn. Should such laptops be listed?
4. **Posting an old roll again undoes later changes, and answers 204.** An entry with no `has_left`
   took a leaver's overdue laptop off the collection list. Another took back a graduate whom the
   office had sent on to `high`. Should the reply say whom it changed or moved?
5. **A new `ADMIN_PASSWORD` does nothing.** After a restart with the same name and a new password,
   only the old one signed in. Should README.md warn whoever tries to replace a leaked one that way?
6. **The largest district is slow while its shelf is full.** One assignment took up to 0.4 s, and
   held up other writes. Of 100 at once, 13 got 503 after 30 s, and saved nothing. Reading the whole
   plan took 66 s in pages of 1,000, and the default size needs ten times as many pages. With 20,000
   students it took 2 s. Is that fast enough?
7. **`GET /healthz` says `ok` while nothing can be saved,** with the disk full or the data folder
   replaced. Should it fail then?
8. **A `from` that isn't one of the list's cursors gives the first page.** `GET /laptops?from=B` got
   200, and listed A too. A script that sends its last tag would never end. Should it get 400?
