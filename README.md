# Laptops That Last Until Graduation

An HTTP service for a school district. It matches each laptop's remaining security updates to a
student's remaining years, so that no machine has to be replaced midyear. It also lists what each
school collects in the summer, which spares need reinstalling and how many laptops to buy each year,
and plans the summer's changeover for the whole district.

## Running it

    stet build
    ADMIN_NAME=ada ADMIN_PASSWORD='a long password' tmp/main

It listens on `HOST` and `PORT` (127.0.0.1:8080), and keeps its data in the folder `DATA` (data/).
In another shell:

    TOKEN=$(curl -s 127.0.0.1:8080/login --json '{"name":"ada","password":"a long password"}' |
      sed 's/.*"token":"\([^"]*\)".*/\1/')
    api() { curl -s -X "$1" "127.0.0.1:8080$2" -H "Authorization: Bearer $TOKEN" --json "$3"; echo; }

    api PUT /schools/north '{"title":"North High"}'
    api POST /schools/north/students '{"students":[{"number":"1001","graduation_year":2031}]}'
    api PUT /models/acer-c736 '{"support_ends":"2033-06-30"}'
    api POST /laptops '{"model":"acer-c736","tags":["L-1","L-2"]}'
    api PUT /images/v1 "{\"released\":\"$(date +%F)\"}"
    api POST /images/v1/installations '{"tags":["L-1"]}'
    api POST /students/1001/assignment
    api GET /schools/north/collections/2031
    api GET /reinstalls
    api GET /purchases
    api GET /plan

## Terms

- A **school year** is named by the year in which it ends, on June 30. The next begins a day later.
- A spare is **stale** if it has no software, or its image is withdrawn or over 180 days old.
- A spare is **ready** if it isn't stale, its battery wear is at most 30%, and its support lasts
  through the last day of this school year.
- A laptop that isn't retired is **doubtful** if it's in repair, its battery wear is over that limit
  (even if it's issued), or its holder has left or graduated. Stale software doesn't make it so.
- A student who hasn't left is a **newcomer** before their `entry_year`, which can't be after their
  `graduation_year`. They attend no earlier year, and the forecast leaves out any laptop that they
  hold until then.

An admin can change that date and both numbers.

## Routes

An admin may use every route. Technicians may also read what an office can, at any school.

| Who | Route | Body, query or reply |
|-|-|-|
| Anyone | `POST /login`, `GET /healthz` | `name`, `password` |
| All staff | `POST /password`, `POST /logout` | `old_password`, `new_password` |
| All staff | `GET /policy`, `GET /schools` | |
| Admin | `POST /staff`, `GET /staff`, `DELETE /staff/:id` | `name`, `password`, and `role`: `technician`, or `office` with a `school` |
| Admin | `PUT /schools/:school` | `title` |
| Admin | `PATCH /policy` | Any of `year_end` (`month`, `day`), `max_software_age_days`, `max_battery_wear` |
| Office | `POST /schools/:school/students` | `students`, each with `number`, `graduation_year` and optionally `entry_year` and `has_left` |
| Office | `GET /schools/:school/students` | Paged |
| Office | `DELETE /schools/:school/students/:number` | |
| Office | `POST /schools/:school/transfers` | `to`, another school, and `students`, the numbers to send there |
| Office | `GET /schools/:school/collections/:year` | What to collect that summer, with a `reason`: `graduation`, `support_ends`, `left`, or else from this summer on, `battery_worn` |
| Technician | `PUT /models/:model`, `GET /models` | `support_ends`, the last day of updates |
| Technician | `PUT /images/:image`, `GET /images` | `released`. Give each release its own name |
| Technician | `POST /images/:image/installations` | `tags` |
| Technician | `POST /images/:image/withdrawal` | |
| Technician | `POST /laptops` | `model`, `tags` and optionally `battery_wear` |
| Technician | `GET /laptops`, `GET /laptops/:tag` | Paged, with an optional `?status=` |
| Technician | `PATCH /laptops/:tag` | Any of `model`, `battery_wear`, and `status`: `spare`, `in_repair` or `retired` |
| Technician | `POST /students/:number/assignment` | `?school_year=` may name next year. It takes no body, or `{}`. A 409 is `not_attending`, `has_laptop` or `none_ready` |
| Technician | `POST /schools/:school/assignments` | Serves everyone who has no laptop, with the same query and body. Repeat while `has_more` |
| Technician | `POST /assignments` | The same for all schools, in one queue. Each assignment also has its `school` |
| Technician | `POST /laptops/:tag/return` | `student`, and a `status` if it isn't to be a spare |
| Technician | `GET /counts` | Issued, spare, in repair, retired and the total |
| Technician | `GET /reinstalls` | The stale spares, paged. `?by=DATE` looks ahead |
| Technician | `GET /plan` | Who will get which laptop, paged. It takes `?school_year=`, `&school=` and `&by=DATE` |
| Technician | `GET /purchases` | `?years=5` to plan for, `&life=5` years for a new laptop, `&enrollment=recorded` or `steady`, `&doubtful=counted` or `left_out` |

A transfer moves students to the other school's roll at once, with their details and any laptop,
which that school then collects. It gives 400 for a `to` that's unknown or is this school, and for a
number that isn't on this roll or is listed again. A student who holds a laptop and has left, has
graduated or is a newcomer gets 409 `has_laptop`. The `field` says which, as in `students[1]`, and
if anything is refused, nobody moves.

Once a school year has ended, a laptop that's only worn moves to the next summer's list. So from
July 1, 2027, an office finds it on the list for 2028, and no longer on the one for 2027.

Each year of the forecast has its `students`, the `laptops` whose support lasts it, how many of
those are `doubtful`, and the `purchases`. With `doubtful=left_out`, the doubtful ones are taken
out of `laptops`, and the purchases are planned on the rest. With `enrollment=steady`, `students` is
the highest recorded count from this year through that one.

The plan changes and reserves nothing. Its `students` are all who attend the year and hold no laptop,
or one that's worn or won't last it. It shares out the laptops that last the year and aren't
doubtful: spares, even stale ones, and those whose holders graduate before it. Return and reinstall
them as it says, and `POST /assignments` gives each student the planned one.

| Field | What it says |
|-|-|
| `student`, `school` | Who needs a laptop |
| `returns` | The laptop that they hold, if any |
| `tag`, `lasts_until_graduation` | The laptop that they'll get, if one is found |
| `reinstall` | Whether it would be stale as a spare, today or on the `by` date |
| `collect_from` | The student who holds it, if it's issued |

Every page has the totals `needed` (all who are listed) and `waiting` (those with no `tag`).
`?school=` narrows the list and the totals, and never changes who gets what.

A paged list takes `?limit=` (100 by default), and `?from=` with the previous page's `next`. An
error is `{"error", "message"}`, with a `field` if one is at fault. A write, or a read that takes a
query, gives 400 for a query's name that it doesn't know, with that name as the `field`. A write that
takes no body gives 400 for any but `{}`. The routes for signing in and out, passwords and staff make
neither check.

Send an `Idempotency-Key` header to retry a write safely. A batch or a page has at most 1,000 items,
and a district at most 200,000 laptops and 200,000 students. An office gets 409 `roll_full` if it
would grow its roll past 50,000, counting former students, though an admin may add more. It gets the
same from a transfer, past 50,000 students that it has sent on and that haven't since been sent back,
posted to a roll or deleted. NOTES.md has the finer rules.

## What an office can learn of other schools

An office sees only its own roll and collection list, apart from these:

- `enrolled_elsewhere` tells it that a number attends some other school this year, or is a newcomer
  there. It can try any number, and can try again to learn when that stops. It isn't told the school,
  the years of entry and graduation, or the laptop.
- It can take over any student who has left or graduated. It then sees the tag of any laptop that
  they still hold, and when that's due. Their old school sees them go from its roll, and the laptop
  from its collection list.
- If it lists such a student as left, graduated or a newcomer, `has_laptop` tells it that they still
  hold one.
- It can send its own students to any school, without that school's consent. That school sees them
  as it does its own, and isn't told who sent them. Near its limit on sending, the sender can tell
  how many have since been posted to a roll or deleted.
- Spares and the limit of 200,000 students are shared. So the laptops that its students get hint at
  what others have taken, and in a full district it can tell a former student's number from a new
  one.

## What's proved

The proofs trust the store, the clock and the sign-in, and don't rule out a panic.

**For every route that changes data,** including any that's added later:

- A new loan is of a ready spare, for a school year that isn't over, that its support covers and
  that its student attends. So none is for a year before their entry year.
- If a ready spare that's left would last until the student's graduation, so does the one that's
  lent, and it expires no later.
- No student gets a second laptop, or one that another student holds.
- No laptop is removed from the records, and nor is a student who holds one.
- The only students that an office changes are its own, and former ones that it takes over. Those
  that it sends to another school are its own, and keep their details. It can't grow its roll past
  50,000, or the number that it has sent on, and each student that it adds counts toward one of those.
- A student who holds a laptop moves only to a school that lists them as attending this year.
- A new release date doesn't make aged software fresh on a laptop that has had it for longer than
  the age limit and a day.

All but the second and the last are also checked on every change. That an office changes nothing but
students is checked there too, and isn't proved.

A loan's support is judged when it's made. A later correction to a support date, a laptop's model or
the year's end is accepted, and then it's the collection list that calls the laptop back. Its
student's entry year is judged then too, and if that's put off, they keep the laptop.

**For the functions behind the replies.** That the routes pass them the right caller, school, year
and date, and turn their answers into JSON and error codes, is only tested.

- Each date is put in the right school year, wherever the year's end is set.
- A request for this year or the next succeeds exactly when the student attends that year, holds no
  laptop, and a ready one would last it. Each of `not_attending`, `has_laptop` and `none_ready` is
  given only when it's true.
- If no laptop lasts until graduation, the choice is the soonest to expire that lasts the year.
- An assignment's `last_year` is the last school year that both the student and the support last in
  full, and `lasts_until_graduation` says whether the support covers their final year.
- A school's handout serves only its own students, and the district's names each one's school. If
  either passes over a student who needs a laptop, it says that some are waiting, and has served
  nobody who graduates later. Unless it says `has_more`, no laptop that's left would do, and it says
  that only after a full batch. The exact number `waiting` is only tested.
- A return succeeds exactly when it names the holder. It gives that laptop the status that was asked
  for, and changes no other.
- A roll that's accepted is saved with each student's two years and `has_left` as sent.
- Apart from permission and the limit on sending, a transfer is accepted exactly when `to` is another
  recorded school, each number is on this roll and listed once, and each who holds a laptop attends
  this year. It moves those students with their details, and changes no other student, no laptop and
  no other record. If it's refused, nobody moves. That the counts and the forecast then answer as
  before is only tested, and so is a refusal's `field`.
- A laptop is shown as ready exactly when it is, and as stale exactly when it's a stale spare.
- Each of the four counts is the number of laptops with that status, and they add up to all of them.
- A summer's collection list has each laptop that one of the school's students can't keep for all of
  the next year, and from this summer on, each that's worn. It has each once, and no others. Its
  `reason` and `is_overdue` are right.
- Everything on the reinstall list is a stale spare, and every stale spare is offered to the store's
  paging, with a true reason. No `by` date hides one that's stale today. That the pages of any list
  then miss nothing is only tested.
- For each year, the forecast counts the students who attend (the highest count so far, if `steady`),
  the laptops that last it and aren't retired or held by someone who's still a newcomer then, and
  the doubtful ones among them, which `left_out` takes away. Either way, the purchases make up the
  difference, and none is bought that the year doesn't need.
- With `left_out`, this year's purchases and the spares that need at most a reinstall are enough for
  every attending student who has no laptop. So if it says to buy none, each can be given one. This
  takes as given that no student holds two, as above. That reinstalling the listed spares and
  running the handouts then serves them all is only tested.
- The plan's queue has each student who needs a laptop once, and nobody else, by graduation year.
  In turn, each gets the usual choice of the laptops that it may still draw on, until those run out.
  No laptop is planned twice. A line's `returns`, `lasts_until_graduation`, `reinstall` and
  `collect_from` are true of its student and its `tag`. That the pages show that queue, each student
  with their own laptop, is only tested.
- The plan's `needed` is right for the district and for each school. The district's `waiting` is
  what that year's `students` exceed its `laptops` by, or else 0, in the forecast with `left_out` and
  recorded enrollment. This too takes as given that no student holds two. A school's `waiting` is
  only tested.
- The permission check lets an office in at its own school and no other, and a page of a roll has
  only that school's students.
- `enrolled_elsewhere` depends on nothing stored but whether the number attends another school, or
  is a newcomer there.

**Only tested:** who may use each route, ties between laptops or students, and that loans and
transfers survive crashes and requests at the same time. That the district's handout follows the
plan is tested by carrying plans out in generated districts. The refusals of a query's unknown names
and of an assignment's body are tested with generated requests. Other writes' bodies are tested by
examples. That an office learns no more than is listed above is tested by comparing its replies in
districts that differ only in other schools' students. The server is also run with the largest
district, and compared with a plain model of its rules as years pass, the policy changes, and
students enter, leave, move or are sent between two schools.
