# Laptops That Last Until Graduation

This is an HTTP service for a school district whose laptops stop getting security updates in
different years. It lends each student a laptop whose updates fit their remaining years, so that no
machine has to be replaced midyear. Technicians record the laptops and their software, and each
school's office keeps its roll of students. The service then says what each school collects in the
summer, which spares need reinstalling, who gets which laptop next year and how many to buy.

## Running it

Build the server, and start it with a name and a password for its first admin.

    stet build
    ADMIN_NAME=ada ADMIN_PASSWORD='a long password' tmp/main

It listens on `HOST` and `PORT` (127.0.0.1:8080), and keeps its data in the folder `DATA` (data/).

Starting it again with a new `ADMIN_PASSWORD` doesn't replace the old one. To change a password, use
`POST /password`. `GET /healthz` says `ok` whenever the server is running, even if nothing can be
saved, as when the disk is full.

## An example

In another shell, sign in and ask which school year it is. The replies that matter are shown as
comments, as they were in school year 2027, with line breaks added.

    TOKEN=$(curl -s 127.0.0.1:8080/login --json '{"name":"ada","password":"a long password"}' |
      sed 's/.*"token":"\([^"]*\)".*/\1/')
    api() { curl -s -X "$1" "127.0.0.1:8080$2" -H "Authorization: Bearer $TOKEN" --json "$3"; echo; }
    YEAR=$(api GET /policy | sed 's/.*"school_year":\([0-9]*\).*/\1/')

Record a school with four students, of whom the last two start next year.

    api PUT /schools/north '{"title":"North High"}'
    api POST /schools/north/students '{"students":[
      {"number":"1001","graduation_year":'$YEAR'},
      {"number":"1002","graduation_year":'$((YEAR + 3))'},
      {"number":"1003","entry_year":'$((YEAR + 1))',"graduation_year":'$((YEAR + 4))'},
      {"number":"1004","entry_year":'$((YEAR + 1))',"graduation_year":'$((YEAR + 4))'}]}'

Record one older laptop and two newer ones, and install today's software on the first two.

    api PUT /models/acer-c734 '{"support_ends":"'$((YEAR + 1))'-06-30"}'
    api PUT /models/acer-c736 '{"support_ends":"'$((YEAR + 6))'-06-30"}'
    api POST /laptops '{"model":"acer-c734","tags":["L-1"]}'
    api POST /laptops '{"model":"acer-c736","tags":["L-2","L-3"]}'
    api PUT /images/v1 '{"released":"'$(date -u +%F)'"}'
    api POST /images/v1/installations '{"tags":["L-1","L-2"]}'

Hand them out. The older laptop goes to the student who graduates this summer.

    api POST /schools/north/assignments
    # {"assigned":[
    #   {"student":"1001","tag":"L-1","first_year":2027,"last_year":2027,"lasts_until_graduation":true},
    #   {"student":"1002","tag":"L-2","first_year":2027,"last_year":2030,"lasts_until_graduation":true}
    # ],"waiting":0,"has_more":false}

That laptop is on this summer's collection list, and the spare still needs its software.

    api GET /schools/north/collections/$YEAR
    # {"laptops":[{"student":"1001","tag":"L-1","reason":"graduation","is_overdue":false}]}

    api GET /reinstalls
    # {"spares":[{"tag":"L-3","model":"acer-c736","stale":"no_software"}]}

Next year's plan gives those two to the new students.

    api GET "/plan?school_year=$((YEAR + 1))"
    # {"students":[
    #   {"student":"1003","school":"north","tag":"L-3","lasts_until_graduation":true,"reinstall":true},
    #   {"student":"1004","school":"north","tag":"L-1","lasts_until_graduation":false,
    #     "reinstall":false,"collect_from":"1001"}
    # ],"needed":2,"waiting":0}

The older one lasts only through that year, so the forecast says to buy one for the year after.

    api GET "/purchases?years=3"
    # {"years":[
    #   {"school_year":2027,"students":2,"laptops":3,"doubtful":0,"purchases":0},
    #   {"school_year":2028,"students":3,"laptops":3,"doubtful":0,"purchases":0},
    #   {"school_year":2029,"students":3,"laptops":2,"doubtful":0,"purchases":1}
    # ]}

## Terms

- A **school year** is named by the year in which it ends, on June 30. The next begins a day later.
- A spare is **stale** if it has no software, or its image is withdrawn or over 180 days old.
- A spare is **ready** if it isn't stale, its battery wear is at most 30%, and its support lasts
  through the last day of this school year.
- A laptop that isn't retired is **doubtful** if it's in repair, its battery wear is over that limit
  (even if it's issued), or its holder has left or graduated. Stale software doesn't make it so.
- A student who hasn't left is a **newcomer** before their `entry_year`, which can't be after their
  `graduation_year`. They attend no earlier year, and the forecast leaves out any laptop that they
  hold until then.

An admin can change that date and both numbers.

## Routes

Send the `token` from `POST /login` as a bearer token, as the example does. An admin may use every
route. Technicians may also read what an office can, at any school.

| Who | Route | Body, query or reply |
|-|-|-|
| Anyone | `POST /login`, `GET /healthz` | `name`, `password` |
| All staff | `POST /password`, `POST /logout` | `old_password`, `new_password` |
| All staff | `GET /policy`, `GET /schools` | |
| Admin | `POST /staff`, `GET /staff`, `DELETE /staff/:id` | `name`, `password`, and `role`: `technician`, or `office` with a `school` |
| Admin | `PUT /schools/:school` | `title` |
| Admin | `PATCH /policy` | Any of `year_end` (`month`, `day`), `max_software_age_days`, `max_battery_wear` |
| Office | `POST /schools/:school/students` | `students`, each with `number`, `graduation_year` and optionally `entry_year` and `has_left` |
| Office | `GET /schools/:school/students` | Paged |
| Office | `DELETE /schools/:school/students/:number` | |
| Office | `POST /schools/:school/transfers` | `to`, another school, and `students`, the numbers to send there |
| Office | `GET /schools/:school/collections/:year` | What to collect that summer, with a `reason`: `graduation`, `support_ends`, `left`, or else from this summer on `battery_worn`, or else `enters_later` |
| Technician | `PUT /models/:model`, `GET /models` | `support_ends`, the last day of updates |
| Technician | `PUT /images/:image`, `GET /images` | `released`. Give each release its own name |
| Technician | `POST /images/:image/installations` | `tags` |
| Technician | `POST /images/:image/withdrawal` | |
| Technician | `POST /laptops` | `model`, `tags` and optionally `battery_wear` |
| Technician | `GET /laptops`, `GET /laptops/:tag` | Paged, with an optional `?status=` |
| Technician | `PATCH /laptops/:tag` | Any of `model`, `battery_wear`, and `status`: `spare`, `in_repair` or `retired` |
| Technician | `POST /students/:number/assignment` | `?school_year=` may name next year. It takes no body, or `{}`. A 409 is `not_attending`, `has_laptop` or `none_ready` |
| Technician | `POST /schools/:school/assignments` | Serves everyone who has no laptop, with the same query and body. Repeat while `has_more` |
| Technician | `POST /assignments` | The same for all schools, in one queue. Each assignment also has its `school` |
| Technician | `POST /laptops/:tag/return` | `student`, and a `status` if it isn't to be a spare |
| Technician | `GET /counts` | Issued, spare, in repair, retired and the total |
| Technician | `GET /reinstalls` | The stale spares, paged. `?by=DATE` looks ahead |
| Technician | `GET /reinstalls/issued` | The issued `laptops` whose image is withdrawn, paged, each with `tag`, `image`, `student` and `school`. Their loans stand |
| Technician | `GET /plan` | Who will get which laptop, paged. It takes `?school_year=`, `&school=` and `&by=DATE` |
| Technician | `GET /purchases` | `?years=5` to look ahead, `&life=5` years for a new laptop, `&enrollment=recorded` or `steady`, `&doubtful=counted` or `left_out` |

### Requests and errors

An error is `{"error", "message"}`, with a `field` if one is at fault. A write, or a read that takes
a query, gives 400 `unknown_name` for a query's name that it doesn't know, with that name as the
`field`. A write that takes no body gives 400 for any but `{}`. The routes for signing in and out,
passwords and staff make neither check.

A paged list takes `?limit=` (100 by default), and `?from=` with the previous page's `next`. A
`from` that isn't such a cursor gives the first page, so don't send a tag or a student number there.

Send an `Idempotency-Key` header to retry a write safely. A batch or a page has at most 1,000 items,
and a district at most 200,000 laptops and 200,000 students.

### Rolls

A student's number is unique in the district. Posting to a roll replaces the listed students'
details, and leaves the others. But if `has_left` is missing or null, a student who's already on
that roll keeps the recorded value. For one who's new or is taken over from another school, it means
false.

An office can take over a student who has left another school or graduated, by posting them to its
own roll. It doesn't need that school's consent, and any laptop goes with them. If they hold one, an
entry that lists them as left, graduated or a newcomer gets 409 `has_laptop`. Posting any other
student of another school gets 409 `enrolled_elsewhere`.

A transfer moves students to the other school's roll at once, with their details and any laptop,
which that school then collects. It gives 400 for a `to` that's unknown or is this school, and for a
number that isn't on this roll or is listed again. A student who holds a laptop and has left, has
graduated or is a newcomer gets 409 `has_laptop`. The `field` says which, as in `students[1]`, and
if anything is refused, nobody moves.

An office has two limits, and gets 409 `roll_full` past either. An admin isn't held to them.

- **Enrolling.** A post is refused if it adds someone to the roll, and leaves more than 50,000 who
  count. Former students count. One who was sent to the school doesn't, until they're posted to its
  roll, unless they're back at the school that first sent them.
- **Sending.** A transfer is refused past 50,000 students that the school has sent on, and that
  haven't since been sent back, posted to a roll or deleted. NOTES.md has the finer rules.

### Software

Save an image for each release, and record the laptops that it's installed on. A spare goes stale by
itself as its image ages, and at once if the image is withdrawn. It isn't lent until it has a fresh
one. A withdrawal doesn't end a loan, so the issued laptops that have that image are listed apart.

While any laptop has an image, whatever its status, saving the image with a later date gets 409
`installed_earlier`. The same date or an earlier one is accepted. To correct a date that's too
early, save the image under a new name, and record the installations again.

### Loans

An assignment gives a student the ready laptop that expires soonest, out of those that last until
they graduate. If none lasts that long, they get the soonest to expire that lasts the school year,
and swap it in a later summer. A handout does that for everyone in a school or in the district who
attends and has no laptop. It serves those who graduate soonest first, so the youngest wait in a
shortage.

Only a return frees a laptop, and it has to name the holder. Until then the student can't be deleted
or get another, even for next year. Send a return with an `Idempotency-Key`, since one that's
repeated without it also ends a later loan of that laptop to that student.

A loan is judged when it's made. A later correction to a support date, a laptop's model, the year's
end or the student's entry year is accepted. If support is cut short, the loan shrinks to the school
years that are still covered, and the collection list calls the laptop back.

### The summer

A school's collection list for a summer has the laptops that its students can't keep for all of the
next year, including any that were due earlier and are still out. A laptop is overdue if its student
has left or graduated, or its support doesn't cover this school year.

A worn laptop is listed from this summer on. Once a school year has ended, one that's only worn
moves to the next summer's list. So from July 1, 2027, an office finds it on the list for 2028, and
no longer on the one for 2027.

A laptop whose holder enters after next school year, judged today, is on their school's list for any
summer. That alone doesn't make it overdue or doubtful, and they hold it until it's returned.

The plan changes and reserves nothing. Its `students` are all who attend the year and hold no laptop,
or one that's worn or won't last it. It shares out the laptops that last the year and aren't
doubtful: spares, even stale ones, and those whose holders graduate before it. Return and reinstall
them as it says, and `POST /assignments` gives each student the planned one.

| Field | What it says |
|-|-|
| `student`, `school` | Who needs a laptop |
| `returns` | The laptop that they hold, if any |
| `tag`, `lasts_until_graduation` | The laptop that they'll get, if one is found |
| `reinstall` | Whether it would be stale as a spare, today or on the `by` date |
| `collect_from` | The student who holds it, if it's issued |

Every page has the totals `needed` (all who are listed) and `waiting` (those with no `tag`).
`?school=` narrows the list and the totals, and never changes who gets what.

### Purchases

Each year of the forecast has its `students`, the `laptops` whose support lasts it, how many of
those are `doubtful`, and the `purchases`. With `doubtful=left_out`, the doubtful ones are taken out
of `laptops`, and the purchases are worked out from the rest. With `enrollment=steady`, `students`
is the highest recorded count from this year through that one.

## What an office can learn of other schools

An office sees only its own roll and collection list, apart from these:

- `enrolled_elsewhere` tells it that a number attends some other school this year, or is a newcomer
  there. It can try any number, and can try again to learn when that stops. It isn't told the school,
  the years of entry and graduation, or the laptop.
- It can take over any student who has left or graduated. It then sees the tag of any laptop that
  they still hold, and when that's due. Their old school sees them go from its roll, and the laptop
  from its collection list.
- If it lists such a student as left, graduated or a newcomer, `has_laptop` tells it that they still
  hold one.
- It can send its own students to any school, without that school's consent. That school sees them
  as it does its own, and isn't told who sent them. Near either of its limits, the sender can tell
  how many have since been posted to a roll or deleted.
- Spares and the limit of 200,000 students are shared. So the laptops that its students get hint at
  what others have taken, and in a full district it can tell a former student's number from a new
  one.

## What's proved

`stet prove` checks the proofs, which cover every input, and `stet test` runs the tests, which try
some. All three of the rules in SPEC.md are proved.

1. **No laptop is assigned for a school year that outlasts its support.** No route can make such a
   loan. If a support date is corrected later, it's the collection list that calls the laptop back.
2. **Among ready laptops that last until graduation, the one expiring soonest is chosen.** No route
   can pass over such a laptop for one that expires later, or that doesn't last. Which is chosen of
   two that expire on the same day is only tested.
3. **Every laptop is counted exactly once.** No route can remove a laptop from the records, and the
   counts of those that are issued, spare, in repair and retired add up to all of them.

The proofs trust the store, the clock and the sign-in, and don't rule out a panic. They go by what's
recorded. That support dates, battery wear, images, installations, withdrawals, the policy and each
office's school are recorded as they were sent is only tested.

### For every route that changes data

These cover any route that's added later, too.

- A new loan is of a ready spare, for a school year that isn't over, that its support covers and
  that its student attends. So none is for a year before their entry year.
- If a ready spare that's left would last until the student's graduation, so does the one that's
  lent, and it expires no later.
- No student gets a second laptop, or one that another student holds.
- No laptop is removed from the records, and nor is a student who holds one.
- The only students that an office changes are its own, and former ones that it takes over. Those
  that it sends to another school are its own, and keep their details.
- An office can't add anyone to its roll past its limit, or go past its limit on sending. It makes
  no student count toward another school's limit on enrolling, unless that school sent them. That
  each limit is 50,000, that the count it's compared with misses no student, and that `roll_full` is
  given only at the limit, is only tested.
- A student who holds a laptop moves only to a school that lists them as attending this year.
- A laptop's software that's stale on any day, past or future, stays so until another image is
  recorded on it or the age limit changes. So no change to an image's release date makes it fresh.

All but the choice of laptop and the rule on stale software are also checked on every change. That
an office changes nothing but students is checked there too, and isn't proved.

These rules judge a loan when it's made, and don't cover a later correction to its dates or years.

### For the functions behind the replies

That the routes pass these functions the right caller, school, year and date (including `by`), and
turn their answers into JSON and error codes, is only tested. So is that the pages of a list miss
nothing.

**Loans**

- Each date is put in the right school year, wherever the year's end is set.
- An assignment for this year or the next succeeds exactly when the student attends that year, holds
  no laptop, and a ready one would last it. Each of `not_attending`, `has_laptop` and `none_ready` is
  given only when it's true.
- If no laptop lasts until graduation, the choice is the soonest to expire that lasts the year.
- An assignment's `last_year` is the last school year that both the student and the support last in
  full, and `lasts_until_graduation` says whether the support covers their final year.
- Each loan that a handout lists is recorded. A school's handout lists only its own students, and
  the district's names each one's school. That a handout makes no other loans is only tested.
- If a handout passes over a student who needs a laptop, it says that some are waiting, and lists
  nobody who graduates later. The exact number `waiting` is only tested.
- A handout leaves students waiting only if no laptop that's left would do, or if it says
  `has_more`. It says that only after a full batch.
- A return succeeds exactly when it names the holder. It gives that laptop the status that was asked
  for, and changes no other.

**Rolls and transfers**

- The permission check lets an office in at its own school and no other, and a page of a roll has
  only that school's students.
- A roll that's accepted is saved with each `entry_year`, `graduation_year` and `has_left` as sent.
  With no `has_left`, a leaver on that roll stays one, and anyone else hasn't left. So a post brings
  back a leaver on its roll only if their entry has `has_left` false. That a missing or null field
  is read as no `has_left` is only tested.
- `enrolled_elsewhere` tells an office only that the number attends another school, or is a newcomer
  there.
- Apart from permission and the limit on sending, a transfer is accepted exactly when `to` is another
  recorded school, each number is on this roll and listed once, and each who holds a laptop attends
  this year. If it's refused, nobody moves. A refusal's `field` is only tested.
- A transfer moves its students with their details, and changes no other student, no laptop and no
  other record. That the counts and the forecast then answer as before is only tested.

**Counts and lists**

- A laptop is shown as ready exactly when it is, and as stale exactly when it's a stale spare.
- Each of the four counts is the number of laptops with that status, and they add up to all of them.
- A summer's collection list has each laptop that one of the school's students can't keep for all of
  the next year, each whose holder enters after next school year, and from this summer on, each
  that's worn. It has each once, and no others. Its `reason` and `is_overdue` are right.
- The reinstall list has every stale spare and nothing else, each with a true reason. No `by` date
  hides one that's stale today.
- The list of issued laptops to reinstall has every one whose image is withdrawn and no other, each
  with its image, its holder and their school.

**The forecast and the plan.** Where these compare laptops with the students who need them, they
take as given that no student holds two.

- For each year, the forecast counts the students who attend, or with `steady`, the most so far.
- It counts the laptops that last the year and aren't retired or held by someone who's still a
  newcomer then. It also counts the doubtful ones among them, which `left_out` takes away.
- A year's purchases, with the earlier ones that still last, make up any shortage, and none is bought
  that the year doesn't need.
- With `left_out`, this year's purchases and the spares that need at most a reinstall are enough for
  every attending student who has no laptop. So if it says to buy none, each can be given one. That
  reinstalling the listed spares and running the handouts then serves them all is only tested.
- The plan takes each student who needs a laptop once, and nobody else, soonest to graduate first.
  Each gets the soonest to expire that lasts until graduation, or else that lasts the year, until the
  laptops run out. No laptop is planned twice. That the reply shows each student with the laptop that
  was chosen for them is only tested.
- A line's `returns`, `lasts_until_graduation`, `reinstall` and `collect_from` are true of its
  student and its `tag`.
- The plan's `needed` is right for the district and for each school. The district's `waiting` is
  that year's `students` less its `laptops`, but never below 0, in the forecast with `left_out` and
  recorded enrollment. A school's `waiting` is only tested.

### What else is only tested

- Who may use each route, and ties between laptops or students.
- That an image's date is accepted if it's no later than before, or if no laptop has the image.
- That loans and transfers survive crashes and requests at the same time.
- That the district's handout follows the plan, by carrying plans out in generated districts.
- That a query's unknown names and an assignment's body are refused, with generated requests. Other
  writes' bodies are tested by examples.
- That an office learns no more than is listed above, by comparing its replies in districts that
  differ only in other schools' students.

The server is also run with the largest district, and compared with a plain model of its rules as
years pass, the policy changes, and students enter, leave, move or are sent between two schools.
