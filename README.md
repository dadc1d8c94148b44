# Laptops That Last Until Graduation

An HTTP service for a school district. It matches each laptop's remaining security updates to a
student's remaining years, so that no machine has to be replaced midyear. It also lists what each
school collects in the summer, which spares need reinstalling and how many laptops to buy each year.

## Running it

    stet build
    ADMIN_NAME=ada ADMIN_PASSWORD='a long password' tmp/main

It listens on `HOST` and `PORT` (127.0.0.1:8080), and keeps its data in the folder `DATA` (data/).
In another shell:

    TOKEN=$(curl -s 127.0.0.1:8080/login --json '{"name":"ada","password":"a long password"}' |
      sed 's/.*"token":"\([^"]*\)".*/\1/')
    api() { curl -s -X "$1" "127.0.0.1:8080$2" -H "Authorization: Bearer $TOKEN" --json "$3"; echo; }

    api PUT /schools/north '{"title":"North High"}'
    api POST /schools/north/students '{"students":[{"number":"1001","graduation_year":2031}]}'
    api PUT /models/acer-c736 '{"support_ends":"2033-06-30"}'
    api POST /laptops '{"model":"acer-c736","tags":["L-1","L-2"]}'
    api PUT /images/v1 "{\"released\":\"$(date +%F)\"}"
    api POST /images/v1/installations '{"tags":["L-1"]}'
    api POST /students/1001/assignment
    api GET /schools/north/collections/2031
    api GET /reinstalls
    api GET /purchases

## Terms

- A **school year** is named by the year in which it ends, on June 30. The next begins a day later.
- A spare is **stale** if it has no software, or its image is withdrawn or over 180 days old.
- A spare is **ready** if it isn't stale, its battery wear is at most 30%, and its support lasts
  through the last day of this school year.

An admin can change that date and both numbers.

## Routes

An admin may use every route. Technicians may also read what an office can, at any school.

| Who | Route | Body, query or reply |
|-|-|-|
| Anyone | `POST /login`, `GET /healthz` | `name`, `password` |
| All staff | `POST /password`, `POST /logout` | `old_password`, `new_password` |
| All staff | `GET /policy`, `GET /schools` | |
| Admin | `POST /staff`, `GET /staff`, `DELETE /staff/:id` | `name`, `password`, and `role`: `technician`, or `office` with a `school` |
| Admin | `PUT /schools/:school` | `title` |
| Admin | `PATCH /policy` | Any of `year_end` (`month`, `day`), `max_software_age_days`, `max_battery_wear` |
| Office | `POST /schools/:school/students` | `students`, each with `number`, `graduation_year` and optionally `has_left` |
| Office | `GET /schools/:school/students` | Paged |
| Office | `DELETE /schools/:school/students/:number` | |
| Office | `GET /schools/:school/collections/:year` | What to collect that summer, with a `reason`: `graduation`, `support_ends` or `left` |
| Technician | `PUT /models/:model`, `GET /models` | `support_ends`, the last day of updates |
| Technician | `PUT /images/:image`, `GET /images` | `released` |
| Technician | `POST /images/:image/installations` | `tags` |
| Technician | `POST /images/:image/withdrawal` | |
| Technician | `POST /laptops` | `model`, `tags` and optionally `battery_wear` |
| Technician | `GET /laptops`, `GET /laptops/:tag` | Paged, with an optional `?status=` |
| Technician | `PATCH /laptops/:tag` | Any of `model`, `battery_wear`, and `status`: `spare`, `in_repair` or `retired` |
| Technician | `POST /students/:number/assignment` | `?school_year=` may name next year. A 409 is `not_attending`, `has_laptop` or `none_ready` |
| Technician | `POST /schools/:school/assignments` | Serves everyone who has no laptop, with the same query. Repeat while `has_more` |
| Technician | `POST /laptops/:tag/return` | `student`, and a `status` if it isn't to be a spare |
| Technician | `GET /counts` | Issued, spare, in repair, retired and the total |
| Technician | `GET /reinstalls` | The stale spares, paged. `?by=DATE` looks ahead |
| Technician | `GET /purchases` | `?years=5` to plan for, `&life=5` years for a new laptop, `&enrollment=recorded` or `steady` |

A paged list takes `?limit=` (100 by default), and `?from=` with the previous page's `next`. An
error is `{"error", "message"}`, with a `field` if one is at fault. Send an `Idempotency-Key` header
to retry a write safely. A batch or a page has at most 1,000 items, and a district at most 200,000
laptops and 200,000 students. NOTES.md has the finer rules.

## What's proved

The proofs trust the store. They take the student, the year and today's date as given, so the routes
that supply those and write the replies are only tested.

- The laptop that's assigned was ready, and its support lasts through that school year's last day.
- If any ready laptop lasts until the student's graduation, so does the chosen one, and none of
  those expires sooner.
- Nobody is told that there's no laptop while a ready one would last the year.
- Each of the four counts is the number of laptops with that status, and they add up to all of them.
- A held laptop is judged fit to stay out over a summer exactly when its student and its support
  both last the next year. Finding a school's held laptops is only tested.
- The purchases cover each year's shortfall, and none is bought that the year doesn't need. Counting
  the students and laptops behind the shortfall is only tested.

**Checked on every change:** no student holds two laptops, no laptop is removed from the records, an
office changes only its own roll, and a new loan is of a ready spare that lasts the year.

**Only tested:** who may use each route, which students may get a laptop, ties, the choice when none
lasts until graduation, the order of a school's handout, the reinstall list, and that loans survive
crashes and requests at the same time. The server is also compared with a plain model of its rules,
and run with the largest district.
