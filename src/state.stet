// The stored data, and the rules that every change to it has to pass.
import json { Json }
import time { Date }
import server/saved_state { Tx }
import server/store
import ./calendar { Year, YearEnd }
import ./matching
import ./readiness
import ./room
import ./rules/loans
import ./rules/offices
import ./rules/records

// The share of a battery's original capacity that's gone, in percent.
pub type Wear = Int where 0 <= it <= 100

pub type Days = Int where it >= 0

pub data Policy {
  year_end: YearEnd = YearEnd { month: 6, day: 30 },
  max_software_age_days: Days = 180,
  max_battery_wear: Wear = 30,
}

pub Policy is Json

// `support_ends` is the last day on which the model gets security updates.
pub data Model { support_ends: Date }

// A release of the software that technicians install.
pub data Image { released: Date, is_withdrawn: Bool = false }
pub data Installation { image: Text, date: Date }

pub type Status = issued | spare | in_repair | retired

// A loan's last year isn't stored, so that it follows any correction to a support date, a
// graduation year or the calendar.
pub data Loan { student: Text, first_year: Year }

pub data Laptop {
  model: Text,
  battery_wear: Wear,
  software: Installation? = none,
  status: Status = :spare,
  loan: Loan? = none,
} where (status is :issued) == (loan is not none)

pub data LaptopIndexes { status: store.Index<Text>, holder: store.Index<Text> }

pub LaptopIndexes is store.Indexes<Text, Laptop> {
  fn add_keys(edit self, _tag: Text, laptop: Laptop) {
    @status.add(laptop.status.name)
    if laptop.loan is some(loan) { @holder.add_unique(loan.student) }
  }
}

pub type Title = Text where 1 <= it.char_count() <= 200
pub data School { title: Title }

// `has_left` is for a student who goes before graduating. One who hasn't left is a newcomer until
// their `entry_year` begins. `sent_by` is only there for the limits that room.stet explains.
pub data Student {
  school: Text,
  graduation_year: Year,
  has_left: Bool = false,
  entry_year: Year? = none,
  sent_by: Text? = none,
} where (entry_year else graduation_year) <= graduation_year

pub fn Student.attends(self, school_year: Int) -> Bool {
  claim result == @is_present_in(school_year)

  @stays_for(school_year) and (@entry_year else school_year) <= school_year
}

// Whether the student attends this school year, or is still to come.
pub fn Student.stays_for(self, school_year: Int) -> Bool {
  claim result == not @is_gone_by(school_year)

  not @has_left and school_year <= @graduation_year
}

pub spec fn Student.is_present_in(self, school_year: Int) -> Bool {
  not @is_gone_by(school_year) and not @is_newcomer_in(school_year)
}

pub spec fn Student.is_newcomer_in(self, school_year: Int) -> Bool {
  not @has_left and @entry_year is some(first_year) and school_year < first_year
}

// Whether the student has left, or graduates before this school year begins.
pub spec fn Student.is_gone_by(self, school_year: Int) -> Bool {
  @has_left or @graduation_year < school_year
}

// Returns the school whose limit on enrolling the student counts toward, if any. It's here and not
// in room.stet because it defines a stored index, of which saved/ has a record.
pub fn Student.counted_at(self) -> Text? {
  if @sent_by is none { @school } else { none }
}

pub data StudentIndexes {
  school: store.Index<Text>,
  counted_at: store.Index<Text>,
  sent_by: store.Index<Text>,
}

pub StudentIndexes is store.Indexes<Text, Student> {
  fn add_keys(edit self, _number: Text, student: Student) {
    @school.add(student.school)
    if student.counted_at() is some(school) { @counted_at.add(school) }
    if student.sent_by is some(sender) { @sent_by.add(sender) }
  }
}

pub type State {
  pub policy: Policy = Policy {},
  pub models: store.Table<Text, Model> = store.Table.new(max_rows: 10_000),
  pub schools: store.Table<Text, School> = store.Table.new(max_rows: 10_000),
  pub offices: store.Table<Text, Text> = store.Table(),  // each office account's school
  pub laptops: store.Table<Text, Laptop, store.InMemory, LaptopIndexes> =
    store.Table.new(max_rows: 200_000),
  pub images: store.Table<Text, Image> = store.Table.new(max_rows: 10_000),
  pub students: store.Table<Text, Student, store.InMemory, StudentIndexes> =
    store.Table.new(max_rows: 200_000),
}

pub State is store.Tables

pub const database = saved_state.Database<State>.new()

// Returns the school year that the date is in, which is the first that isn't over by then.
pub fn State.school_year_of(self, date: Date) -> Int {
  claim every year: Int { (year < result) == @policy.year_end.ends_before(year, date) }

  @policy.year_end.year_of(date)
}

pub fn State.support_ends(self, laptop: Laptop) -> Date {
  model = @models.get(laptop.model) else panic("a laptop's model is recorded")
  model.support_ends
}

// Returns the last school year that the laptop's support covers in full.
pub fn State.last_full_year(self, laptop: Laptop) -> Int {
  @policy.year_end.last_full_year(@support_ends(laptop))
}

// Whether the laptop gets updates through the last day of this school year.
pub spec fn State.supports(self, laptop: Laptop, school_year: Int) -> Bool {
  @models.row(laptop.model) is some(model)
    and @policy.year_end.ends_by(school_year, model.support_ends)
}

// Whether both the student and the laptop's support last the whole of this school year.
pub spec fn State.may_keep(self, student: Student, laptop: Laptop, school_year: Int) -> Bool {
  not student.is_gone_by(school_year) and @supports(laptop, school_year)
}

pub fn State.is_worn(self, laptop: Laptop) -> Bool {
  laptop.battery_wear > @policy.max_battery_wear
}

pub fn State.image_on(self, laptop: Laptop) -> Image? {
  installation = try laptop.software
  some(@images.get(installation.image) else panic("an installed image is recorded"))
}

// Returns the laptop that a student holds, with its tag.
pub fn State.laptop_of(self, number: Str) -> (Text, Laptop)? {
  claim (result is not none) == @has_laptop(number)
  claim if result is some((tag, laptop)) {
    @laptops.row(tag) == some(laptop)
      and every other: Text { @holds(number, other) == (other == tag) }
  }

  @laptops.find(it => it.holder, number)
}

pub fn State.holder_of(self, laptop: Laptop) -> Student? {
  claim @is_holder_of(result, laptop)

  loan = try laptop.loan
  some(@students.get(loan.student) else panic("a laptop's holder is recorded"))
}

pub spec fn State.is_holder_of(self, holder: Student?, laptop: Laptop) -> Bool {
  loan = laptop.loan else return holder is none
  holder is not none and holder == @students.row(loan.student)
}

pub spec fn State.holds(self, number: Str, tag: Str) -> Bool {
  @laptops.row(tag)?.loan is some(loan) and loan.student == number
}

pub spec fn State.has_laptop(self, number: Str) -> Bool {
  any tag: Text { @holds(number, tag) }
}

pub spec fn State.nobody_holds_two(self) -> Bool {
  every number: Text {
    every tag: Text {
      every other: Text {
        if @holds(number, tag) and @holds(number, other) { tag == other }
      }
    }
  }
}

// Whether saving `student` under this number would move a laptop to the list of a school that its
// holder doesn't attend. Rule 8 in NOTES.md forbids that, both to a takeover and to a transfer.
pub spec fn State.strands_laptop(self, number: Str, student: Student, this_year: Int) -> Bool {
  @has_laptop(number)
    and @students.row(number)?.school != student.school
    and not student.is_present_in(this_year)
}

// A newcomer is enrolled, but isn't attending.
pub spec fn State.is_enrolled(self, number: Str, school_year: Int) -> Bool {
  @students.row(number) is some(student) and not student.is_gone_by(school_year)
}

pub spec fn State.is_attending(self, number: Str, school_year: Int) -> Bool {
  @students.row(number) is some(student) and student.is_present_in(school_year)
}

pub State is saved_state.Stored {
  keeps_members = true

  // Each rule is a function in src/rules/ or room.stet. Its `proved require` has to be in this
  // function, and not in a helper, for `stet prove` to ask it of every route.
  fn rules(before: State, after: State, edit tx: Tx) {
    today = time.date(tx.now)
    this_year = before.school_year_of(today)

    // Records
    models_stay = tx.keeps_rule("a model is never removed", records.models_stay(before, after))
    proved require models_stay

    schools_stay = tx.keeps_rule("a school is never removed", records.schools_stay(before, after))
    proved require schools_stay

    office_has_school = tx.keeps_rule(
      "an office belongs to a recorded school",
      records.office_has_school(before, after),
    )
    proved require office_has_school

    laptops_stay = tx.keeps_rule("a laptop is never removed", records.laptops_stay(before, after))
    proved require laptops_stay

    laptop_has_model =
      tx.keeps_rule("a laptop's model is recorded", records.laptop_has_model(before, after))
    proved require laptop_has_model

    images_stay = tx.keeps_rule(
      "an image is never removed, and a withdrawal is final",
      records.images_stay(before, after),
    )
    proved require images_stay

    laptop_has_image =
      tx.keeps_rule("an installed image is recorded", records.laptop_has_image(before, after))
    proved require laptop_has_image

    student_has_school = tx.keeps_rule(
      "a student belongs to a recorded school",
      records.student_has_school(before, after),
    )
    proved require student_has_school

    // Offices. The first is only checked, since a proof doesn't know which ranks a route lets in.
    tx.guard_rule(
      "an office changes nothing but students",
      offices.change_only_students(before, after, tx.user_id),
    )

    only_own_students = tx.keeps_rule(
      "an office changes only its own students",
      offices.change_only_their_own(before, after, tx.user_id, tx.role, this_year),
    )
    proved require only_own_students

    // An office's limits on room
    if before.offices.get(tx.user_id) is some(own) {
      others_keep_room = tx.keeps_rule(
        "an office uses up no other school's limit",
        room.leaves_others_their_room(before, after, own),
      )
      proved require others_keep_room

      within_enrolling = tx.keeps_rule(
        "an office adds nobody past its limit on enrolling",
        room.enrolls_within_limit(before, after, own),
      )
      proved require within_enrolling

      all_counted = tx.keeps_rule(
        "an office hides no student from its limits",
        room.keeps_students_counted(before, after, own),
      )
      proved require all_counted

      within_sending = tx.keeps_rule(
        "an office sends nobody past its limit on sending",
        room.sends_within_limit(before, after, own),
      )
      proved require within_sending
    }

    // Loans
    moves_to_attend = tx.keeps_rule(
      "a laptop moves only to a school that its holder attends",
      loans.moves_only_to_attend(before, after, this_year),
    )
    proved require moves_to_attend

    is_supported = tx.keeps_rule(
      "a laptop is issued only for a school year that it lasts",
      loans.is_supported(before, after, this_year),
    )
    proved require is_supported

    was_ready = tx.keeps_rule("only a ready spare is issued", loans.was_ready(before, after, today))
    proved require was_ready

    holder_is_on_roll =
      tx.keeps_rule("a laptop's holder is on a roll", loans.holder_is_on_roll(before, after))
    proved require holder_is_on_roll

    holder_attends = tx.keeps_rule(
      "a laptop is issued only for a year that its student attends",
      loans.holder_attends(before, after),
    )
    proved require holder_attends

    // These never run. The first two would read every laptop in each change, and the holders'
    // unique index checks the third. The `if` leaves out the tests that break a rule on purpose.
    if not tx.skips_proof {
      proved require readiness.stale_software_stays_stale(before, after)
      proved require matching.new_loans_are_best(before, after, today)
      proved require matching.nobody_gets_a_second(before, after)
    }
  }
}
