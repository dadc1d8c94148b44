// Whether a laptop is fit to hand to a student. This is worked out from the date whenever it's
// needed, so there's no stored mark that could fall behind.
import time { Date }
import ./state { Image, Laptop, Policy, State }

pub type Staleness = no_software | withdrawn | aged

// Returns why a laptop with this image needs reinstalling on `day`, or none if it's fresh.
pub fn staleness(policy: Policy, installed: Image?, day: Date) -> Staleness? {
  image = installed else return :no_software
  if image.is_withdrawn { return :withdrawn }
  if time.days_between(image.released, day) > policy.max_software_age_days { :aged } else { none }
}

// Returns the last day before the image is too old, or none if that's after the year 9999.
pub fn fresh_through(policy: Policy, image: Image) -> Date? {
  image.released.plus_days(policy.max_software_age_days)
}

// Returns the day on which to judge the spares, for a query whose `by` looks ahead to that date.
pub fn day_to_judge(by: Date?, today: Date) -> Date {
  if by is some(day) and time.days_between(today, day) > 0 { day } else { today }
}

// Whatever date is asked for, a spare is due exactly if it's stale today or on that date.
pub proof fn no_date_hides_a_stale_spare(by: Date?, state: State, laptop: Laptop, today: Date) {
  claim is_fresh(state, laptop, day_to_judge(by, today))
    == (is_fresh(state, laptop, today) and is_fresh(state, laptop, by else today))
}

// What keeps a laptop from being handed out, and wouldn't be cured by reinstalling.
pub type Defect = support_too_short | battery_worn

pub fn defect(state: State, laptop: Laptop, today: Date) -> Defect? {
  if state.last_full_year(laptop) < state.school_year_of(today) { return :support_too_short }

  if state.is_worn(laptop) { :battery_worn } else { none }
}

pub fn is_ready(state: State, laptop: Laptop, today: Date) -> Bool {
  claim result == meets_standard(state, laptop, today)

  // A laptop that no longer gets updates is never ready.
  claim if result {
    state.models.row(laptop.model) is some(model) and today <= model.support_ends
  }

  laptop.status is :spare
    and defect(state, laptop, today) is none
    and staleness(state.policy, state.image_on(laptop), today) is none
}

// What "ready" means in the claims. It reads the rows itself, so keep it apart from the code.
pub spec fn meets_standard(state: State, laptop: Laptop, today: Date) -> Bool {
  is_ready_if_fresh(state, laptop, today) and is_fresh(state, laptop, today)
}

pub spec fn is_ready_if_fresh(state: State, laptop: Laptop, today: Date) -> Bool {
  laptop.status is :spare
    and laptop.battery_wear <= state.policy.max_battery_wear
    and state.models.row(laptop.model) is some(model)
    and state.policy.year_end.current_year_ends_by(today, model.support_ends)
}

pub spec fn is_fresh(state: State, laptop: Laptop, day: Date) -> Bool {
  laptop.software is some(installation)
    and state.images.row(installation.image) is some(image)
    and not image.is_withdrawn
    and time.days_between(image.released, day) <= state.policy.max_software_age_days
}

pub spec fn Staleness.is_true_of(self, state: State, laptop: Laptop, day: Date) -> Bool {
  installation = laptop.software else return self is :no_software
  image = state.images.row(installation.image) else return false
  match self {
    :no_software => false
    :withdrawn => image.is_withdrawn
    :aged => time.days_between(image.released, day) > state.policy.max_software_age_days
  }
}

// Whatever software a laptop has after a change is stale on each day that it would have been before
// it. So only a reinstall or a new age limit can make a laptop fresh, or keep it fresh for longer.
pub spec fn stale_software_stays_stale(before: State, after: State) -> Bool {
  after.policy.max_software_age_days != before.policy.max_software_age_days or every tag: Text {
    every day: Date {
      if after.laptops.row(tag) is some(laptop)
          and (Staleness.aged.is_true_of(before, laptop, day)
            or Staleness.withdrawn.is_true_of(before, laptop, day)) {
        not is_fresh(after, laptop, day)
      }
    }
  }
}

// Whether the laptop may never serve a student again. Stale software doesn't count, since a
// reinstall is sure to cure it.
pub fn is_doubtful(state: State, laptop: Laptop, holder: state.Student?, this_year: Int) -> Bool {
  proved require state.is_holder_of(holder, laptop)
  claim result == is_in_doubt(state, laptop, this_year)

  laptop.status is :in_repair
    or state.is_worn(laptop)
    or (holder is some(student) and not student.stays_for(this_year))
}

pub spec fn is_in_doubt(state: State, laptop: Laptop, this_year: Int) -> Bool {
  laptop.status is :in_repair
    or laptop.battery_wear > state.policy.max_battery_wear
    or (laptop.loan is some(loan) and not state.is_enrolled(loan.student, this_year))
}
