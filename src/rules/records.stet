// The stored rules on records: they stay, and whatever one of them names is recorded.
import ../state { State }

pub fn models_stay(before: State, after: State) -> Bool {
  after.models.all_changes(before.models, (_, _, model) => model is not none)
}

pub fn schools_stay(before: State, after: State) -> Bool {
  after.schools.all_changes(before.schools, (_, _, school) => school is not none)
}

pub fn office_has_school(before: State, after: State) -> Bool {
  after.offices.all_new_values(before.offices, school => school, id => after.schools.has(id))
}

pub fn laptops_stay(before: State, after: State) -> Bool {
  after.laptops.all_changes(before.laptops, (_, _, laptop) => laptop is not none)
}

pub fn laptop_has_model(before: State, after: State) -> Bool {
  after.laptops.all_new_values(before.laptops, laptop => laptop.model, id => after.models.has(id))
}

pub fn images_stay(before: State, after: State) -> Bool {
  after.images.all_changes(before.images, (_, old_image, new_image) => {
    new_image is some(image) and (image.is_withdrawn or old_image?.is_withdrawn != true)
  })
}

pub fn laptop_has_image(before: State, after: State) -> Bool {
  after.laptops.all_new_values(
    before.laptops,
    laptop => laptop.software,
    software => {
      if software is some(installation) { after.images.has(installation.image) } else { true }
    },
  )
}

pub fn student_has_school(before: State, after: State) -> Bool {
  after.students.all_new_values(before.students, it => it.school, id => after.schools.has(id))
}
