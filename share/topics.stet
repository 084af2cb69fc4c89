// The parts of a day, in the order that forms and sheets go through them.
pub table Topic | title: Str {
  mornings      | "Mornings"
  meals         | "Meals"
  days          | "Passing the day"
  care          | "Care and comfort"
  evenings      | "Evenings"
}
