// The buses in the field, in the order that they're offered, and how each one counts time.

pub table Bus | title: Str   | step_ms: Int | phrase_ms: Int {
  school      | "School bus" | 160          | 2560
  church      | "Church bus" | 170          | 3060
  tour        | "Tour bus"   | 150          | 2100
}
