// Courses that the tests share.
import time
import ./course { Course }

pub const header = "topic,prerequisites,half_life_days,taught_on\n"

// Makes a course from a sheet's rows, for a term that starts on 4 January 2027.
pub fn course_of(rows: Str, days: Int = 30) -> Course {
  start = time.Date.read("2027-01-04") else panic("that's a date")
  course.read(header + rows, start, start.plus_days(days) else panic("the term is short"))
}
