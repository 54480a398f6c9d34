// The headings and the forms of figures that the report, the table of plans and the diary share.
import unicode
import ./comparison { Members }
import ./course { Course }
import ./percentages { points }

pub fn term_summary(course: Course) -> Text {
  "{course.topics.size.with_noun("topic")}, {course.days.with_noun("day")} from {course.start} "
    + "to the exam on {course.date(course.days)}"
}

pub fn everyone_heading(members: Members) -> Text {
  "Everyone: {members.pupils.with_noun("pupil")} ({mean_evenings(members)})\n"
}

pub fn least_access_heading(members: Members, evenings_limit: Int) -> Text {
  "Least phone access: {members.pupils.with_noun("pupil")}, "
    + "with the phone on at most {evenings_limit.with_noun("evening")} ({mean_evenings(members)})\n"
}

fn mean_evenings(members: Members) -> Text {
  "{mean(members.phone_evenings, members.pupils)} phone evenings on average"
}

// The first row names the columns. Every column but the first is aligned to the right.
pub fn format_figures(rows: [List<Text>]) -> Text {
  alignments =
    List<unicode.Align>.filled_by(rows[0].size, at => if at == 0 { :left } else { :right })
  unicode.format_table(rows, alignments)
}

pub fn mean(total: Int, pupils: Int) -> Text { (F64(total) / F64(pupils)).to_fixed(1) }

pub fn percent(share: F64) -> Text { "{points(share)}%" }
