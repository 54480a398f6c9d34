import ./phone_model
import ./fixtures { course_of, usual_service, usual_setup, with_access }
import ./term

type Days = Int where 1 <= it <= 120

test "the limit is one that the plain model allows" (days: Days, access: [Percent; 2]) {
  [least, most] = access.sorted() else panic("there are two")
  expect phone_model.allowed_limits(days, least, most).has(quarter_limit(days, least, most))
}

test "so it is when the phone is hardly ever there, or hardly ever away" {
  days = each(1, 2, 30, 400)
  (least, most) = each((0, 0), (0, 1), (1, 1), (0, 100), (99, 99), (99, 100), (100, 100))
  expect phone_model.allowed_limits(days, least, most).has(quarter_limit(days, least, most))
}

test "in the longest term, the limit is a quarter of the way up the range of access" {
  // So many evenings leave next to nothing to chance.
  expect 0.292 <= F64(quarter_limit(3_652_058, 10, 90)) / 3_652_058.0 <= 0.308
}

// This is what notices if pupils come to be invented in some other way.
test "the share within each limit is that of the pupils who are really invented" {
  (days, least_access, most_access) = each((3, 0, 100), (12, 10, 90), (40, 20, 20), (40, 85, 100))
  setup = with_access(usual_setup(course_of("A,,9,\n", days)), least_access, most_access)
  service = usual_service(0)
  evenings = List.filled_by(10_000, at => term.run(setup, service, :fixed, at + 1).phone_evenings())
  for limit in 0..days {
    // Two points is at least four standard errors.
    invented = F64(evenings.count(count => count <= limit)) / F64(evenings.size)
    expect (share_within(limit, days, least_access, most_access) - invented).abs() < 0.02
  }
}
