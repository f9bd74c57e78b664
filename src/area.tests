import ./samples { area_at }

test "an area prints as the path that it was read from" {
  path = each("lk", "lk.ratnapura", "lk.ratnapura.elapatha", "lk.ratnapura.elapatha.niriella")
  expect "{area_at(path)}" == path
}

test "a path has one spelling, and goes no deeper than a village" {
  expect Area.read(each("", "ratnapura", "lk.", "lk..a", "lk.Ratnapura", "lk.a.b.c.d")) is none
}

test "an area covers itself and the places inside it, and nothing else" {
  division = area_at("lk.a.b")
  expect division.covers(area_at(each("lk.a.b", "lk.a.b.c")))
  expect not division.covers(area_at(each("lk", "lk.a", "lk.a.bb", "lk.a.c.b", "lk.c.b", "lk.b")))
}

test "each area's parent is one level up" {
  expect area_at("lk.a.b.c").parent() == area_at("lk.a.b")
  expect area_at("lk.a.b").parent() == area_at("lk.a")
  expect area_at("lk.a").parent() == area_at("lk")
  expect area_at("lk").parent() is none
}
