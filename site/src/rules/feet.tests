import ./vector { xy }

const inner = Perch { blade: 0, rung: 1 }
const outer = Perch { blade: 0, rung: 2 }

test "a foot holds exactly its grip, and no more" {
  expect holding(inner, none, xy(7200.0, 9600.0)).left == inner
  expect not holding(inner, none, xy(7200.0, 9601.0)).is_touching()
}

test "two feet hold twice as much, and share it" {
  expect holding(inner, outer, xy(0.0, 24000.0)).loads() == [
    Load { perch: inner, force: xy(0.0, 12000.0) },
    Load { perch: outer, force: xy(0.0, 12000.0) },
  ]
  expect holding(inner, outer, xy(0.0, -24001.0)).loads().is_empty()
}

test "one foot carries the whole force" {
  expect holding(none, outer, xy(10.0, 20.0)).loads()
    == [Load { perch: outer, force: xy(10.0, 20.0) }]
}

test "a force that isn't a number never reaches the turbine" {
  expect holding(inner, outer, xy(F64.nan(), 0.0)).loads().is_empty()
}
