const loam = Soil { holds: 145, start_moisture: 100, deep_moisture: 70, allowable_depletion: 50 }

test "capacity is depth times what the soil holds, rounded down" {
  expect loam.capacity(0) == 0
  expect loam.capacity(1000) == 145
  expect loam.capacity(301) == 43.64
}

test "new soil is as moist as the deep soil" { expect loam.water_between(200, 400) == 20.30 }

test "growing a millimeter at a time loses nothing to rounding" {
  var found: Water = 0
  for depth in 0..1000 { found += loam.water_between(depth, depth + 1) }
  expect found == 101.50
}

test "dry deep soil brings nothing, and full deep soil brings all that it can hold" {
  expect Soil { ..loam, deep_moisture: 0 }.water_between(200, 400) == 0
  expect Soil { ..loam, deep_moisture: 100 }.water_between(200, 400) == 29
}
