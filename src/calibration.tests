fn calibration(seconds: Int, offset: Str = "0", scale: Str = "1") -> Calibration {
  Calibration {
    effective: Moment.from_seconds(seconds),
    offset: Amount.parse(offset) else panic("that's a number"),
    scale: Amount.parse(scale) else panic("that's a number"),
  }
}

test "the offset is added after scaling" {
  expect calibration(0, offset: "-1.5", scale: "0.01").concentration(1000).text() == "8.5"
  expect calibration(0, offset: "-1.5", scale: "0.01").concentration(0).text() == "-1.5"
}

test "a calibration takes effect at its very second, whatever order it was added in" {
  sensor = Sensor { probe: 7, channel: 0 }
  var calibrations = Table.new()
  for seconds in [200, 1 << 36, 100] { expect calibrations.add(sensor, calibration(seconds)) }
  expect not calibrations.add(sensor, calibration(200, scale: "2"))

  expect calibrations.in_effect(sensor, Moment.from_seconds(99)) is none
  for (measured, effective) in [(100, 100), (199, 100), (200, 200), (1 << 32, 200)] {
    expect calibrations.in_effect(sensor, Moment.from_seconds(measured)) == calibration(effective)
  }

  other = each(Sensor { probe: 7, channel: 1 }, Sensor { probe: 8, channel: 0 })
  expect calibrations.in_effect(other, Moment.from_seconds(200)) is none
}
