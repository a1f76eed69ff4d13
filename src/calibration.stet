// Holds each sensor's calibrations, and finds the one that was in effect at a given time.

import ./amount { Amount }
import ./packet { Channel }

pub data Sensor { probe: u32, channel: Channel }

pub type Scale = Amount where not it.is_zero()

pub data Calibration { effective: Moment, offset: Amount, scale: Scale }

pub fn Calibration.concentration(self, counts: u16) -> Amount {
  // It's counts × scale + offset, with enough places that nothing is rounded.
  spec places = max(@scale.places, @offset.places)
  claim result.places == places
  claim result.scaled_to(places) == counts * @scale.scaled_to(places) + @offset.scaled_to(places)

  @scale.times(counts).plus(@offset)
}

// No calibration hides a change in the gas: different counts give different concentrations.
pub proof fn counts_always_matter(calibration: Calibration, one: u16, other: u16) {
  spec places = max(calibration.scale.places, calibration.offset.places)

  require one != other

  claim calibration.concentration(one).scaled_to(places)
    != calibration.concentration(other).scaled_to(places)
}

// One sensor's calibrations, oldest first. No two take effect at once, so one is always the latest.
type History { calibrations: List<Calibration> = [] }
  claim every i in 0..@calibrations.size {
    every j in 0..i { @calibrations[j].effective < @calibrations[i].effective }
  }

// Counts the calibrations that have taken effect by this time.
fn History.count_by(self, time: Moment) -> Size {
  claim result <= @calibrations.size
  claim every i, each in @calibrations { (i < result) == (each.effective <= time) }

  @calibrations.partition_point(each => each.effective <= time)
}

fn History.add(edit self, take calibration: Calibration) -> Bool {
  claim result == (old @calibrations).all(each => each.effective != (old calibration).effective)
  claim every any_one: Calibration {
    @calibrations.has(any_one)
      == ((old @calibrations).has(any_one) or (result and any_one == old calibration))
  }

  at = @count_by(calibration.effective)
  if at > 0 and @calibrations[at - 1].effective == calibration.effective { return false }
  @calibrations.insert(at, calibration)
  true
}

pub type Table { histories: Map<Sensor, History> = Map() }

pub fn Table.new() -> Table {
  claim every sensor: Sensor { result.calibrations(sensor).size == 0 }

  Table {}
}

// All that has been added for a sensor.
pub spec fn Table.calibrations(self, sensor: Sensor) -> [Calibration] {
  if @histories.get(sensor) is some(history) { history.calibrations } else { [] }
}

// Returns false if the sensor already has a calibration that takes effect at the same time.
pub fn Table.add(edit self, sensor: Sensor, take calibration: Calibration) -> Bool {
  spec before = (old self).calibrations(sensor)
  claim result == before.all(each => each.effective != (old calibration).effective)
  claim every any_one: Calibration {
    @calibrations(sensor).has(any_one)
      == (before.has(any_one) or (result and any_one == old calibration))
  }

  claim every other: Sensor {
    other == sensor or @calibrations(other) == (old self).calibrations(other)
  }

  @histories.get_or_insert(sensor, History {}).add(calibration)
}

pub fn Table.in_effect(self, sensor: Sensor, time: Moment) -> read Calibration? {
  spec known = @calibrations(sensor)
  claim (result is none) == known.all(each => each.effective > time)

  // A reading never uses another sensor's calibration, a future one or one that had been replaced.
  claim if result is some(chosen) { known.has(chosen) and chosen.effective <= time }
  claim if result is some(chosen) {
    every each in known { not (chosen.effective < each.effective <= time) }
  }

  history = try @histories.get(sensor)
  history.calibrations.get(history.count_by(time) - 1)
}
