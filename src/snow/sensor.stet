// A station's depth sensor, and the correction that makes it agree with hand measurements.
import ./coverage { max_silence }
import ./reading { HandDepth, Measurement }
import ./spikes { noise_mm, Sample }

// `last` is its latest believed and averaged depth, and `correction_mm` is added to that.
// `low_zero_mm` is the most that it was below zero at any measurement that corrected it.
pub type Sensor {
  pub readonly last: Sample? = none,
  pub readonly correction_mm: Int = 0,
  pub readonly low_zero_mm: Size = 0,
}
  // A correction never takes off more snow than the sensor sees, or it would hide the next storm.
  claim @correction_mm >= 0 or (@last is some(last) and last.mm + @correction_mm >= 0)

  // A sensor that hasn't started has nothing to correct.
  claim if @last is none { @correction_mm == 0 and @low_zero_mm == 0 }

pub fn Sensor.new() -> Sensor { Sensor {} }

// Whether it gave a depth in the two hours up to this time. Only contracts and claims ask, so it
// has its own number.
pub fn Sensor.was_read_near(self, at: Moment) -> Bool { @last is some(last) and at - last.at <= 2h }

// Its last depth, with the correction. One below zero is taken as zero.
pub fn Sensor.corrected_mm(self) -> Size { max(@last_mm() + @correction_mm, 0) }

pub fn Sensor.read(edit self, sample: Sample) {
  // A depth may shrink a correction, but never makes one.
  claim min(old @correction_mm, 0) <= @correction_mm <= max(old @correction_mm, 0)

  // Without this, snow that a guide added would never melt away. A low zero doesn't melt.
  is_thin = @last is some(last) and last.mm > noise_mm >= sample.mm
  kept_mm = if is_thin { min(@correction_mm, @low_zero_mm) } else { @correction_mm }
  self = Sensor { ..self, last: sample, correction_mm: within_snow(kept_mm, sample.mm) }
}

// Corrects the sensor so that the cleaned depth becomes what a guide measured. This only goes by
// the last depth, and `difference_from` gives a better correction once there's a next.
pub fn Sensor.correct(edit self, cleaned_mm: Size, measured_mm: HandDepth) {
  // The sensor stays as far above the cleaned depth as it was. That's more than the gauge's
  // dusting, which may be the start of a storm, by any dip that has come back. Neither may be lost.
  ahead_mm = max(@corrected_mm() - cleaned_mm, 0)
  @set_correction(measured_mm + ahead_mm - @last_mm())
  @low_zero_mm = max(@low_zero_mm, -@last_mm())
}

// How far a measurement is above the straight line from the sensor's last depth to its next, or
// none if an outage lies between those.
pub fn Sensor.difference_from(self, hand: Measurement, next: Sample) -> Int? {
  last = try @last
  if next.at - last.at > max_silence { return none }
  (elapsed, span) = ((hand.at - last.at).micros(), (next.at - last.at).micros())
  hand.depth_mm - (last.mm + ((next.mm - last.mm) * elapsed).floor_div(span))
}

pub fn Sensor.set_correction(edit self, correction_mm: Int) {
  @correction_mm = within_snow(correction_mm, @last_mm())
}

fn Sensor.last_mm(self) -> Int { @last?.mm else panic("the sensor has given a depth") }

// Snow that a guide took off has melted too, once the sensor no longer sees that much.
fn within_snow(correction_mm: Int, sensor_mm: Int) -> Int { max(correction_mm, -max(sensor_mm, 0)) }
