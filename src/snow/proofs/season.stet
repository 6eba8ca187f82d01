// Proves rule 9, that a measurement which agrees with the sensor leaves no correction.
part of season

// Whether a measurement's difference from the sensor is the whole correction, once the next depth
// comes within two hours of the last. So one that agrees leaves none. `sensor_mm` is on the line
// between those depths, rounded down. Nothing calls this, since it's only here to be proved.
pub fn Season.corrects_by_difference(
  edit self,
  hand: Measurement,
  next: Sample,
  sensor_mm: SensorDepth,
  is_thawing: Bool,
) -> ProofOnly<Bool> {
  claim result

  last = @sensor.last else return proof_only(true)
  if not (last.at <= hand.at < next.at <= last.at + 2h) { return proof_only(true) }
  (elapsed, span) = ((hand.at - last.at).micros(), (next.at - last.at).micros())
  remainder = (next.mm - last.mm) * elapsed - (sensor_mm - last.mm) * span
  if not (0 <= remainder < span) { return proof_only(true) }

  low_zero_mm = @sensor.low_zero_mm
  prove ((next.mm - last.mm) * elapsed).floor_div(span) == sensor_mm - last.mm
  @correct(hand.at, hand.depth_mm)
  prove @pending?.hand == hand and @sensor.last == last
  @read_sensor(next.at, next.mm, is_thawing)

  // A correction shrinks under thin snow, and to what the sensor sees.
  difference_mm = hand.depth_mm - sensor_mm
  is_thin = last.mm > 30 >= next.mm
  kept_mm = if is_thin { min(difference_mm, low_zero_mm) } else { difference_mm }
  proof_only(@sensor.correction_mm == max(kept_mm, -max(next.mm, 0)))
}
