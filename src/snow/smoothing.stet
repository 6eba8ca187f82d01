// Averages a sensor's believed depths, before the gauge follows them.
import ./order { in_order }
import ./spikes { Sample }

const smoothing_time = 30m

// Replaces each depth with the mean of the half hour up to it. The more often a sensor reports, the
// farther its noise strays, and the more this takes out.
pub fn smoothed(samples: [Sample]) -> List<Sample> {
  proved require in_order(samples, it => it.at)
  claim result.size == samples.size
  claim every i in 0..samples.size {
    result[i].at == samples[i].at and result[i].mm == half_hour_mean(samples[..i + 1])
  }

  var means = List<Sample>(), first = 0, sum = 0
  for index, sample in samples {
    invariant 0 <= first <= index and means.size == index
    invariant sum == samples[first..index].sum(it => it.mm)
    invariant every i in 0..first { samples[index - 1].at - samples[i].at >= 30m }
    invariant every i in 0..index {
      means[i].at == samples[i].at and means[i].mm == half_hour_mean(samples[..i + 1])
    }

    sum += sample.mm
    while sample.at - samples[first].at >= smoothing_time {
      invariant 0 <= first <= index and sum == samples[first..index + 1].sum(it => it.mm)

      sum -= samples[first].mm
      first += 1
    }

    means.push(Sample { at: sample.at, mm: sum / (index + 1 - first) })
  }

  means
}

pub spec fn half_hour_mean(seen: [Sample]) -> Int {
  latest = seen.last() else return 0
  first = seen.find_where(it => latest.at - it.at < 30m) else return 0
  seen[first..].sum(it => it.mm) / (seen.size - first)
}
