// Proves that a verdict is final.
part of spikes

// Whether `later` has the same verdicts, and has only added some for readings that were held, or
// that came after `end`.
pub spec fn Screened.leads_to(self, later: Screened, end: Moment) -> Bool {
  @kept.is_prefix_of(later.kept)
    and (every sample in later.held { sample.at > end or not @is_decided(sample.at) })
    and @overtaken.is_prefix_of(later.overtaken)
    and (every i in @kept.size..later.kept.size {
      later.kept[i].at > end or not @is_decided(later.kept[i].at)
    })
    and (every i in @overtaken.size..later.overtaken.size {
      later.overtaken[i] > end or not @is_decided(later.overtaken[i])
    })
}

// Whether `later` is the same evidence, with nothing added up to this one's end.
pub spec fn Evidence.grows_into(self, later: Evidence) -> Bool {
  @end <= later.end
    and runs_until(later.samples, it => it.at, later.end)
    and in_order(later.measured, at => at)
    and is_cut_at(@samples, later.samples, it => it.at, @end)
    and is_cut_at(@measured, later.measured, at => at, @end)
}

pub proof fn screening_is_final(earlier: Evidence, later: Evidence) {
  require earlier.grows_into(later), screen(earlier) returns _, screen(later) returns _
  claim screen(earlier).leads_to(screen(later), earlier.end)

  // The two runs are the same until the earlier one holds a reading, and then it decides no more.
  prove every n in 0..earlier.samples.size + 1 {
    screen.given(earlier)
        .after(n).screened
        .leads_to(screen.given(later).after(n).screened, earlier.end)
      and if screen.given(earlier).after(n).screened.held.is_empty() {
        screen.given(earlier).after(n).screened == screen.given(later).after(n).screened
          and screen.given(earlier).after(n).faults == screen.given(later).after(n).faults
          and screen.given(earlier).after(n).follows_spike
            == screen.given(later).after(n).follows_spike
      } else {
        n > 0 and screen.given(earlier).after(n).screened.held[0].at <= earlier.samples[n - 1].at
      }
  } by {
    if n > 0 {
      verdict_is_final(
        earlier,
        later,
        n - 1,
        screen.given(earlier).after(n - 1).screened.kept.last(),
        screen.given(earlier).after(n - 1).follows_spike,
        screen.given(earlier).after(n - 1).faults,
      )
    }
  }

  prove every n in earlier.samples.size..later.samples.size + 1 {
    screen(earlier).leads_to(screen.given(later).after(n).screened, earlier.end)
  }
}

proof fn verdict_is_final(
  earlier: Evidence,
  later: Evidence,
  place: Size,
  last: Sample?,
  follows_spike: Bool,
  faults: Faults,
) {
  require earlier.grows_into(later), place < earlier.samples.size
  claim if judge(earlier, place, last, follows_spike, faults) returns verdict
      and verdict is not :undecided
      and judge(later, place, last, follows_spike, faults) returns again {
    again == verdict
  }

  vote_is_final(earlier, later, place, last, faults)
}

proof fn vote_is_final(
  earlier: Evidence,
  later: Evidence,
  place: Size,
  last: Sample?,
  faults: Faults,
) {
  require earlier.grows_into(later), place < earlier.samples.size
  claim if vote(earlier, place, last, faults) returns verdict
      and verdict is not :undecided
      and vote(later, place, last, faults) returns again {
    again == verdict
  }

  // Both hear the same witnesses, for as long as the earlier one has any.
  prove every n in 0..earlier.samples.size - place {
    if vote.given(earlier, place, last, faults).reaches(n) {
      vote.given(later, place, last, faults).reaches(n)
        and vote.given(earlier, place, last, faults).after(n).votes
          == vote.given(later, place, last, faults).after(n).votes
        and vote.given(earlier, place, last, faults).after(n).agreeing
          == vote.given(later, place, last, faults).after(n).agreeing
        and vote.given(earlier, place, last, faults).after(n).later_faults
          == vote.given(later, place, last, faults).after(n).later_faults
        and vote.given(earlier, place, last, faults).after(n).heard_at
          == vote.given(later, place, last, faults).after(n).heard_at
    }
  }

  // If the earlier loop ran out of witnesses, the next one, if any, ends the same silence.
  spec count = earlier.samples.size - place - 1
  prove if vote.given(earlier, place, last, faults).reaches(count) {
    vote.given(later, place, last, faults).after(count).heard_at
      == vote.given(earlier, place, last, faults).after(count).heard_at
  }

  prove every until: Moment {
    if until >= earlier.end
        and has_between(earlier.measured, earlier.samples[place].at, earlier.end) {
      has_between(later.measured, earlier.samples[place].at, until)
    }
  }

  prove if vote(earlier, place, last, faults) returns verdict
      and verdict is not :undecided
      and vote(later, place, last, faults) returns again
      and vote.given(earlier, place, last, faults).reaches(count) {
    again == verdict
  }

  // Otherwise both stop at the same witness.
  prove every n in 0..count {
    earlier.samples[place + 1..][n] == later.samples[place + 1..][n]
      and has_between(
        earlier.measured,
        earlier.samples[place].at,
        earlier.samples[place + 1 + n].at,
      ) == has_between(later.measured, earlier.samples[place].at, earlier.samples[place + 1 + n].at)
  }

  prove every n in 0..count {
    if vote(earlier, place, last, faults) returns verdict
        and vote(later, place, last, faults) returns again
        and vote.given(earlier, place, last, faults).reaches(n)
        and not vote.given(earlier, place, last, faults).reaches(n + 1) {
      again == verdict
    }
  }

  prove every n in 0..count + 1 {
    if vote(earlier, place, last, faults) returns verdict
        and vote(later, place, last, faults) returns again
        and not vote.given(earlier, place, last, faults).reaches(n) {
      again == verdict
    }
  }
}
