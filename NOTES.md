# Notes

## Open questions
SPEC.md is a short brief, so these were decided without the owner.
- **Are the thresholds right for your sensors?** A clear spell is 12 hours with no new snow, an
  outage is over 2 hours with no believable reading, and a change of up to 30 mm may be noise. So a
  dusting of 30 mm or less isn't reported until more snow joins it.
- **Is 50 mm from one spike acceptable?** A reading that's up to 50 mm above the next one looks the
  same as snow that fell and settled, so it isn't taken for a spike, and is counted. For a season's
  first believed depth, which has nothing before it, that's 130 mm.
  A smaller margin would cut off the peaks of real storms. One low reading counts too: 1,000, 970,
  1,001 is a storm of 31 mm, which then replaces the real one in `since_clear_spell`.
- **Is it acceptable to lose a peak that settles at once?** A rise that's back within 30 mm of the
  last believed depth in 2 hours looks like a spike. So 45 mm that settles to 30 is no storm, and
  shows as an outage. Believing it would count spikes of that size.
- **Is 200 mm an hour the right limit, however long it lasts?** A sensor that comes back from a
  day's outage 3,000 mm too high is believed. And real snow that ends where a spike just was can be
  taken for a stuck sensor, for 48 hours. Both are marked incomplete. A daily limit would stop the
  first.
- **Can your sensors read well below zero?** A depth under zero is taken as zero, so one that reads
  -200 mm on bare ground misses the first 200 mm of snow, in a total that's marked complete. A hand
  measurement mends that only until the sensor next comes down to 30 mm. And a correction that's
  made while it reads 30 or less stays through a melt. The alternative is a stored zero for each
  station.
- **Should an outage divide a storm?** If the sensor comes back no higher after 12 hours, it does,
  and both storms are marked incomplete. Otherwise a station that's measured once a day would have
  one storm all season.
- **Should a held reading count as a working sensor?** It does, or every heavy storm would show an
  outage. So if held readings turn out to be spikes, a total that was marked complete becomes
  incomplete, up to 4 hours later than it would have.
- **What does a hand measurement mean?** It's taken as the total depth at the station. While the
  sensor works, it corrects the depth and isn't counted as snowfall, since the two may just differ
  in their zero. During an outage it stands in for the sensor. Storm boards aren't recorded. So snow
  that fell since the sensor's last reading is in the depth twice, until the next measurement: 55
  mm, for one that's 55 minutes into snow of 60 mm an hour. And if a guide stands in at a spot
  that's 300 mm shallower, the sensor's return is an incomplete storm of 300 mm. Guides could
  instead say which of the two they mean.
- **Should a sensor that freezes on one believable value count as out?** It doesn't, since that
  looks the same as a calm spell.
- **Who may be a guide?** Anyone who can reach the service may sign up, and sees only their own
  stations. One account's quota of readings can take over 4 GB of memory, and a full server refuses
  everyone's readings. Invitations or a smaller quota would limit that.
- **Should old seasons be removable?** They aren't, so an owner who reaches 50,000 station-days has
  to delete a station before any other can post for a new day. With 100 stations that takes 500
  days.

## Rules that always hold
1. Layer thicknesses add up to the cleaned snow depth, in whole millimeters.
2. Settling never reduces a storm's recorded snowfall, and nor does melting.
3. A total that spans a sensor outage is marked incomplete.
4. No report ever rates a slope as safe.
5. A sensor spike isn't counted as snowfall.
6. A client can change nothing, and nobody sees or changes another guide's stations.
7. A reading or a hand measurement that was accepted stays as it was, until its station is deleted.

## Other rules
- A depth more than 30 mm from the last believed one is held for 2 hours. It's a spike if the depth
  comes back in that time, or if the next reading or half of the readings disagree with it. So a
  false depth that's physically possible and lasts 2 hours is believed. A small dip right after a
  spike waits for the next reading. So does a drop that ends a held rise, which is a spike if that
  reading is possible after the rise, but not after the drop.
- A reading can't confirm a jump if it would be impossible even after it, or is back where the
  sensor was stuck. The jump then waits for other readings, and is a spike if such a one comes 6
  hours or more after it.
- A reading disagrees with a jump if it has gone back by more than 30 mm plus 10 mm an hour. A
  season's first depth is held too, and its margin is 30 mm plus 50 mm an hour, either way. Neither
  margin grows after 2 hours.
- A change of more than 100 mm plus 200 mm an hour is impossible. A sensor that stays at such a
  depth, moving by 100 mm at most each time, counts as out for 48 hours, and is then believed. Once
  it has been there for 2 hours, other spikes don't end that.
- Depth that's lost above 0 °C melts off the top. Any other loss is settling, which squeezes the
  least dense layer first. New snow is taken to be 100 kg/m³ and snow of unknown age 300. Once all
  of it is at 500, a loss comes off the top.
- Believed depths are averaged over the last half hour. The cleaned depth follows that down at once,
  and up once it's over 30 mm higher, when the whole rise is counted as snow. Within a storm, a dip
  of up to 30 mm that comes back isn't new snow.
- A storm starts at the last depth with no sign of snow, and at most 12 hours before the reading
  that precedes its first counted snow. An uncounted rise of 10 mm is such a sign, until 12 hours
  pass without another 10.
- Depth and wind have their own outages. A spike isn't a reading, so a long run of spikes is an
  outage. So is the time before a season's first reading.
- A wind reading speaks for the time since the one before it, unless that was an outage.
- A storm's snowfall is also incomplete if the depth sensor was out in the 12 hours before or after
  it, since the storm may have been longer.
- New snow is dated to the depth that shows it, so snow that fell during an outage is dated to the
  reading that ends it. A total has what's dated after its `from`, up to and including its `to`.
- Each direction's hours of wind are rounded to the nearest hundredth, so together they may be up to
  0.04 more than their span.
- A hand measurement within 2 hours after a believed reading sets the depth, by changing the bottom
  layer. Later readings are shifted to match, until the next such measurement or the next season. An
  upward shift also ends when the sensor comes down to bare ground, and a downward one shrinks to
  the least depth that the sensor has seen since. Hand measurements never make an outage complete.
- A hand measurement that follows a held reading only sets the depth, with no correction, until that
  reading has its verdict. If the sensor goes out first, the reading is thrown out and counted with
  the spikes, and the measurement stands in for it.
- A key that can't use a route gets 403, or 401 on the routes that only take a session. Deleting a
  station ends its keys, and deleting an account ends all of them.
