# Reviews

## 2027-01-07, of 6bf9bfc
Three bugs, each seen in the built program. Depths are in mm, and readings are hourly at -5 °C
unless it says otherwise. "Calm at N" means N for the 100 hours up to and including hour 0.

### Bugs
1. **One reading that's 1 to 30 mm high joins two storms, and loses the surface between them.**
   - Input: calm at 1,000, then 1,050 at hour 1, and 1,100 at hours 2 to 23, except for 1,120 at
     hour 13. Then 1,150 at hour 24, and 1,200 at hours 25 to 28. Report at hour 28.
   - Right: two storms of 100, `since_clear_spell` 100, and surfaces 100 and 200 down. No snow fell
     for 21 hours. Rule 5 says that a spike isn't snowfall, and README.md that a change of 30 mm or
     less isn't reported until more snow joins it. It's what the program gives if hour 13 is 1,100
     or 1,131.
   - Seen: one storm of 200 from hour 0 to 25, `since_clear_spell` 200 and complete, and only the
     surface that's 200 down. 1,101 at hour 13 does the same. So does 1,110, if the first storm
     settles by 1 mm an hour. README.md warns that a spike can add 50 mm, but not of this.
2. **A measurement just before a season's first reading hides snow, and leaves the depth wrong.**
   - Input: a guide measures 1,000 at hour 0. The sensor's first readings are 1,100 at hour 2, 1,150
     at hour 3, and 1,200 from hour 4 on. Report at hour 100.
   - Right: a depth of 1,200, no correction, and an incomplete storm of 200. NOTES.md calls the time
     before the first reading an outage, where a measurement stands in, and only has a measurement
     correct the sensor *after* a believed reading. It's what the program gives if the guide
     measured a minute earlier.
   - Seen: a depth of 1,100, `hand_correction_mm` -100, an incomplete storm of 100, and a surface
     100 down that's marked complete. The test "a sensor that starts just after a hand measurement
     is set by it" expects this, so the owner may prefer to change the rule.
3. **With several readings an hour, a guide who agrees with the sensor in falling snow adds to it.**
   - Input: a reading each minute. Calm at 1,000, then 1 mm more each minute to 1,300 at hour 5, and
     1,300 until hour 12. Add either (a) a measurement of 1,180 at hour 3, which is that minute's
     reading, or (b) a board of 300, cleared at hour 0 and read at hour 5. Report at hour 12.
   - Right: a depth of 1,300 and a storm of 300, with no correction (rule 9) and no `board_mm`,
     since the readings show all of the board's snow. Hourly readings give that.
   - Seen: (a) a depth of 1,315 and a correction of 15, still there four days later, and (b) a
     complete storm of 315, with `board_mm` 15. With readings ten minutes apart, it's 10 mm.
     NOTES.md's "Other rules" compare with averaged depths, so they and rule 9 disagree.

### Gaps for the owner to decide
These follow from rules in README.md or NOTES.md, but could hurt a user. The worst is first.

- **Noise just past 30 mm adds up without limit.** Calm at 1,000, then 984, 1,000, 1,016, 1,000
  over and over, gives a `last_24h` of 192, complete, with the depth unchanged. A month with no snow
  and random noise had 190 to 410 mm of storms at a standard deviation of 7 mm, and 840 to 1,380 at
  10 (ten runs each). One such storm replaces the real one in `since_clear_spell`.
- **A false depth that's believed erases the season's surfaces, and readings can't be withdrawn.**
  On 1,200 of snow, a sensor is silent for 7 hours, reads 0 three times, and then 1,200 again. Every
  old layer and surface is gone, and there's an incomplete storm of 1,200. If it instead reads 0 for
  51 hours, and a guide measures the true 1,200 in the 48th, the depth ends up at 2,400.
- **A board doubles the snow of a frozen sensor.** Calm at 1,000, frozen there until hour 12, then
  1,200. A true board of 200 for hours 0 to 10 makes it a complete storm of 400. With a true
  measurement of 1,200 at hour 10 too, the depth is 1,400.
- **A measurement in an outage's first two hours leaves a false correction.** Calm at 1,000, then
  1,025, 1,050, silence, and 1,175 from hour 8. A true 1,100 at hour 4 leaves the depth at 1,225.
- **A measurement doesn't hold the depth to better than 30 mm.** Calm at 1,000, then 1,025. A guide
  measures 1,000 at hour 2, and from hour 3 the depth is 975, which nobody found.
- **A trace on a board is a storm.** A board of 2 mm, cleared 17 hours after a storm of 300, makes
  `since_clear_spell` 2.
- **At the quota, a mistake can't be withdrawn.** One `guide` key can fill all 50,000 entries, and
  the owner's withdrawal then gets 409.
- README.md's other limits behaved as it says. Three give a complete 0 where snow fell: a held jump
  of 200, a peak of 45 that settles to 30, and 60 on a sensor whose zero is -30. Two boards of 150
  that wait out one outage give the sensor's 200, marked incomplete.

### Tried, with nothing found
- The station routes and the key routes as each kind of key, another guide and a stranger, with
  another guide's ids and page cursors. Deleted stations and accounts, and odd join codes.
- Odd times, numbers, names and queries. Repeats, with and without an idempotency key, 16 callers
  writing to one station at once, and a kill and restart.
- 106,000 reports on 8,300 random seasons with measurements and boards, each also rounded and
  compared with separate arithmetic. None failed, shrank a storm, had layers that didn't add up, or
  called a total complete across a listed outage.
- 18,000 storms with one spike. None gained over 47 mm, and any that lost over 60 had an outage.
- Seven hostile leap years of minute readings, whose slowest report took 0.43 s, and batches of
  5,000 readings.

## 2027-01-07, second review, of bdbfb13
Two more bugs, each seen in the built program. The code is the same as above, so those three are
still open. Depths and readings are given as above. "Two storms" means calm at 1,000, then 25 more
each hour to 1,300 at hour 12, 1,300 until hour 30, 1,350 at hour 31, and 1,400 at hours 32 to 48.
That leaves surfaces 100 and 400 down.

### Bugs
1. **One mild reading at the end of a cold outage melts a buried surface away.**
   - Input: two storms. At hours 49 to 143 the station sends only its temperature, which is -10 °C.
     The depth is back at hour 144, with 1,290 at 0.5 °C, as when rime thaws off a sensor. Then
     1,290 at -5 °C until hour 149. Report at hour 149.
   - Right: both surfaces, about 72 and 290 down. NOTES.md says that only depth that's lost above
     0 °C melts, and the station read -10 for 95 of those 96 hours. It's what the program gives if
     hour 144 is at 0 °C, and within 2 mm of what it gives if the sensor sees the loss happen.
   - Seen: only the surface that's 290 down. The latest storm's layer and the surface under it are
     gone, and still are at hour 300. The other surface is marked incomplete, but nothing shows that
     one is missing. A guide's measurement of 1,290 at hour 144, in place of the sensor's, does the
     same. So does the reverse: with 8 °C through the outage, and -1 °C from hour 144, a surface
     that melted away is listed 72 down.
2. **A measurement that agrees with the sensor turns 1 mm of noise into the latest storm.**
   - Input: calm at 1,000, then 50 more each hour to 1,300 at hour 6. Then 1,300 until hour 24,
     except that hour 18 is missing and hour 19 is 1,301. A guide measures 1,300 at hour 18:30.
     Report at hour 24.
   - Right: one storm, with `since_clear_spell` 300 or 301. README.md says that a dusting of 30 mm
     or less isn't reported until more snow joins it, and that a measurement beside a working sensor
     isn't snowfall. The program gives 301 without the measurement, and 300 if hour 18 is 1,300.
   - Seen: a second storm of 1 mm, `since_clear_spell` 1 and complete, and a new surface 1 mm down,
     all still there at hour 100. It's the same if hour 18 is a spike, or is read a minute early.

The first review's bug 1 needs no odd reading. Take a storm of 300 that doesn't settle, and later
one of 200, with random noise of up to 5 mm either way. They were joined in 35 of 100 runs with 18
clear hours between them, and in 4 with 24. With noise of up to 2 mm, it was 12 and 4.

### Gaps for the owner to decide
These follow from rules in README.md or NOTES.md, but could hurt a user. The worst is first.

- **A true daily board joins two storms, though it was cleared between them as README.md advises.**
  Calm at 1,000, then 50 more each hour to 1,300 at hour 6, no snow for 33 hours, and 20 more each
  hour from 1,320 at hour 40 to 1,500. A board cleared at hour 16 has 20 at hour 40. With it,
  `since_clear_spell` is 500 and complete in place of 200, and the surface 200 down is lost. The
  ticket settled the rule, but its advice only helps if a board is cleared 12 hours after a storm.
  Cleared at hour 18, the storms stay apart, but the second starts 21 hours early.
- **Snow that the wind takes away counts as settling.** Two storms, then 1,250 from hour 49, in a
  90 km/h wind. That's 150 gone in an hour, more than the top layer had, but the surface under it is
  listed 62 down and complete.
- **A board's snow can be days old, and still be in a complete `last_24h`.** Calm at 1,000, silence,
  then 1,000 at hours 48 to 144. A board of 200 for hours 0 to 144 makes `last_24h` 200 and
  complete, though the sensor has watched four days with no snow.
- **A mistyped measurement erases surfaces, and measuring again doesn't bring them back.** Two
  storms, and 1,400 from then on. A guide enters 140, in centimeters, at hour 50, and 1,400 at hour
  53. The depth is right again, but the surface 400 down is gone, with no mark.
- **A sensor whose zero is low loses its correction under snow.** Calm at -300, where a guide
  measures 0. Then 34 more each hour to 40, and 1 less each hour after. The depth goes from 331 to
  29 in two hours, with no outage.
- **An hourly sensor that reads 0 every third hour is never believed again after a storm.** Calm at
  1,000, then 50 more each hour to 1,300, with those zeros. At hour 99 the depth is still 1,000,
  with no storm and an `unconfirmed_change_mm` of -1,000. It's listed as an outage. With 4,000 in
  place of 0, the report is right.
- **A new season forgets yesterday's storm, and the default month is winter in the south.** After
  400 mm on 31 August, the next morning has no storm, no surface, no outage and a null
  `since_clear_spell`. `last_24h` is 0 and incomplete. A station's month can't be changed.
- **Wind can read low and complete.** A frozen anemometer's 0 km/h is a complete calm. A mistyped
  `?strong_kph=50` is ignored, and the report doesn't say which speed it used.

### Tried, with nothing found
- 3,000 seasons built from three known storms, with readings 10 minutes to 2 hours apart, noise of
  up to 5 mm, spikes, outages, late clocks, and true measurements and boards. Where all three storms
  were found and complete, each was within 35 mm. Seven seasons joined two: six through a board, and
  one through noise, both as above.
- Wind at each direction's edge and at the threshold, and 300 uneven logs against separate
  arithmetic. Readings 3 and 24 hours apart, whose totals are marked incomplete.
- Unknown and repeated fields, -0.0 against 0.0, a leap second, and a time with an offset.
- Data from the release before boards, a rollback to that release, a second server on the same
  folder, and a folder reached through a link. Each file of the journal cut short, changed, emptied
  and removed: the server either refused to start or gave the same report.
- 100 stations posting at once, and 60 reports at once beside a write. Six years of minute readings
  at one station, which restarted in 0.6 s and were deleted in 0.1 s. A batch with one reading for
  each of 2,189 of those days gets 413, saves nothing, and says to send less.
