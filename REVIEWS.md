# Reviews

## 2027-01-07, of 6bf9bfc
Three bugs, each seen in the built program. Depths are in mm, and readings are hourly at -5 °C
unless it says otherwise. "Calm at N" means N for the 100 hours up to and including hour 0.

### Bugs
1. **One reading that's 1 to 30 mm high joins two storms, and loses the surface between them.**
   - Input: calm at 1,000, then 1,050 at hour 1, and 1,100 at hours 2 to 23, except for 1,120 at
     hour 13. Then 1,150 at hour 24, and 1,200 at hours 25 to 28. Report at hour 28.
   - Right: two storms of 100, `since_clear_spell` 100, and surfaces 100 and 200 down. No snow fell
     for 21 hours. Rule 5 says that a spike isn't snowfall, and README.md that a change of 30 mm or
     less isn't reported until more snow joins it. It's what the program gives if hour 13 is 1,100
     or 1,131.
   - Seen: one storm of 200 from hour 0 to 25, `since_clear_spell` 200 and complete, and only the
     surface that's 200 down. 1,101 at hour 13 does the same. So does 1,110, if the first storm
     settles by 1 mm an hour. README.md warns that a spike can add 50 mm, but not of this.
2. **A measurement just before a season's first reading hides snow, and leaves the depth wrong.**
   - Input: a guide measures 1,000 at hour 0. The sensor's first readings are 1,100 at hour 2, 1,150
     at hour 3, and 1,200 from hour 4 on. Report at hour 100.
   - Right: a depth of 1,200, no correction, and an incomplete storm of 200. NOTES.md calls the time
     before the first reading an outage, where a measurement stands in, and only has a measurement
     correct the sensor *after* a believed reading. It's what the program gives if the guide
     measured a minute earlier.
   - Seen: a depth of 1,100, `hand_correction_mm` -100, an incomplete storm of 100, and a surface
     100 down that's marked complete. The test "a sensor that starts just after a hand measurement
     is set by it" expects this, so the owner may prefer to change the rule.
3. **With several readings an hour, a guide who agrees with the sensor in falling snow adds to it.**
   - Input: a reading each minute. Calm at 1,000, then 1 mm more each minute to 1,300 at hour 5, and
     1,300 until hour 12. Add either (a) a measurement of 1,180 at hour 3, which is that minute's
     reading, or (b) a board of 300, cleared at hour 0 and read at hour 5. Report at hour 12.
   - Right: a depth of 1,300 and a storm of 300, with no correction (rule 9) and no `board_mm`,
     since the readings show all of the board's snow. Hourly readings give that.
   - Seen: (a) a depth of 1,315 and a correction of 15, still there four days later, and (b) a
     complete storm of 315, with `board_mm` 15. With readings ten minutes apart, it's 10 mm.
     NOTES.md's "Other rules" compare with averaged depths, so they and rule 9 disagree.

### Gaps for the owner to decide
These follow from rules in README.md or NOTES.md, but could hurt a user. The worst is first.

- **Noise just past 30 mm adds up without limit.** Calm at 1,000, then 984, 1,000, 1,016, 1,000
  over and over, gives a `last_24h` of 192, complete, with the depth unchanged. A month with no snow
  and random noise had 190 to 410 mm of storms at a standard deviation of 7 mm, and 840 to 1,380 at
  10 (ten runs each). One such storm replaces the real one in `since_clear_spell`.
- **A false depth that's believed erases the season's surfaces, and readings can't be withdrawn.**
  On 1,200 of snow, a sensor is silent for 7 hours, reads 0 three times, and then 1,200 again. Every
  old layer and surface is gone, and there's an incomplete storm of 1,200. If it instead reads 0 for
  51 hours, and a guide measures the true 1,200 in the 48th, the depth ends up at 2,400.
- **A board doubles the snow of a frozen sensor.** Calm at 1,000, frozen there until hour 12, then
  1,200. A true board of 200 for hours 0 to 10 makes it a complete storm of 400. With a true
  measurement of 1,200 at hour 10 too, the depth is 1,400.
- **A measurement in an outage's first two hours leaves a false correction.** Calm at 1,000, then
  1,025, 1,050, silence, and 1,175 from hour 8. A true 1,100 at hour 4 leaves the depth at 1,225.
- **A measurement doesn't hold the depth to better than 30 mm.** Calm at 1,000, then 1,025. A guide
  measures 1,000 at hour 2, and from hour 3 the depth is 975, which nobody found.
- **A trace on a board is a storm.** A board of 2 mm, cleared 17 hours after a storm of 300, makes
  `since_clear_spell` 2.
- **At the quota, a mistake can't be withdrawn.** One `guide` key can fill all 50,000 entries, and
  the owner's withdrawal then gets 409.
- README.md's other limits behaved as it says. Three give a complete 0 where snow fell: a held jump
  of 200, a peak of 45 that settles to 30, and 60 on a sensor whose zero is -30. Two boards of 150
  that wait out one outage give the sensor's 200, marked incomplete.

### Tried, with nothing found
- The station routes and the key routes as each kind of key, another guide and a stranger, with
  another guide's ids and page cursors. Deleted stations and accounts, and odd join codes.
- Odd times, numbers, names and queries. Repeats, with and without an idempotency key, 16 callers
  writing to one station at once, and a kill and restart.
- 106,000 reports on 8,300 random seasons with measurements and boards, each also rounded and
  compared with separate arithmetic. None failed, shrank a storm, had layers that didn't add up, or
  called a total complete across a listed outage.
- 18,000 storms with one spike. None gained over 47 mm, and any that lost over 60 had an outage.
- Seven hostile leap years of minute readings, whose slowest report took 0.43 s, and batches of
  5,000 readings.
