# Notes
README.md explains the words that are used here.

## Rules that always hold
1. Layer thicknesses add up to the cleaned snow depth, in whole millimeters.
2. Settling, melting and newer data, a board included, never take snow from a storm's recorded
   snowfall. Only late, replaced or withdrawn data can.
3. A total that spans a sensor outage is marked incomplete. So is one that spans over two hours in
   which the sensor read too far below zero to see new snow.
4. No report ever rates a slope as safe.
5. A sensor spike isn't counted as snowfall.
6. A client can change nothing, and nobody sees or changes another guide's stations.
7. A reading, a hand measurement or a board's entry that was accepted stays as it was, until its
   station is deleted.
8. With a join code set, nobody gets an account without it.
9. A measurement that agrees with the sensor at its own minute leaves no correction once the next
   depth is believed, if that came within 2 hours of the last. To agree with the sensor is to agree
   with its averaged depths, and not with a raw reading.
10. Once a board takes effect, what it added and what counted against it come to at least its
    reading, and to exactly that if it added anything.
11. A board never raises the depth above what the corrected sensor or a guide found.
12. Rounding only changes how a report shows its lengths, and the other rules are about the exact
    ones. Each is shown as a multiple of the step that's less than one step from exact, so a step of
    1 changes nothing. The rounded layers add up to the rounded depth.
13. Over 2 hours after depths last showed new snow, a rise of 30 mm or less isn't snowfall, unless a
    board shows it.
14. Depth that's lost in an outage is settling, unless most of that time's temperatures were above
    0 °C. The outage here is over 2 hours between two depths, each the sensor's or a guide's.
15. Thin snow never takes away the part of a correction that makes up for a low zero.

## Other rules
### Spikes
- A held jump is a spike if the depth comes back within its 2 hours, or if the next reading or half
  of the readings disagree with it. A reading disagrees if it has gone back by more than 30 mm plus
  10 mm an hour. A season's first depth is held too, and its margin is 30 mm plus 50 mm an hour,
  either way. Neither margin grows after 2 hours.
- A small dip right after a spike waits for the next reading. So does a drop that ends a held rise,
  which is a spike if that reading is possible after the rise, but not after the drop.
- A reading can't confirm a jump if it would be impossible even after it, or is back where the
  sensor was stuck. The jump then waits for other readings, and is a spike if such a one comes 6
  hours or more after it.
- A sensor that stays at an impossible depth, moving by 100 mm at most each time, counts as out
  until 48 hours after its last believed one. It's then believed, as soon as the change is within
  both of README.md's limits. Once it has been there for 2 hours, other spikes don't end that.

### Storms
- A storm starts at the last depth with no sign of snow, and at most 12 hours before the reading
  that precedes its first counted snow. An uncounted rise of 10 mm is such a sign, until 12 hours
  pass without another 10. A measurement that only corrects the sensor moves no storm's start.
- A dip of up to 30 mm from a storm's last snow isn't new snow, or a sign of any, if it comes back
  within 12 hours of that snow. That lasts as long as it stays back, even into the next storm. After
  the first 2 hours, the cleaned depth still only rises once the whole rise is over 30 mm.
- New snow is dated to the depth that shows it, so snow that fell during an outage is dated to the
  reading that ends it. A total has what's dated after its `from`, up to and including its `to`.

### Layers
- Between depths that are at most 2 hours apart, a loss melts if the latest temperature is above
  0 °C, and at most 2 hours old. A measurement that only corrects the sensor is a depth for this
  too.
- A loss that melts comes off the top. Any other is settling, which squeezes the least dense layer
  first. New snow is taken to be 100 kg/m³ and snow of unknown age 300. Once all of it is at 500, a
  loss comes off the top.

### Outages and wind
- The time before a sensor's first reading of the season is an outage.
- A depth that's more than 30 mm below zero is no spike, though the sensor counts as out. That goes
  by the depth before averaging.
- A wind reading speaks for the time since the one before it, unless that was an outage.
- Each direction's hours of wind are rounded to the nearest hundredth, so together they may be up to
  0.04 more than their span.

### Hand measurements
- A measurement within 2 hours after a believed depth, or in its own minute, corrects the sensor. It
  sets the depth by changing the bottom layer. The correction is added to later depths, until the
  next such measurement or the next season. A downward one shrinks to the least depth that the
  sensor has seen since.
- A correction is first worked out from the sensor's last depth. When the next depth revises it, the
  straight line between the two is taken at the measurement's own minute, and rounded down. The
  revision is neither snowfall nor settling, and `unconfirmed_change_mm` leaves it out. Of several
  measurements between two depths, only the latest counts then. One whose correction comes to
  nothing still shows that the zero is low, if the sensor's last depth was below zero.
- A measurement that follows a held reading only sets the depth, with no correction, until that
  reading has its verdict. If the sensor goes out first, the reading is thrown out and counted with
  the spikes, and the measurement stands in for it.

### Boards
- The depth at which a board takes effect may be in the minute that it was read, be a season's
  first, or be far below zero. The board comes just after it, and before a measurement that corrects
  the sensor in that minute. Boards go in order of `at`, and in a tie the latest cleared goes first.
  A board confirms no held depth.
- Two amounts count against a board: the new snow that depths showed after its `cleared_at`, up to
  and including the depth where it takes effect, and all that was added by earlier boards that were
  read after its `cleared_at`. What it has beyond those is added as snowfall, even 1 mm.
- That addition takes the date and storm of the latest snow that counted against the board and is
  dated after `cleared_at`. With none, it's dated to the depth where the board takes effect. It then
  joins the latest storm, unless that one's last snow was 12 hours or more before `cleared_at`, when
  it starts a storm from `cleared_at`. That holds even where the addition takes a fresh rise, which
  may so go to an old storm.
- The storm's layer grows as new snow, and is made again if it had melted away. The layers beneath
  settle to make room at any temperature, and nothing comes off the top.
- Only as much of a small rise as a board adds joins the cleaned depth. The rest, and any later
  rise, still has to pass 30 mm to count. For 12 hours, a dip of up to 30 mm from the depth that the
  board left isn't new snow, or a sign of any, when it comes back. A storm's dip that the board took
  part of has those 12 hours too, and no longer.
- Entries for boards with the same `at` are listed with the latest entered first.

### Accounts and keys
- A key that can't use a route gets 403, or 401 on the routes that only take a session. Deleting a
  station ends its keys, and deleting an account ends all of them.
- With a join code set, `POST /join` checks the code before the name and the password. A missing or
  wrong one counts against its address as a sign-up with a taken name does. Past that limit, every
  sign-up from there waits its turn or gets 429, whatever its code.
