# Notes

## Open questions
Each has the answer that the program gives today.

- **Should a slow distance be able to fail a push counter?** It can. Rolling evenly decides what's coasting,
  and over 15 minutes of that fails a counter. My other device is then trusted first, which can change a
  total or an effort, though rolling evenly was to change neither. Otherwise a frozen counter would
  outrank a working one just because its distance updates slowly.

## Rules that must always hold
1. A best effort of mine never spans a gap in the recording.
2. A best effort of mine on road or track never drops more than the allowed descent, and nor does its
   run-up, even on ground that only my other device recorded, or a struck recording, or one that ended up
   to two minutes before the session.
3. My track, road and roller results are never ranked against each other.
4. A session that two devices recorded counts once, and never has fewer pushes or metres than its
   recordings that don't overlap give together.
5. A week's pushes are exactly the sum of its sessions' pushes.
6. My months are compared only in the same chair and on the same surface, and leave out no session.
7. A week is marked as a sudden increase exactly when it's above the threshold.
8. A recording with a stuck altimeter never gives me a best effort.
9. No best effort of mine starts in a stall that ends above 15 km/h, even at its first row, unless the
   row before that repeated a distance.
10. Two devices never count the same push or metre twice.
11. An export alone gives the same review as a CSV with the same rows, counts and notes, apart from the +.
12. Cadence gives me no pushes across more than `--max-gap` without a reading, and rounding loses less
    than one push in a recording.
13. No recording gets a surface or chair that neither it nor its diary line gave.
14. A struck recording never gives me a best effort or a downhill row.
15. Striking a recording never changes a session's or a week's totals.
16. Time in which my distance stood still for over 5 s is never in a month's speed.

## Other rules that a user would notice
Files
- A file that the command line names is read as CSV, unless its name ends in .tcx.
- A row with a blank distance, height or push count is left out, unless the whole column is blank. The
  first and last rows are kept for the totals, as are the first and last with a push count, but the
  time beside one with a blank is a gap. Every row's height counts toward a hill.
- A file is refused if a running total falls, or a time isn't later than the one before or is over
  12 hours later. A push counter that never moves is no counter, and a heart rate of 0 is no reading.
- Notes are compared and shown in lower case. In a folder, hidden files and folders are passed over.
- A link to a folder inside a folder is skipped with a warning, even if it's named like a recording. So
  is any link that leads outside the named folder or has an absolute target, since the program may not
  look there, but one of those whose name ends in .csv or .tcx is taken for a recording.

Exports
- Each `Activity` outside courses and extensions is a recording, even in a multisport session. One that's
  skipped keeps its number. If no recording is left, the review is empty and the exit code is 0.
- An export is in UTF-8, in UTF-16 with a byte-order mark, or in an ISO-8859 or Windows encoding that it
  declares. A prefix needn't be declared. A DOCTYPE is skipped, so using an entity of its own is refused.
- Only the time is checked in a trackpoint that's passed over, or in an activity that's skipped.
- As in a CSV, a time needs its offset or Z, rollers' heights aren't checked, and an activity with just
  one distance is refused. An empty element is a blank cell, and of a repeated one the last counts.
- A cadence that never adds up to a push is no counter, and one that stays at 0 fails as a counter does.
- A lapse is more than `--max-gap` between two cadence readings. The parts of it in which she was
  rolling, from each row with a distance to the next, count toward the +, unless another device was
  counting then.

The diary
- A time in `from` is HH:MM or HH:MM:SS, after a space or a T, and `to` has none. Times are the wall
  clock's, so both passes of the hour that repeats in autumn get the same line.
- A note with nothing after its colon is one that the recording lacks. A surface is taken whole, so a
  recording's own "road" doesn't get the diary's "wet".
- Other columns are ignored. If the diary is bad, its first bad line is named and no recording is read.
- The diary is passed over under any name, but a link that leads outside the named folder has to be what
  `--diary` names, spelled alike. A folder with nothing but the diary is refused as empty.
- A zone's name is case-sensitive. Its rules are built in, so a change in the law needs a new build.

Sessions
- Recordings are one session when their times overlap, even by a second or during a pause, and whatever
  their notes say. So the files have to be one racer's, and the devices' clocks have to be right.
- A gap is more than `--max-gap` between two samples, or a leap in distance at over 120 km/h.
- She's pushing when a push is counted, and for 2 s more if she's rolling. Otherwise she's coasting at
  0.5 m/s or more, and resting below that. Gaps, and movement with no counter, are "Unknown".
- Rolling evenly through a slow distance is rolling for the + too.
- Pushes and distance that a device counted during a gap are in the totals.
- Pushes get a + if she rolled for over a minute with no counter, as before a file's first push count
  or after its last. Blank push counts in the middle of a CSV get none.
- Of two devices, the one with the better push count is trusted (a working counter, a working cadence, a
  failed one of either, none), then the one with heights, then the longer recording. The other fills the
  time that it missed, and missing heart rates. What the other counted in the sample that straddles a
  changeover is left out, unless it's a gap.
- A gap that more trusted devices cover only in part adds what it counted, less all that the session has
  in steps that overlap it, and never below zero, for pushes and distance each. That takes off a third
  device's steps too, and what an overlapping gap has added. Time that no device covers is Unknown.
- A catch-up at either end of such a gap takes off the ground that would otherwise count twice.
- Such a gap's uncovered time counts toward the + if its device had no counter. If the gap has pushes,
  none of its time does, apart from a lapse in its cadence.
- A device that overcounts sets the session's totals, even if it's the less trusted. So a cadence's
  higher total beats a working counter's, though the counter is trusted for the time that it recorded.
- Two recordings don't overlap if one begins at the very moment that the other ends. Those that give a
  session its least pushes needn't be one device's, or the same as those that give its least distance.
- A gap gets the higher of the two devices' counts, of pushes and of distance each. It stays a gap
  unless the other counted more of one and no less of the other.
- When a device's distance moves again, what the other measured meanwhile is taken off that step.
- An impossibly fast step after a gap loses what the session has for the gap, beyond its own device's
  count. That holds for a pause too, and whichever device is trusted. A step that straddles the gap's start
  counts whole, as does what another device's gap adds if it ends in this one. It comes off before the step
  is weighed against a trusted device's gap, and doesn't change m/push or Pushes/min.
- If their notes differ, the trusted one's stand, with a warning, so a ride in another chair is filed
  under the trusted device's chair. One that names another venue gives no efforts and no level speed.
  If one measured a track's heights, one that didn't gives no efforts, unless it's on rollers.
- A device whose distance never changes gives no level speed, and leaves the efforts to the other.
- A session belongs to the day that it began, by a CSV's own offset or an export's `--zone`. Weeks begin
  on Monday.

Efforts
- The allowed descent limits the greatest fall from any point to any later one, and not just start to
  finish. The 500 m before the stretch count too, even if she stopped there.
- A track's heights count, since the recording may include the way there. A track with no heights is
  level, and rollers' heights are ignored. No recording's hill counts against a roller session.
- A road of under 2 km whose height never changes is level, unless another device shows a hill.
- Every row counts toward a stuck altimeter, even across a gap, and a blank height isn't a different
  one. A stuck recording's hills count, and can be overruled, as any device's.
- A session has at most one effort at each distance, from one device. A stretch that the more trusted
  device recorded whole, with heights, is timed by that device alone.
- A hill that another of the session's devices recorded counts too, whatever its notes say, until
  either device has measured 500 m since. A less trusted device is overruled only if the effort's own
  has a height that changes, and no gap in what the other recorded of the effort and its run-up.
  It's then overruled however large its fall. Otherwise its hill counts, even if it's a phone's noise.
- A recording that ended just before a session is less trusted than the session's own, and is never
  overruled, since they didn't see its ground. Each recording's own end counts, and not its session's.
- What a device counted in a gap is no part of the 500 m, since it may be catching up for the hill.
- Each fall is measured by one device, so two small ones on either side of a changeover aren't added.
- An effort starts at a sample, includes any rests, and needs a push if its device counts them, even
  if that counter failed. Its time is shown rounded up to a tenth. An exact tie goes to the earlier
  session.
- A distance that repeats across a gap or a pause is a stall too. Rows with a blank distance are passed
  over, so they don't make a stall or split one, and "the row before" is the last with a distance.
- A hill that no device recorded, as before they were started, isn't held against an effort.

Striking
- A struck recording's hills count as the least trusted device's do, and are overruled in the same way.
  They never show in a Descent or a downhill row, so a stretch that only they rule out isn't listed.
- A session isn't split by striking the recording that joins it, and keeps one effort at each distance.
  A recording that names another venue than the session's still gives none.
- A track recording with no heights is level again once each that measured the track is struck.
- A name is matched by its spelling, so ./a.csv isn't a.csv, and a copy or a link needs its own
  `--strike`. A folder, a skipped activity and the #1 of an export with one activity match nothing.
- "Struck out" counts the recordings' different names, even of those that had no effort to give.

Trends
- Ground is level if its last 500 m neither rose nor fell by more than a 500 m effort may descend. The
  other recordings' hills count as they do for an effort.
- A standstill, like a stall, is found from every row with a distance. A step that has any of its time is
  left out of level pushing, and so is a standstill at the end of a recording, however short.
- A month needs a minute of level pushing to have a speed, and is compared with the last that has one.
- A week with no sessions is in later weeks' averages as 0, but weeks before the first session aren't.
  Any pushes after four weeks with none are a sudden increase. Only counted pushes are compared, so a
  week marked + can make the next look like a rise.
