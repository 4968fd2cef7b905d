# Notes

## Open questions
There are none.

## Rules that must always hold
The racer is speaking. The program knows only what her devices recorded, so see "Limits" in README.md.

1. A best effort of mine never spans a gap in the recording.
2. A best effort of mine on road or track never drops more than the allowed descent, and nor does its
   run-up, even on ground that only my other device recorded, or a struck recording, or one that ended up
   to two minutes before the session. So a recording with a stuck altimeter never gives me one.
3. No best effort of mine starts in a stall that ends above 15 km/h, even at its first row, unless the
   row before that repeated a distance.
4. A session that two devices recorded counts once: it has no push or metre twice, and never has fewer
   than its recordings that don't overlap give together. README.md gives the limits of this under
   "Limits", in "A catch-up after a gap" and "A distance that sticks between two rows".
5. A week's pushes are exactly the sum of its sessions' pushes.
6. A week is marked as a sudden increase exactly when it's above the threshold.
7. My track, road and roller results are never ranked against each other. My months are compared only in
   the same chair and on the same surface, and leave out no session.
8. Time in which my distance stood still for over 5 s is never in a month's speed.
9. An export alone gives the same review as a CSV with the same rows, counts and notes, apart from the +.
10. Cadence gives me no pushes across more than `--max-gap` without a reading, and rounding loses less
    than one push in a recording.
11. No recording gets a surface or chair that neither it nor its diary line gave.
12. A struck recording never gives me a best effort or a downhill row, and striking it never changes a
    session's or a week's totals.

## Other rules that a user would notice
Files
- A file that the command line names is read as CSV, unless its name ends in .tcx.
- The rows that the totals need, even with a blank, are the first and last, and the first and last with a
  push count. The time beside one with a blank is a gap.
- A recording is refused if a running total falls, a time has no offset or Z, a time isn't later than the
  one before or is over 12 hours later, or it has just one distance.
- A push counter that never moves is no counter, and a heart rate of 0 is no reading.
- Notes are compared and shown in lower case. In a folder, hidden files and folders are passed over.
- A link to a folder inside a folder is skipped even if it's named like a recording. Any link that leads
  outside the named folder or has an absolute target is skipped with a warning too, since the program may
  not look there, but one of those whose name ends in .csv or .tcx is taken for a recording.

Exports
- Each `Activity` outside courses and extensions is a recording, even in a multisport session. One that's
  skipped keeps its number. If no recording is left, the review is empty and the exit code is 0.
- An export is in UTF-8, in UTF-16 with a byte-order mark, or in an ISO-8859 or Windows encoding that it
  declares. A prefix needn't be declared. A DOCTYPE is skipped, so using an entity of its own is refused.
- Only the time is checked in a trackpoint that's passed over, or in an activity that's skipped.
- An empty element is a blank cell, and of a repeated one the last counts.
- A cadence that never adds up to a push is no counter, and one that stays at 0 fails as a counter does.

The diary
- A time in `from` is HH:MM or HH:MM:SS, after a space or a T, and `to` has none. Times are the wall
  clock's, so both passes of the hour that repeats in autumn get the same line.
- A note with nothing after its colon is one that the recording lacks. A surface is taken whole, so a
  recording's own "road" doesn't get the diary's "wet".
- Other columns are ignored. If the diary is bad, its first bad line is named and no recording is read.
- The diary is passed over under any name, but a link that leads outside the named folder has to be what
  `--diary` names, spelled alike. A folder with nothing but the diary is refused as empty.
- A zone's name is case-sensitive. Its rules are built in, so a change in the law needs a new build.

Sessions
- Recordings are one session when their times overlap, even by a second or during a pause, and whatever
  their notes say. So the files have to be one racer's, and the devices' clocks have to be right. Two
  don't overlap if one begins at the very moment that the other ends.
- A session belongs to the day that it began, by a CSV's own offset or an export's `--zone`. Weeks begin
  on Monday.
- She's pushing when a push is counted, and for 2 s more if she's rolling. Otherwise she's coasting at
  0.5 m/s or more, and resting below that. Gaps, movement with no counter, and time that no device covers
  are "Unknown".
- Rolling evenly through a slow distance is rolling in every way. It counts toward the +, and its coasting
  can fail a push counter. Another device may then be trusted first, which can change a total or an effort.
- Of two devices, the one with the better push count is trusted (a working counter, a working cadence, a
  failed one of either, none), then the one with heights (only a road needs any), then the longer
  recording. If one measured a track's heights, only heights that change count here, even for rollers.
- The less trusted device fills the time that the other missed, and missing heart rates. What it counted
  in the step that straddles a changeover is left out, unless that's a gap.
- If their notes differ, the trusted one's stand, with a warning, so a ride in another chair is filed
  under the trusted device's chair. One that names another venue gives no efforts and no level speed.
- A device whose distance never changes gives no level speed, and leaves the efforts to the other.

A session's totals
- Pushes and distance that a device counted during a gap are in the totals.
- A gap gets the higher of the two devices' counts, of pushes and of distance each. It stays a gap
  unless the other counted more of one and no less of the other.
- A split gap is one that more trusted devices cover only in part. It adds what it counted, less all that
  the session has in steps that overlap it, and never below zero, for pushes and distance each. That takes
  off a third device's steps too, and what an overlapping gap has added.
- When a distance that stood still moves again, what the other device measured meanwhile comes off that
  step. A standstill at either end of a split gap takes off the ground that would otherwise count twice.
- A catch-up loses what the session has for the gap before it, beyond its own device's count. That holds
  for a pause too, and whichever device is trusted. A step that straddles the gap's start counts whole, as
  does what another device's gap adds if it ends in this one. It comes off before the step is weighed
  against a trusted device's gap, and only in the totals, so m/push and Pushes/min have the whole step.
- A device that overcounts sets the session's totals, even if it's the less trusted. So a cadence's
  higher total beats a working counter's, though the counter is trusted for the time that it recorded.
- The recordings that give a session its least pushes needn't be one device's, or the same as those that
  give its least distance.

The + after pushes
- The time before a file's first push count, or after its last, has no counter. Blank push counts in the
  middle of a CSV don't count toward the +.
- A split gap's uncovered time counts toward it if its device had no counter. If the gap has pushes, none
  of its time does, apart from a lapse in its cadence.
- The parts of a lapse in which she was rolling, from each row with a distance to the next, count toward
  it, unless another device was counting then.

Efforts
- The allowed descent limits the greatest fall from any point to any later one, and not just start to
  finish. The run-up counts even if she stopped there.
- A track's heights count, since the recording may include the way there. Rollers' heights are ignored,
  and aren't checked.
- A track with no heights is level, and so is a road of under 2 km whose height never changes, unless
  another device shows a hill. But once a device of the session has measured a track's heights, one whose
  heights are missing or never change gives no efforts, unless it's on rollers.
- Every row counts toward a stuck altimeter, even across a gap, and a blank height isn't a different
  one. A stuck recording's hills can be overruled, as any device's can.
- A session has at most one effort at each distance, from one device. A stretch that the more trusted
  device recorded whole, with heights, is timed by that device alone.
- Another device's hill counts whatever its notes say, and even if it's a phone's noise. To overrule it, the
  effort's own device needs no gap in what the other recorded of the effort and its run-up. It's then
  overruled however large its fall.
- Each fall is measured by one device, so two small ones on either side of a changeover aren't added.
- A recording that ended just before a session is never overruled, since the session's own didn't see its
  ground. Each recording's own end counts, and not its session's.
- A hill that no device recorded, as before they were started, isn't held against an effort.
- An effort starts at a sample, includes any rests, and needs a push if its device counts them, even
  if that counter failed. Its time is shown rounded up to a tenth. An exact tie goes to the earlier
  session.
- A distance that repeats across a gap or a pause is a stall too. Rows with a blank distance are passed
  over, so they don't make a stall or split one, and "the row before" is the last with a distance.

Striking
- A struck recording's hills never show in a Descent.
- A struck recording still joins the recordings that overlap it into one session.
- A track recording with no heights is level again once each that measured the track is struck.
- A name is matched by its spelling, so ./a.csv isn't a.csv, and a link needs its own `--strike`. A folder,
  a skipped activity and the #1 of an export with one activity match nothing.
- "Struck out" counts the recordings' different names, even of those that had no effort to give.

Trends
- Ground is level if its last 500 m neither rose nor fell by more than a 500 m effort may descend. The
  other recordings' hills count as they do for an effort.
- A standstill, like a stall, is found from every row with a distance. A step that has any of its time is
  left out of level pushing, and so is a standstill at the end of a recording, however short.
- A month needs a minute of level pushing to have a speed, and is compared with the last that has one.
- A week with no sessions is in later weeks' averages as 0. Any pushes after four weeks with none are a
  sudden increase. Only counted pushes are compared, so a week marked + can make the next look like a rise.
