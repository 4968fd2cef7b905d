# Reviews

Still open are bug 6 and the metres in bug 5 of the review of a0f5c80, and bugs 3 to 5 of the review of
e801897. The other bugs are fixed, within the limits that README.md gives. Of the gaps for the owner to
decide, one is settled: a struck recording's hills still count.

## 2027-01-08, of a0f5c80

I tried the built program on stopped sensors, back-to-back files, strikes, cut and doubled files,
spreadsheet CSVs, odd XML, links, odd names, the years 0 to 9999 and extreme options. I also ran 60,000
generated rides, each recorded by two to four faulty devices, against the true ride. Nothing panicked,
and no struck recording timed an effort. An export of 200 hour-long rides takes 2 s.

Unless an input says otherwise, it's a road CSV in one chair, with a row each second `t`. The distance
is `5t` (18 km/h), the pushes are `t`, and the height alternates between 500.0 and 500.1. A "phone" has
blank pushes. Every run below exits with 0, and those under Bugs give no warning.

### Bugs, worst first

1. **A new file at the foot of a hill makes the hill's speed a best effort.**
   - Input: hill.csv has t = 0 to 60, distance `14t` and height `600 - t`. foot.csv is level at 540 m for
     t = 60 to 180. It starts at 14 m/s, and loses 1 m/s every 4 s until it's at 5 m/s.
   - Right: a best 100 m of 0:20.0, which is what it gives if foot.csv starts at t = 59. Rule 2 forbids a
     descent in the run-up "even on ground that only my other device recorded". NOTES.md excuses only a
     hill that no device recorded.
   - Got: first place for 100 m in **0:07.4, at 48.7 km/h, with a Descent of 0.1 m**, and false bests at
     200 m and 400 m. It's the same from t = 61, and with two activities of one export.

2. **A month's speed counts pushing in which the distance wasn't being measured.** April has one ride of
   t = 0 to 1200. She rides at 18 km/h throughout, so May should show 18.0 km/h and 0.0% in each case.
   - May has one such ride, and another that's recorded by a phone and by a push counter with distance 0
     and no heights (or an export with only a cadence). Got: **9.0 km/h, -50.0%** and 2.50 m/push. Without
     the phone's file it's right. NOTES.md says that a device whose distance never changes gives no
     level speed.
   - May's only ride has a tunnel: the distance stays at 3000 from t = 600 to 719, and is 3600 at 720.
     Got: **16.2 km/h, -9.9%**, though the session has all of its 6.0 km.
   - May's only ride has a distance that stays at 3000 from t = 600 on, and a phone measures all of it.
     Got: **9.0 km/h, -50.0%**, beside a session of 6.0 km in 20:00.

3. **A device whose ride is in two files loses one file's pushes or metres.**
   - Input: an export has two activities with a cadence of 60, for t = 0 to 600 and 610 to 1200. A CSV has
     t = 0 to 1200, and its counter stays at 400 from t = 400 on.
   - Right: at least the 1,190 pushes that the export gives alone, by rule 4.
   - Got: **600 pushes, with no +**.
   - Likewise, a phone's two files for those times give 6.0 km alone. Add a push counter with distance 0
     for t = 0 to 1200, and the session and its week have **3.0 km**.

4. **Blank cells let a best effort start in a stall.**
   - Input: t = 0 to 60. The distance stays at 100 from t = 20 to 25, and is 130 at t = 26. The height is
     blank from t = 20 to 24, as when GPS is lost.
   - Right: 100 m in 0:20.0, by rule 9. That's what it gives with the heights filled in.
   - Got: **0:15.0** in first place, and 0:35.0 for 200 m.

5. **Two devices can count the same pushes or metres twice,** against rule 10.
   - Input: a.csv has t = 0 to 1200, but no rows from 601 to 659. Its count is still 600 at t = 660, and
     has caught up to 661 a second later. b.csv has t = 10 to 1190.
   - Right: 1,200 pushes, which is all that she made and what a.csv gives alone.
   - Got: **1,260**.
   - For metres, ride at `6t`. A watch has t = 0 to 100. A phone has a row every 10 s from 0 to 300, and
     its distance sticks at 546 between two rows, so that the rows from 100 to 140 all have that. She
     rode 1.8 km, and it gives **1.9 km**. The generated rides gained at most about a sample's distance
     for each stall.

6. **Beside a counter with no distance, rolling is called resting, and a frozen counter gets no +.**
   - Input: a phone has t = 0 to 1200. A counter for the same time has distance 0 and no heights, and
     stays at 60 pushes from t = 60 on.
   - Right: about 19:00 Unknown and 60+, as it gives if the counter has distances. The phone shows her
     rolling at 18 km/h, and NOTES.md has resting below 0.5 m/s.
   - Got: 6.0 km with 1:00 of pushing, **19:00 of resting, and 60 pushes with no +**.

### For the owner to decide

README.md or NOTES.md names each of these gaps. I tried them, and each can mislead her.

- **An altimeter that sticks for under 2 km, or flickers, hides a descent.** A 60 m hill gave a best
  100 m of 0:07.2, even though her phone recorded the hill. So did a track recording with one height.
  Should a fall that large ever be overruled?
- **A strike can bring in a downhill best.** The watch recorded that hill, and the phone's height only
  flickered. Striking the watch turned a best of 0:18.8 into 0:07.2.
- **A struck recording's false heights cost another device its efforts.** The review says only "No
  stretch of 100 m counts as an effort." This is the open question in NOTES.md.
- **A copy, or the same file named as both a.csv and ./a.csv, outlives a strike.** The review says
  "Struck out: 1 recording.", and still ranks the false 0:05.0 first.
- **A struck recording's drift stays in the month's speed.** A minute of it gave +25.0%. The ticket asked
  for this, but she has no way to take it out.
- **A hill from before the recording began isn't known.** Bug 1's foot.csv alone gives 0:07.4. Should
  an effort count if its run-up wasn't recorded?
- **A distance that creeps, and then catches up, is believed.** With 0.1 m/s for 5 s in place of a
  stall, a true 0:20.0 became 0:15.1.
- **A counter that freezes for under 15 minutes passes as coasting.** She got 400 of 1,200 pushes, with
  no +.
- **A cadence that overcounts beats a working counter.** One that read double gave 2,400 pushes for
  1,200, with no warning.
- **A second's overlap files a whole ride under other conditions.** A road ride in one chair became part
  of a track session in another, and gave no road efforts. There is a warning.

## 2027-01-08, of e801897

The code is the same as above, so I looked elsewhere: other sampling rates, sensors that update less often
than the rows, heart rates and Pushes/min, the edges of the +, the diary, split trackpoints and speed. I
also ran 500 generated seasons, with rides around midnight, New Year and the clock changes, against a
model of the weeks and the months' level pushing. They all agreed, and nothing panicked. The slowest run
was 18 s, for a two-hour descent at 100 rows a second, which takes 0.5 s if it's level.

The inputs have the same defaults as above. Every run under Bugs exits with 0, and gives no warning.

### Bugs, worst first

1. **A best effort can start at the first row of a stall,** if the distance stuck between two rows.
   - Input: a row every 5 s, for t = 0 to 120. The distance sticks at t = 21, so it's 105 at t = 25, 30
     and 35, and has caught up to 200 at t = 40. No cell is blank.
   - Right: 100 m in 0:20.0, as when it sticks at exactly t = 20. Rule 9 says that no effort starts in a
     stall that ends above 15 km/h, and the samples show this one. README.md's own rule is narrower, and
     bars only the rows that repeat a distance.
   - Got: **0:16.0** in first place, and 0:36.0 for 200 m. With a row each second, and a distance of 100.5
     from t = 21 to 25, it's 0:19.1.

2. **A distance that updates less often than the rows inflates the month's speed, and rolling is called
   resting.** April has one ride of t = 0 to 1200. May has the same ride at a steady 18 km/h, so it should
   show 18.0 km/h, 0.0% and no resting. Its best 100 m is still 0:20.0 in each case.
   - The distance updates every other second (0, 0, 10, 10, 20), and she makes 45 pushes a minute.
     Got: **24.0 km/h, +33.3%**, and 5:00 of resting.
   - There are five rows a second, and the distance counts whole turns of a 2.1 m wheel.
     Got: **31.0 km/h, +72.1%**, and 8:23 of resting.
   - There are five rows a second, and the distance updates once a second.
     Got: **90.0 km/h, +400.0%**, and 16:00 of resting.

3. **A rest takes away the + from pushes that weren't counted.**
   - Input: t = 0 to 4500. The pushes are blank after t = 600. She rolls on until t = 900, and then
     stands still for an hour with the device on.
   - Right: 600+, as it gives if the file ends at t = 1200. NOTES.md gives a + for over a minute of
     rolling after a file's last push count, and the rows show five.
   - Got: **600 with no +**, for the session and for its week. It's the same for an export whose cadence
     ends at t = 600.

4. **The other device's heart rate can be lost.** NOTES.md says that it fills missing heart rates. In each
   case the counter has no heart rate, the phone has t = 0 to 1200, and the phone alone gives the right 150.
   - The counter has no rows from t = 301 to 900, but counts on. The phone reads 180 from t = 301 to 901,
     and otherwise 120. Got: **120** for the session, and 120 beside the 5000 m, which is mostly at 180.
   - The counter has a row every 15 s, and the phone reads 150 throughout. Got: **no heart rate**.
   - The counter has a row every 5 s, and the phone reads 150 at just those times. Got: **no heart rate**.

5. **An effort's Pushes/min takes time with no counter for time with no pushes.**
   - Input: an export has t = 0 to 1200 and a cadence of 60, which is missing from t = 201 to 799. A phone
     has the whole ride.
   - Right: 60 beside the 5000 m, which is every reading, and what it gives if the phone measures `5.01t`.
   - Got: **24**.

### For the owner to decide

README.md or NOTES.md names each of these gaps, and the review above doesn't list them. I tried each.

- **A car ride can be a best effort.** The phone went on for 100 s at 79 km/h, and gave a best 100 m of
  0:04.6. A counter with no distance was running beside it, and showed no push. Should that rule it out?
- **A catch-up that takes several rows is believed.** After a stall of 8 s, four rows of 15 m each turned
  a true 0:20.0 into 0:14.0.
- **A sensor that drops out takes the efforts with it.** An export with a cadence in just its first four
  rows gets "No stretch of 100 m counts as an effort." With no cadence at all, it gets six efforts.
- **So can a second device.** A watch whose distance moved by 1 m in all left the phone's 6 km with no
  effort. So did a counter with heights and no distance, beside a phone with no heights on the track.
  The review doesn't say why.
- **A leap in a running total is believed, however large.** A first row of 0, and then a sensor's lifetime
  totals, gave 20 minutes with 2,506 km and 481,200 pushes. There's no warning, and a strike can't mend it.
- **A counter that's left on joins days.** Sunday's and Monday's rides became one session, and all of their
  pushes went to Sunday's week, with no warning.
- **Lost pushes can get no +.** A counter that was blank for ten minutes, and resumed at the same count,
  gave 600 for 1,200. One with a row every 15 s that froze after a minute gave 60 for an hour's 18 km.
- **A count that updates every 5 s passes as coasting.** Steady pushing showed 8:02 of coasting in 20:00,
  and 2.99 m/push for a true 5.00.
- **A CSV in UTC is looked up in the diary in UTC.** A track ride at 16:30 in Zurich, written as 14:30Z,
  missed the diary's line for 16:00 and was ranked as a road ride. Should `--zone` apply to it?
- **An export that splits its readings over trackpoints loses some.** With two for each second, and the
  distance in the second of them, 6 km became 0.0. Heart rates in trackpoints of their own were all lost.
