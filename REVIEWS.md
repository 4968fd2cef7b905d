# Reviews

## 2027-01-08, of a0f5c80

I tried the built program on stopped sensors, back-to-back files, strikes, cut and doubled files,
spreadsheet CSVs, odd XML, links, odd names, the years 0 to 9999 and extreme options. I also ran 60,000
generated rides, each recorded by two to four faulty devices, against the true ride. Nothing panicked,
and no struck recording timed an effort. An export of 200 hour-long rides takes 2 s.

Unless an input says otherwise, it's a road CSV in one chair, with a row each second `t`. The distance
is `5t` (18 km/h), the pushes are `t`, and the height alternates between 500.0 and 500.1. A "phone" has
blank pushes. Every run below exits with 0, and those under Bugs give no warning.

### Bugs, worst first

1. **A new file at the foot of a hill makes the hill's speed a best effort.**
   - Input: hill.csv has t = 0 to 60, distance `14t` and height `600 - t`. foot.csv is level at 540 m for
     t = 60 to 180. It starts at 14 m/s, and loses 1 m/s every 4 s until it's at 5 m/s.
   - Right: a best 100 m of 0:20.0, which is what it gives if foot.csv starts at t = 59. Rule 2 forbids a
     descent in the run-up "even on ground that only my other device recorded". NOTES.md excuses only a
     hill that no device recorded.
   - Got: first place for 100 m in **0:07.4, at 48.7 km/h, with a Descent of 0.1 m**, and false bests at
     200 m and 400 m. It's the same from t = 61, and with two activities of one export.

2. **A month's speed counts pushing in which the distance wasn't being measured.** April has one ride of
   t = 0 to 1200. She rides at 18 km/h throughout, so May should show 18.0 km/h and 0.0% in each case.
   - May has one such ride, and another that's recorded by a phone and by a push counter with distance 0
     and no heights (or an export with only a cadence). Got: **9.0 km/h, -50.0%** and 2.50 m/push. Without
     the phone's file it's right. NOTES.md says that a device whose distance never changes gives no
     level speed.
   - May's only ride has a tunnel: the distance stays at 3000 from t = 600 to 719, and is 3600 at 720.
     Got: **16.2 km/h, -9.9%**, though the session has all of its 6.0 km.
   - May's only ride has a distance that stays at 3000 from t = 600 on, and a phone measures all of it.
     Got: **9.0 km/h, -50.0%**, beside a session of 6.0 km in 20:00.

3. **A device whose ride is in two files loses one file's pushes or metres.**
   - Input: an export has two activities with a cadence of 60, for t = 0 to 600 and 610 to 1200. A CSV has
     t = 0 to 1200, and its counter stays at 400 from t = 400 on.
   - Right: at least the 1,190 pushes that the export gives alone, by rule 4.
   - Got: **600 pushes, with no +**.
   - Likewise, a phone's two files for those times give 6.0 km alone. Add a push counter with distance 0
     for t = 0 to 1200, and the session and its week have **3.0 km**.

4. **Blank cells let a best effort start in a stall.**
   - Input: t = 0 to 60. The distance stays at 100 from t = 20 to 25, and is 130 at t = 26. The height is
     blank from t = 20 to 24, as when GPS is lost.
   - Right: 100 m in 0:20.0, by rule 9. That's what it gives with the heights filled in.
   - Got: **0:15.0** in first place, and 0:35.0 for 200 m.

5. **Two devices can count the same pushes or metres twice,** against rule 10.
   - Input: a.csv has t = 0 to 1200, but no rows from 601 to 659. Its count is still 600 at t = 660, and
     has caught up to 661 a second later. b.csv has t = 10 to 1190.
   - Right: 1,200 pushes, which is all that she made and what a.csv gives alone.
   - Got: **1,260**.
   - For metres, ride at `6t`. A watch has t = 0 to 100. A phone has a row every 10 s from 0 to 300, and
     its distance sticks at 546 between two rows, so that the rows from 100 to 140 all have that. She
     rode 1.8 km, and it gives **1.9 km**. The generated rides gained at most about a sample's distance
     for each stall.

6. **Beside a counter with no distance, rolling is called resting, and a frozen counter gets no +.**
   - Input: a phone has t = 0 to 1200. A counter for the same time has distance 0 and no heights, and
     stays at 60 pushes from t = 60 on.
   - Right: about 19:00 Unknown and 60+, as it gives if the counter has distances. The phone shows her
     rolling at 18 km/h, and NOTES.md has resting below 0.5 m/s.
   - Got: 6.0 km with 1:00 of pushing, **19:00 of resting, and 60 pushes with no +**.

### For the owner to decide

README.md or NOTES.md names each of these gaps. I tried them, and each can mislead her.

- **An altimeter that sticks for under 2 km, or flickers, hides a descent.** A 60 m hill gave a best
  100 m of 0:07.2, even though her phone recorded the hill. So did a track recording with one height.
  Should a fall that large ever be overruled?
- **A strike can bring in a downhill best.** The watch recorded that hill, and the phone's height only
  flickered. Striking the watch turned a best of 0:18.8 into 0:07.2.
- **A struck recording's false heights cost another device its efforts.** The review says only "No
  stretch of 100 m counts as an effort." This is the open question in NOTES.md.
- **A copy, or the same file named as both a.csv and ./a.csv, outlives a strike.** The review says
  "Struck out: 1 recording.", and still ranks the false 0:05.0 first.
- **A struck recording's drift stays in the month's speed.** A minute of it gave +25.0%. The ticket asked
  for this, but she has no way to take it out.
- **A hill from before the recording began isn't known.** Bug 1's foot.csv alone gives 0:07.4. Should
  an effort count if its run-up wasn't recorded?
- **A distance that creeps, and then catches up, is believed.** With 0.1 m/s for 5 s in place of a
  stall, a true 0:20.0 became 0:15.1.
- **A counter that freezes for under 15 minutes passes as coasting.** She got 400 of 1,200 pushes, with
  no +.
- **A cadence that overcounts beats a working counter.** One that read double gave 2,400 pushes for
  1,200, with no warning.
- **A second's overlap files a whole ride under other conditions.** A road ride in one chair became part
  of a track session in another, and gave no road efforts. There is a warning.
