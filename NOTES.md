# Notes

## Open questions
SPEC.md leaves these open. Each has the answer that the program gives today.

- **What is "the allowed descent"?** 1 m for each kilometre, as for road records, plus 1 m for the
  altimeter's noise. Both are options. It limits the greatest fall from any point to any later one,
  and not just start to finish, since a dip is faster than level ground. The 500 m before the
  stretch count too, even if she stopped there, since a chair carries a hill's speed onto the flat.
- **What is a recording gap?** More than 10 s between two samples (an option), or a leap in distance
  at over 120 km/h, as when a watch catches up after a tunnel.
- **Is a track always level?** Not if its file has heights, since the recording may include the way
  there. A track with no heights is level, and rollers always are.
- **When are two recordings one session?** When their times overlap. So the files have to be one
  racer's, and the devices' clocks have to be right.
- **What is a sudden increase?** More than 30% (an option) above the average of the four weeks before.
- **Which files do her devices write?** Unknown, so the program reads a plain CSV of its own.

## Rules that must always hold
1. A best effort of mine never spans a gap in the recording.
2. A best effort of mine never drops more than the allowed descent, and nor does its run-up.
3. My track, road and roller results are never ranked against each other.
4. A session that two devices recorded counts once.
5. A week's pushes are exactly the sum of its sessions' pushes.
6. My months are compared only in the same chair and on the same surface.
