"""make_season.py FOLDER WEEKS: writes a made-up season, and prints its sessions and pushes.

The racer slowly gets fitter. Week 7 is a training camp, her road has a tunnel with no signal, and
on Saturdays she also carries a phone, which counts no pushes.
"""
import random
import sys
from datetime import datetime, timedelta
from pathlib import Path

FIRST_MONDAY = datetime.fromisoformat("2026-04-06T09:00:00+02:00")
ROAD = [(7000, 0), (2000, 0.03), (1500, -0.04), (6000, 0)]  # Lengths in metres, and slopes.
TUNNEL = (13000, 13300)
PLAN = [(0, "roller", 45), (1, "track", 60), (3, "road", 75), (5, "road", 130)]  # With minutes.
CAMP = [(2, "road", 120), (4, "track", 80), (6, "road", 120)]


def slope_at(distance):
    distance %= sum(length for length, _ in ROAD)
    for length, slope in ROAD:
        if distance < length:
            return slope
        distance -= length


def ride(surface, minutes, power):
    """Yields the second, distance, height, heart rate and pushes. The power is in W/kg."""
    speed, distance, height, pulse, pushes = 0, 0, 504, 90, 0
    for second in range(minutes * 60):
        yield second, distance, height, round(pulse), int(pushes)
        slope = slope_at(distance) if surface == "road" else 0
        resting = surface == "track" and second % 480 > 300
        pushing = not resting and speed < 10
        drive = power / max(speed, 2) if pushing else -0.2 * resting
        speed = max(0, speed + drive - 9.81 * (slope + 0.007) - 0.002 * speed**2)
        distance += speed
        height += speed * slope
        pulse += ((110 + 40 * power if pushing else 95) - pulse) / 30
        pushes += (0.9 + speed / 12) * pushing


def write(path, surface, start, samples, counts_pushes):
    lines = [f"# surface: {surface}", "# chair: carbon", "time,distance,height,heart_rate,pushes"]
    for second, distance, height, pulse, pushes in samples:
        if surface == "road" and TUNNEL[0] < distance < TUNNEL[1]:
            continue
        time = (start + timedelta(seconds=second)).isoformat()
        height += random.uniform(-0.3, 0.3)
        lines.append(f"{time},{distance:.2f},{height:.1f},{pulse},{pushes if counts_pushes else ''}")
    path.write_text("\n".join(lines) + "\n")


def main(folder, weeks):
    random.seed(1)
    folder.mkdir(parents=True, exist_ok=True)
    totals = []
    for week in range(weeks):
        for day, surface, minutes in PLAN + (CAMP if week == 6 else []):
            start = FIRST_MONDAY + timedelta(weeks=week, days=day)
            power = (1.5 if surface == "track" else 1.1) + 0.1 * week / weeks
            minutes += random.randint(-10, 10)
            samples = list(ride(surface, minutes, power * random.uniform(0.96, 1.04)))
            write(folder / f"{start.date()}-watch.csv", surface, start, samples, True)
            if day == 5:
                write(folder / f"{start.date()}-phone.csv", surface, start, samples[20::3], False)
            totals.append(samples[-1][-1])
    print(len(totals), "sessions,", sum(totals), "pushes")


main(Path(sys.argv[1]), int(sys.argv[2]))
