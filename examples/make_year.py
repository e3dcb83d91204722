"""Prints a made-up year of readings for a Sydney house with 5 kW of panels.

Usage: python3 make_year.py [MINUTES_BETWEEN_READINGS [DAYS]]
"""
import datetime
import math
import random
import sys

interval = int(sys.argv[1]) if len(sys.argv) > 1 else 5
day_count = int(sys.argv[2]) if len(sys.argv) > 2 else 365
chance = random.Random(1).random
latitude = math.radians(-34)

print("time,solar_kw,house_kw")
for index in range(day_count):
    date = datetime.date(2026, 1, 1) + datetime.timedelta(days=index)
    declination = math.radians(-23.4) * math.cos((date.timetuple().tm_yday + 10) / 365 * math.tau)
    cloud_cover = chance() ** 2
    is_cloudy, appliance_kw = False, 0
    for minute in range(0, 1440, interval):
        hour = (minute + interval / 2) / 60
        sun = math.sin(latitude) * math.sin(declination)
        sun += math.cos(latitude) * math.cos(declination) * math.cos((hour - 12) / 24 * math.tau)
        if chance() < interval / 20:
            is_cloudy = chance() < cloud_cover
            appliance_kw = 2 if 7 < hour < 21 and chance() < 0.12 else 0
        solar = 4.4 * max(sun, 0) ** 0.9 * (0.2 if is_cloudy else 1)
        house = 0.3 + appliance_kw + (0.7 if 17 < hour < 22 else 0)
        print(f"{date} {minute // 60:02}:{minute % 60:02},{solar:.3f},{house:.3f}")
