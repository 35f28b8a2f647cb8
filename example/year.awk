# Prints a made-up hours.csv for 2027, at about 50 degrees north.
BEGIN {
  pi = 3.14159265
  split("31 28 31 30 31 30 31 31 30 31 30 31", days_in)
  print "hour,sun,source_pu,homes,shops"
  for (month = 1; month <= 12; month++) for (date = 1; date <= days_in[month]; date++) {
    day++
    summer = -cos(2 * pi * (day + 10) / 365)
    tilt = 0.41 * summer
    clear_sky = 0.3 + 0.7 * (day * 37 % 101) / 100
    is_open = day % 7 != 3  # The shops close on Sundays.
    for (hour = 0; hour < 24; hour++) {
      height = 0.766 * sin(tilt) + 0.643 * cos(tilt) * cos(pi * (hour - 12) / 12)
      sun = height > 0 ? height * clear_sky : 0
      peaks = 0.3 * exp(-(hour - 7.5) ^ 2 / 3) + 0.6 * exp(-(hour - 19) ^ 2 / 6)
      homes = (0.2 + peaks) * (1 - 0.25 * summer)
      shops = is_open && hour >= 8 && hour < 18 ? 0.9 : 0.2
      printf "2027-%02d-%02d %02d:00,%.3f,1.02,%.3f,%.3f\n", month, date, hour, sun, homes, shops
    }
  }
}
