# Prints a five-hour show in which eight people cross a square at 1.3 m/s, inside a ring of lamps.
#   awk -v lamps=24 -v pan=720 -v speed=10 -f bench/walkers.awk > walkers.show

function within(limit) {
  seed = seed * 16807 % 2147483647
  return limit * (2 * seed / 2147483647 - 1)
}

BEGIN {
  if (!seed) seed = 1
  print "dark P height 2 corners -2,-2 2,-2 2,2 -2,2"
  for (i = 0; i < lamps; i++) {
    printf "lamp L%d at %.2f,%.2f", i, 24 * cos(i * 6.283 / lamps), 16 * sin(i * 6.283 / lamps)
    printf " height 8 facing 0 pan -%d..%d speed %d tilt -125..125 speed %d beam 6\n", pan, pan, speed, speed
  }

  for (i = 0; i < 8; i++) {
    print "route W" i " height 1.5"
    for (t = x = y = 0; t < 18000; t += 1 + sqrt((x - from_x) ^ 2 + (y - from_y) ^ 2) / 1.3) {
      printf "%d:%02d:%02d %.2f,%.2f\n", 18 + t / 3600, t / 60 % 60, t % 60, x, y
      from_x = x; from_y = y
      x = within(22); y = within(14)
    }
  }
}
