# Prints a five-hour show in a square of 100 by 50 m, for timing.
#   awk -v lamps=24 -v floats=600 -v performers=4 -f bench/evening.awk > evening.show

# Each awk has a rand() of its own, so this one keeps the show the same everywhere.
function between(low, high) {
  seed = seed * 16807 % 2147483647
  return low + (high - low) * seed / 2147483647
}

function waypoint(second, x, y) {
  ms = int(second * 1000)
  printf "  %d:%02d:%06.3f %.2f,%.2f\n", 18 + ms / 3600000, ms / 60000 % 60, ms % 60000 / 1000, x, y
}

BEGIN {
  if (!seed) seed = 20270108
  print "rate 44"

  # The lamps are evenly spaced on the 288 m around the edge, and face inward.
  for (i = 0; i < lamps; i++) {
    along = (i + 0.5) * 288 / lamps
    if (along < 96) { x = along - 48; y = -24; facing = 90 }
    else if (along < 144) { x = 48; y = along - 120; facing = 180 }
    else if (along < 240) { x = 192 - along; y = 24; facing = 270 }
    else { x = -48; y = 264 - along; facing = 0 }
    printf "lamp L%d at %.2f,%.2f height %d facing %d", i, x, y, 9 + i % 4, facing
    print " pan -270..270 speed 120 tilt -125..125 speed 90 beam 6 reach 45"
  }

  for (i = 0; i < 10; i++) {
    x = -47 + 20 * int(i / 2)
    y = i % 2 ? 27 : -35
    printf "dark House%d height %d corners", i, 7 + i % 3
    printf " %d,%d %d,%d %d,%d %d,%d\n", x, y, x + 14, y, x + 14, y + 8, x, y + 8
  }

  split("-50 -35 -20 -9 0 9 13 9 0 -9 -13 -6 10 30 50", xs, " ")
  split("0 -1 -3 -9 -12 -9 0 9 12 9 0 -11 -11 -3 0", ys, " ")
  for (i = 0; i < floats; i++) {
    printf "route Float%d height %.1f\n", i, between(1.5, 3)
    for (k = 1; k <= 15; k++) {
      second = i * 17810 / floats + (k - 1) * 12.8 + between(0, 2)
      x = xs[k] + between(-1, 1)
      waypoint(second, x, ys[k] + between(-1, 1))
    }
  }

  for (i = 0; i < performers; i++) {
    printf "route Performer%d height 1.5\n", i
    x = between(-40, 40)
    y = between(-18, 18)
    for (second = 0; second <= 18000; second += 10) {
      waypoint(second, x, y)
      east = between(-10, 10)
      north = between(-10, 10)
      x += x + east > 45 || x + east < -45 ? -east : east
      y += y + north > 21 || y + north < -21 ? -north : north
    }
  }
}
