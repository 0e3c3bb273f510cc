# Prints a show of up to a quarter of an hour, in which people mill about close below a few awkward
# lamps. Each lamp then has many short runs, and needs a long time to turn between them.
#   awk -v seed=1 -f bench/huddle.awk > huddle.show

function below(n) {
  seed = seed * 16807 % 2147483647
  return int(seed / 7) % n
}

function one_of(choices, list) { return list[1 + below(split(choices, list, " "))] }

function point(x) {
  x = below(2001) - 1000
  return sprintf("%.3f,%.3f", size * x / 1000, size * (below(2001) - 1000) / 1000)
}

BEGIN {
  seed = 48271 * seed + 1
  size = one_of("0.03 0.03 0.3 3")
  print "rate " one_of("1 1 10 44")
  for (i = 2 + below(4); i > 0; i--) {
    printf "lamp L%d at %s height 8", i, point()
    printf " facing %d", below(360)
    printf " pan %s", one_of("-720..720 -720..720 -270..270 0..360")
    printf " speed %d", one_of("2 10 10 120")
    printf " tilt %s", one_of("-125..125 -125..125 -1..70")
    print " speed " one_of("9 90") " beam 3"
  }

  for (i = 1 + below(12); i > 0; i--) {
    print "route R" i " height 1"
    longest = one_of("8 30 80")
    for (t = below(200); t < 900; t += 1 + below(longest)) {
      printf "0:%02d:%02d %s\n", t / 60, t % 60, point()
    }
  }
}
