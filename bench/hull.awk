# Prints a hull file to four decimals: awk -v stations=201 -v waterlines=41 -f hull.awk
BEGIN {
  span = 142.6; beam = 21.3; draught = 7.8
  printf "length = %s\nbeam = %s\ndraught = %s\nkg = 7.1\ntable x = [", span, beam, draught
  for (i = 0; i < stations; i++) printf "%.4f, ", span * i / (stations - 1)
  printf "]\ntable z = ["
  for (j = 0; j < waterlines; j++) printf "%.4f, ", draught * j / (waterlines - 1)
  print "]\ntable y = ["
  for (i = 0; i < stations; i++) {
    along = 2 * i / (stations - 1) - 1
    half = beam / 2 * (1 - (along < 0 ? 0.7 * (-along) ^ 3.4 : along ^ 2.7))
    printf "  ["
    for (j = 0; j < waterlines; j++) printf "%.4f, ", half * (1 - (1 - j / (waterlines - 1)) ^ 3.1)
    print "],"
  }
  print "]"
}
