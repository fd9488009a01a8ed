# The righting levers of a wall-sided barge, at every 5 degrees of heel, and the energy that it
# takes to heel it through the first few hundredths of a degree.
angles in degrees
input beam, draught

bm = beam^2 / (12 * draught)
gm = 0.3 * bm

table gz[7]
for k in 1..7 {
  phi = (k - 1) * 5
  gz[k] = sin(phi) * (gm + bm / 2 * tan(phi)^2)
}

table energy[4]
for k in 1..4 {
  phi = k * 0.01
  energy[k] = gm * (1 - cos(phi)) + bm / 2 * (1 / cos(phi) + cos(phi) - 2)
}
show gz, energy
