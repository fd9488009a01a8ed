# Metacentric heights by Simpson's rule, with the stations placed on the yard's survey grid.
input length, draught, kg, x[n], z[m], y[n, m]

easting = 482315.7  # of the stern

# Simpson's multipliers go 1, 4, 2, 4, ... 4, 1.
table along[n]
table up[m]
for i in 1..(n - 1) / 2 {
  along[2 * i - 1] = along[2 * i - 1] + 1
  along[2 * i] = 4
  along[2 * i + 1] = 1
}
for j in 1..(m - 1) / 2 {
  up[2 * j - 1] = up[2 * j - 1] + 1
  up[2 * j] = 4
  up[2 * j + 1] = 1
}
dx = length / (n - 1) / 3
dz = draught / (m - 1) / 3

volume = 2 * dx * dz * sum(i in 1..n: along[i] * sum(j in 1..m: up[j] * y[i, j]))
kb = 2 * dx * dz * sum(i in 1..n: along[i] * sum(j in 1..m: up[j] * y[i, j] * z[j])) / volume

# The waterplane's area, and its moments about the grid's origin.
area = 0
moment = 0
inertia = 0
for i in 1..n {
  strip = 2 * dx * along[i] * y[i, m]
  east = easting + x[i]
  area = area + strip
  moment = moment + strip * east
  inertia = inertia + strip * east^2
}

inertia_long = inertia - moment^2 / area
inertia_across = 2 / 3 * dx * sum(i in 1..n: along[i] * y[i, m]^3)

gm = kb + inertia_across / volume - kg
gm_long = kb + inertia_long / volume - kg
show gm, gm_long
