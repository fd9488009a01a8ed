# Floats a hull at twelve loadings, and finds its longitudinal metacentric height at each.
input length, beam, draught, kg, x[n], z[m], y[n, m]

density = 1.025
easting = 482315.7  # of the stern
dx = length / (n - 1)
lowest_gm = 1e9
wetted = 0
level = 0
for condition in 1..12 {
  weight = density * length * beam * draught * (0.19 + 0.02 * condition)
  low = 0
  high = draught
  volume = 0
  shell = 0
  for halving in 1..26 {
    level = (low + high) / 2
    volume = 0
    shell = 0
    for i in 1..n {
      section = 0
      for j in 2..m {
        if z[j - 1] < level {
          depth = min(z[j], level) - z[j - 1]
          flare = (y[i, j] - y[i, j - 1]) * depth / (z[j] - z[j - 1])
          section = section + depth * (2 * y[i, j - 1] + flare)
          shell = shell + sqrt(depth^2 + flare^2)
        }
      }
      volume = volume + section * dx
    }
    if density * volume < weight { low = level } else { high = level }
  }

  # The waterplane's moments, about the origin of the yard's survey grid.
  if 0.1 * condition <= 0.3 { centre = kg + 0.2 } else { centre = kg }  # Light tanks are slack.
  k = 1
  while k < m - 1 and z[k + 1] < level { k = k + 1 }
  area = 0
  moment = 0
  inertia = 0
  for i in 1..n {
    strip = 2 * dx * (y[i, k] + (y[i, k + 1] - y[i, k]) * (level - z[k]) / (z[k + 1] - z[k]))
    east = easting + x[i]
    area = area + strip
    moment = moment + strip * east
    inertia = inertia + strip * east^2
  }
  gm_long = 0.53 * level + (inertia - moment^2 / area) / volume - centre
  lowest_gm = min(lowest_gm, gm_long)
  wetted = wetted + 2 * dx * shell / 12
}
show level, wetted, lowest_gm
