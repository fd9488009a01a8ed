# The weight that sinks a hull by one micrometre, from the difference of two displacements.
input length, draught, x[n], y[n, m]

density = 1.025
sinkage = 0.000001
dx = length / (n - 1)

before = dx * sum(i in 1..n: 2 * y[i, m] * draught)
after = dx * sum(i in 1..n: 2 * y[i, m] * (draught + sinkage))
weight = density * (after - before)
show weight
