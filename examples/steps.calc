# Fills a box-shaped tank to a depth of one metre, a tenth of a metre at a time.
input length, beam

depth = 0
volume = 0
while depth < 1 {
  volume = volume + length * beam * 0.1
  depth = depth + 0.1
}
show volume
