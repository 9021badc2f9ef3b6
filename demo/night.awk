# Prints a made-up conveyor log for demo/rules.json: awk -v count=400000 -f demo/night.awk
BEGIN {
  srand(1)
  split("COD PLE MAC", codes)
  split("340 265 220", shortest)
  split("750 220 220", spread)
  print "boat,species,state,length_mm,weight_g,temp_c,caught_at"
  for (n = 0; n < count; n++) {
    boat = int(n * 38 / count) + int(rand() * 3)  # Three boats unload at a time.
    s = 1 + int(rand() * 3)
    state = rand() < 0.5 ? "whole" : "gutted"
    mm = shortest[s] + int(rand() * spread[s])
    grams = int(mm * mm * mm * (0.75 + rand() * 0.4) / 100000)
    if (rand() < 0.005) grams *= 2  # Two fish were on the scale.
    degrees = rand() < 0.001 ? "ERR" : sprintf("%.1f", rand() * rand() * 5.5 - 1)
    printf "Boat %02d,%s,%s,%d,%d,%s,2027-01-%02dT%02d:%02d:00+01:00\n",
      boat + 1, codes[s], state, mm, grams, degrees, 5 + (rand() < 0.8), rand() * 24, rand() * 60
  }
}
