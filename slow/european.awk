# Writes a made-up European count, halfway through its tally: boxes.csv, and sheets1.csv to
# sheets100.csv, each with one more sheet than the last. It has its own random numbers, so that any
# awk writes the same files.
function random() { state = state * 16807 % 2147483647; return state / 2147483647 }
function below(n) { return int(random() * n) }

# Returns a sheet that notes 60 to 99% of a box.
function sheet(box,    noted, text, c) {
  noted = ballots[box] * (0.6 + 0.39 * random())
  text = box ",V" below(200)
  for (c = 1; c <= 27; c++) text = text "," int(noted * appeal[box, c] / total[box] + random())
  return text "," below(3)
}

BEGIN {
  state = 2027
  heading = "box,volunteer"
  for (c = 1; c <= 27; c++) {
    heading = heading ",Candidate " c
    for (d = 0; d < 250; d++) local[d, c] = (0.3 + random()) / (c + 1) ^ 2 * (c + 8)
  }

  print "box,district,ballots" > "boxes.csv"
  for (box = 1; box <= 2500; box++) {
    d = box <= 250 ? box - 1 : below(250)
    ballots[box] = 150 + below(500)
    print box ",District " d + 1 "," ballots[box] > "boxes.csv"
    for (c = 1; c <= 27; c++) total[box] += appeal[box, c] = local[d, c] * (0.7 + 0.6 * random())
    if (d % 5 != 0) waiting[waiting_count++] = box
  }

  for (tallied = 0; tallied < 1250; tallied++) {
    at = below(waiting_count)
    box = waiting[at]
    waiting[at] = waiting[--waiting_count]
    sheets[sheet_count++] = sheet(box)
    if (random() < 0.3) sheets[sheet_count++] = sheet(box)
  }

  for (run = 1; run <= 100; run++) {
    file = "sheets" run ".csv"
    print heading ",spoiled" > file
    for (at = 0; at < sheet_count - 100 + run; at++) print sheets[at] > file
    close(file)
  }
}
