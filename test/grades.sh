#!/bin/sh
# Other tests run vector code a lane at a time. This works out each fish's grade from the demo's
# rules, copied out here, and compares it with where the built program's vectors put the fish.
set -e
. "$(dirname "$0")/common.sh"

readable_night 100000 > night.csv
fishlots --packing-list boxes.csv night.csv > report.txt

awk -F, '
  function size(code, g, mm) {
    if (code == "PLE") return mm >= 410 ? 1 : mm >= 350 ? 2 : mm >= 270 ? 3 : ""
    if (code == "MAC") return g >= 500 ? 1 : g >= 200 ? 2 : g >= 100 && mm >= 200 ? 3 : ""
    if (g >= 1200) return g >= 8000 ? 1 : g >= 4500 ? 2 : g >= 2300 ? 3 : 4
    return g >= 350 && mm >= 350 ? 5 : ""
  }

  function freshness(code, h, c) {
    if (c < (code == "MAC" ? -2 : -1.5)) return ""
    if (code == "PLE") return h <= 24 && c <= 2 ? "E" : h <= 96 && c <= 4 ? "A" : ""
    if (code == "MAC")
      return h <= 12 && c <= 1.5 ? "E" : h <= 36 && c <= 3 ? "A" : h <= 60 && c <= 4 ? "B" : ""
    return h <= 24 && c <= 2 ? "E" : h <= 72 && c <= 4 ? "A" : h <= 144 && c <= 6 ? "B" : ""
  }

  function suits(code, g, mm) {
    return leanest[code] * mm ^ 3 <= g * 1e7 && g * 1e7 <= fattest[code] * mm ^ 3
  }

  # These are in hundredths.
  BEGIN {
    factor["COD"] = 117; leanest["COD"] = 60; fattest["COD"] = 150
    factor["PLE"] = 105; leanest["PLE"] = 70; fattest["PLE"] = 160
    factor["MAC"] = 109; leanest["MAC"] = 55; fattest["MAC"] = 130
  }

  FNR == 1 { next }

  FILENAME == "night.csv" {
    grams = $3 == "whole" ? $5 + 0 : int(($5 * factor[$2] + 50) / 100)
    split($7, time, /[-T:]/)
    hours = (7 - time[3]) * 24 + 6 - time[4] - time[5] / 60
    s = size($2, grams, $4 + 0); f = freshness($2, hours, $6 + 0)
    is_sold = s != "" && f != "" && suits($2, grams, $4)
    due[FNR] = is_sold ? $1 " " $2 " " $3 " " s " " f : "inspection"; left++
  }

  FILENAME == "report.txt" && !("inspection" in place) {
    n = split($0, w, " ")
    if (n == 0) place["inspection"] = "inspection"
    else place[w[1]] = w[2] " " w[3] " " w[4] " " w[n - 5] " " w[n - 4] " " w[n - 3]
  }

  FILENAME == "boxes.csv" {
    if (place[$1] != due[$3]) { print "line " $3 " is in " place[$1] ", not " due[$3]; exit 1 }
    left--
  }

  END { if (left != 0) exit 1 }
' night.csv report.txt boxes.csv
