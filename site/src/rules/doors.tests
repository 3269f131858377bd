test "doors go by enumerator, then by street whatever its case, and then by house number" {
  households = [
    "7",
    "28 Cooper's Close",
    "Fulmar Hall",
    "Mill Burn",
    "2 mill burn",
    "08 Mill Burn",
    "9 Mill Burn",
    "10 MILL BURN",
    "10 Mill Burn",
    "10a Mill Burn",
    "11 Mill Burn",
    "99999999999999999999 Mill Burn",
    "1 Mill Burn Lane",
    "MV Aurora",
    "5 Net Loft",
    "quarry Bunkhouse",
    "1 Ward Hill",
  ]
  var doors = List<Door>()
  for enumerator in ["ada Moar", "Ben Learmonth"] {
    for household in households { doors.push(Door { enumerator, household }) }
  }

  for later in 1..doors.size { expect doors[later - 1].rank() < doors[later].rank() }
}
