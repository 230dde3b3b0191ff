fn assay_of(sacks: [(GoldLiters, Fate)], fuel_liters: Int = 0, tows: Int = 0) -> Assay {
  findings =
    List.filled_by(sacks.size, sack => Finding { sack, gold: sacks[sack].0, fate: sacks[sack].1 })

  Assay { findings, fuel_liters, tows, seam: none }
}

test "the pay is for the gold that came home, less the fees" {
  assay = assay_of(
    [
      (all_gold, :brought_home), (all_gold, :thrown_away), (all_pyrite, :brought_home),
      (all_gold, :brought_home), (all_pyrite, :left_behind),
    ],
    fuel_liters: 41,
    tows: 3,
  )
  expect assay.ledger().map(charge => charge.dollars) == [2000, -200, -123, -750]
  expect assay.pay() == 927
  expect assay.with_fate(:brought_home).map(finding => finding.sack) == [0, 2, 3]
}

test "each star asks for more than the last" {
  expect assay_of([(all_gold, :thrown_away), (all_pyrite, :brought_home)]).stars() == 0
  expect assay_of([(all_gold, :brought_home), (all_gold, :left_behind)]).stars() == 1
  expect assay_of([(all_gold, :brought_home), (all_pyrite, :brought_home)]).stars() == 2
  expect assay_of([(all_gold, :brought_home), (all_pyrite, :thrown_away)], tows: 1).stars() == 2
  expect assay_of([(all_gold, :brought_home), (all_pyrite, :thrown_away)]).stars() == 3
}

expect [0, 1250, -84].map(dollars) == ["$0", "$1,250", "−$84"]
