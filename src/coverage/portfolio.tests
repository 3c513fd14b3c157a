import ./samples { causes, exclusion, floor, grant }

test "a claim isn't admitted twice" {
  var portfolio = Portfolio()
  filed = Claim { id: "C1", causes: causes("wind"), items: [floor("wind")] }
  expect portfolio.admit(filed).id == "C1"
  expect portfolio.admit(filed) fails RepeatedClaim {}
}

test "a misspelled peril is pointed out" {
  var portfolio = Portfolio()
  _ = portfolio.admit(Claim { id: "C1", causes: causes("wind>flod"), items: [floor("flod")] })
  expect portfolio.unnamed_terms([grant("G", "wind"), exclusion("X", "flood")])
    == UnnamedTerms { perils: ["flod"], property: ["dwelling"] }
}

test "a peril that a clause only comes after is named too" {
  var portfolio = Portfolio()
  _ = portfolio.admit(Claim { id: "C1", causes: causes("wind>rain"), items: [floor("rain")] })
  clause = Clause { ..grant("G", "rain"), after: ["wind"], property: ["dwelling"] }
  expect portfolio.unnamed_terms([clause]) == UnnamedTerms { perils: [], property: [] }
}
