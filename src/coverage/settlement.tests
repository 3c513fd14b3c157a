import ./amounts { Amount }

// Reads bounds such as "A=100 B=50".
fn bounds(words: Str) -> Set<Bound> {
  Set.of(words.words().map(word => {
    (clause, some(digits)) = word.cut('=') else panic("no amount")
    Bound { clause, amount: Amount.read(digits) else panic("not an amount") }
  }))
}

fn payable(item: Id, amount: Money, limits: Str = "", deductibles: Str = "") -> Payable {
  Payable { item, amount, limits: bounds(limits), deductibles: bounds(deductibles) }
}

// What's paid, what's deducted and by which clause, and what's over which limits.
fn settled(parts: [Payable]) -> Text {
  Settlement { deductible, over_limit, paid, deducted_by, limited_by, .. } = settle(parts)
  "{paid}, less {deductible} [{deducted_by else ""}], over {over_limit} [{limited_by.join(" ")}]"
}

expect settled([]) == "0.00, less 0.00 [], over 0.00 []"

test "the deductible that leaves least is taken, though another has a larger amount" {
  expect settled([
    payable("a", 30, deductibles: "big=500"),
    payable("b", 70, deductibles: "small=40"),
  ]) == "60.00, less 40.00 [small], over 0.00 []"
}

test "a tie in what deductibles leave and take goes to the id that sorts first" {
  expect settled([payable("a", 30, deductibles: each("x=30 Y=99 z=50", "z=50 Y=99 x=30"))])
    == "0.00, less 30.00 [Y], over 0.00 []"
}

test "a deductible that takes nothing isn't named" {
  expect settled([payable("a", 0, deductibles: "D=5"), payable("b", 9, deductibles: "E=0")])
    == "9.00, less 0.00 [], over 0.00 []"
}

test "loss above a limit absorbs the deductible" {
  (amount, expected): (Money, Str) = each(
    (105, "95.00, less 10.00 [D], over 0.00 []"),
    (110, "100.00, less 10.00 [D], over 0.00 []"),
    (110.01, "100.00, less 10.00 [D], over 0.01 [L]"),
  )
  expect settled([payable("a", amount, "L=100", "D=10")]) == expected
}

test "only loss above a limit on its own parts absorbs a deductible" {
  (amount, expected): (Money, Str) = each(
    (100, "95.00, less 10.00 [D], over 45.00 [M]"),
    (104, "99.00, less 10.00 [D], over 45.00 [L M]"),
    (120, "105.00, less 10.00 [D], over 55.00 [L M]"),
  )
  expect settled([payable("a", amount, "L=100", "D=10"), payable("b", 50, "M=5")]) == expected
}

// Without "d", silver isn't exceeded, so "a" goes first and leaves no room for "b" or "c".
test "the other parts take their turns by themselves, even if that allows them less" {
  (deductibles, expected): (Str, Str) = each(
    ("", "1501.00, less 0.00 [], over 1500.00 [art work]"),
    ("D=1", "1000.00, less 1.00 [D], over 2000.00 [art work]"),
    ("D=0", "1001.00, less 0.00 [], over 2000.00 [art work]"),
  )
  expect settled([
    payable("a", 1000, "art=1000 away=1000 silver=1000"),
    payable("b", 1000, "art=1000 work=1500"),
    payable("c", 1000, "away=1000 work=1500"),
    payable("d", 1, "silver=1000", deductibles),
  ]) == expected
}

test "a part under two exceeded limits waits for those under one" {
  expect settled([
    payable("a", 10, "L=10 M=10"),
    payable("b", 10, "L=10"),
    payable("c", 10, "M=10"),
  ]) == "20.00, less 0.00 [], over 10.00 [L M]"
}

test "only a limit that's exceeded and has no room left is named" {
  expect settled([payable("a", 50, "roomy=40 tight=10"), payable("b", 5, "exact=5")])
    == "15.00, less 0.00 [], over 40.00 [tight]"
}

// With the middle part last, the other two would both be paid in full.
test "parts under as many exceeded limits go by item and then share, even if that allows less" {
  (item, share, paid): (Id, Id, Money) =
    each(("a", "z", 10), ("b", "a", 10), ("b", "z", 20), ("c", "a", 20))
  parts = [
    Payable { ..payable("b", 10, "K=10 L=10"), share: "m" },
    Payable { ..payable(item, 10, "L=10 M=10"), share },
    Payable { ..payable("b", 10, "M=10 N=10"), share: "n" },
    payable("y", 1, "K=10 nil=0"),
    payable("z", 1, "N=10 nil=0"),
  ]
  expect settle(parts).paid == paid and settle(parts.reversed()).paid == paid
}

test "the largest amounts can be settled" {
  most = Amount.units(Int.max_value())
  expect settled([payable("a", most, "L={most}", "D={most}")])
    == "0.00, less {most} [D], over 0.00 []"
  expect settled([payable("a", most, "L=0")]) == "0.00, less 0.00 [], over {most} [L]"
}
