test "just these sixteen currencies have no cents" {
  letters = "ABCDEFGHIJKLMNOPQRSTUVWXYZ".char_list()
  codes = letters.flat_map(a => letters.flat_map(b => letters.map(c => "{a}{b}{c}")))
  expect codes.filter(code => not has_cents(code)).join(" ")
    == "BIF CLP DJF GNF ISK JPY KMF KRW PYG RWF UGX VND VUV XAF XOF XPF"
}

expect smallest_units(1200.00, "JPY") == 1200 and smallest_units(0, "JPY") == 0
expect smallest_units(85.5, "JPY") is none and smallest_units(0.01, "JPY") is none
expect smallest_units(85.5, "KWD") == 8550
