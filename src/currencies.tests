test "just these sixteen currencies have no cents" {
  letters = "ABCDEFGHIJKLMNOPQRSTUVWXYZ".char_list()
  codes = letters.flat_map(a => letters.flat_map(b => letters.map(c => "{a}{b}{c}")))
  expect codes.filter(code => not has_cents(code)).join(" ")
    == "BIF CLP DJF GNF ISK JPY KMF KRW PYG RWF UGX VND VUV XAF XOF XPF"
}

expect minor_units(1200.00, "JPY") == 1200 and minor_units(0, "JPY") == 0
expect minor_units(85.5, "JPY") is none and minor_units(0.01, "JPY") is none
expect minor_units(85.5, "KWD") == 8550
