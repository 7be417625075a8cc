test "just these sixteen currencies have no cents" {
  letters = "ABCDEFGHIJKLMNOPQRSTUVWXYZ".char_list()
  codes = letters.flat_map(a => letters.flat_map(b => letters.map(c => "{a}{b}{c}")))
  expect codes.filter(code => not has_cents(code)).join(" ")
    == "BIF CLP DJF GNF ISK JPY KMF KRW PYG RWF UGX VND VUV XAF XOF XPF"
}
