// The styles that most documents use. Each falls back to decimal.

part of counters

const latin_letters = "abcdefghijklmnopqrstuvwxyz"

// 1, 2, 3
pub const decimal: Style = preset("decimal", :positional(each_char("0123456789")))

// i, ii, iii, up to 3999
pub const lower_roman: Style = roman("lower-roman", "ivxlcdm")
pub const upper_roman: Style = roman("upper-roman", "IVXLCDM")

// a to z, and then aa, ab, ac
pub const lower_alpha: Style = preset("lower-alpha", :alphabetic(each_char(latin_letters)))

pub const upper_alpha: Style =
  preset("upper-alpha", :alphabetic(each_char(latin_letters.upper_ascii())))

// a to z, and then aa, bb, cc, as in statutes and word processors
pub const lower_repeated: Style = preset("lower-repeated", :symbolic(each_char(latin_letters)))

pub const upper_repeated: Style =
  preset("upper-repeated", :symbolic(each_char(latin_letters.upper_ascii())))

// α to ω, and then αα, αβ, αγ
pub const lower_greek: Style =
  preset("lower-greek", :alphabetic(each_char("αβγδεζηθικλμνξοπρστυφχψω")))

// *, †, ‡, §, ‖, ¶, and then **, ††, ‡‡
pub const footnotes: Style = preset("footnotes", :symbolic(each_char("*†‡§‖¶")))

// What guessing and recovery try, unless they're offered others. The order settles ties.
pub const common_styles: List<Style> = [
  decimal,
  lower_roman,
  upper_roman,
  lower_alpha,
  upper_alpha,
  lower_repeated,
  upper_repeated,
  lower_greek,
  footnotes,
]

// Makes a symbol of each Unicode code point, as in each_char("абв").
pub fn each_char(text: Str) -> List<Text> { text.char_list().map(char => "{char}") }

fn roman(name: Str, numerals: Str) -> Style {
  [i, v, x, l, c, d, m] = each_char(numerals) else panic("there are seven numerals")
  terms: List<(Int, Text)> = [
    (1000, m),
    (900, c + m),
    (500, d),
    (400, c + d),
    (100, c),
    (90, x + c),
    (50, l),
    (40, x + l),
    (10, x),
    (9, i + x),
    (5, v),
    (4, i + v),
    (1, i),
  ]

  preset(name, :additive(terms), Range { from: 1, to: 3999 })
}

// This only runs while the package is being built.
fn preset(name: Str, system: System, range: Range? = none) -> Style {
  Style(name, system, range) catch problem { panic("{name} is declared wrongly: {problem}") }
}
