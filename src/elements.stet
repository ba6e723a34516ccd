// The chemical elements, in order of atomic number.

// REE comes last. It stands for rare earths that a formula doesn't name.
const symbols: List<Text> = """
  H He Li Be B C N O F Ne Na Mg Al Si P S Cl Ar K Ca Sc Ti V Cr Mn Fe Co Ni Cu Zn Ga Ge As Se Br Kr
  Rb Sr Y Zr Nb Mo Tc Ru Rh Pd Ag Cd In Sn Sb Te I Xe Cs Ba La Ce Pr Nd Pm Sm Eu Gd Tb Dy Ho Er Tm
  Yb Lu Hf Ta W Re Os Ir Pt Au Hg Tl Pb Bi Po At Rn Fr Ra Ac Th Pa U Np Pu Am Cm Bk Cf Es Fm Md No
  Lr Rf Db Sg Bh Hs Mt Ds Rg Cn Nh Fl Mc Lv Ts Og REE
  """.words()
  .map(word => "{word}")

pub const count = 119

pub type Element = Int where 0 <= it < count

pub fn symbol(element: Element) -> Str { symbols[element] }

pub fn from_symbol(text: Str) -> Element? {
  wanted = if text == "Ln" { "REE" } else { text }
  Element.of(try symbols.find_where(known => known == wanted))
}

expect symbols.size == count
expect from_symbol("Fe") == 26 - 1 and from_symbol("U") == 92 - 1
expect from_symbol("Ln") == from_symbol("REE") and from_symbol("FE") is none
