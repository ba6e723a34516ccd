import ./formula as formulas

// The required elements, a slash, and the optional ones.
fn split(text: Str) -> Text {
  composition = Composition.of(formulas.parse(text))
  [composition.required, composition.optional]
    .map(list => list.map(element => elements.symbol(element)).join(" "))
    .join(" / ")
}

test split {
  "SiO2"                  => "O Si / "
  "CaSO4·2H2O"            => "H O S Ca / "
  "SiO2·nH2O"             => "H O Si / "
  "SiO2·0-2H2O"           => "O Si / H"
  "(Mg,Fe)2SiO4"          => "O Si / Mg Fe"
  "(Au,Ag)"               => " / Ag Au"
  "Ca5(PO4)3(F,Cl,OH)"    => "O P Ca / H F Cl"
  "Fe(Fe,Ni)2S4"          => "S Fe / Ni"
  "Pb(SO4,CrO4)"          => "O Pb / S Cr"
  "(□,Na)Mg[(Si,Al)O3,F]" => "Mg / O F Na Al Si"
  "KxMn1-xO2"             => "O Mn / K"
}
