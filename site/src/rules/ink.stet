// The colors that a layer can have.

pub table Ink | title: Str | color: Literal {
  gold        | "Gold"     | "#ffb347"
  sky         | "Sky"      | "#4db5ff"
  rose        | "Rose"     | "#ff5c93"
  violet      | "Violet"   | "#9a7bff"
  mint        | "Mint"     | "#46e0b4"
  coral       | "Coral"    | "#ff7550"
  lime        | "Lime"     | "#bfe35a"
  frost       | "Frost"    | "#d5e2ff"
}
