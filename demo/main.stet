// Puts names into Welsh and Irish messages, and then looks up some mutated words.

import ../mutations { Language }
import ../samples

fn print_messages(language: Language, message: Str, values: [Str]) {
  Console.print(message)
  for value in values { Console.print("  {language.fill(message, [("it", value)])}") }
}

fn print_candidates(language: Language, form: Str) {
  candidates = language.undo(form).map(each => "{each.word} ({each.mutation else "unmutated"})")
  Console.print("{form} could be {candidates.join(" or ")}")
}

fn main() {
  welsh = Language(samples.welsh())
  print_messages(welsh, `Croeso i {it}!`, ["Caerdydd", "Llanelli", "Gwynedd", "Dafydd", "Y Bala"])
  print_messages(welsh, `Rydych yn:in {it}.`, ["Bangor", "Caerdydd", "Tywyn", "Aberystwyth"])
  print_messages(welsh, `Llun o y {it} [bach]`, ["cath", "ci", "gardd"])
  print_messages(welsh, `Ewch i <a href="/lle">{it}</a>`, ["Caerdydd", "Y Bala"])

  irish = Language(samples.irish())
  print_messages(irish, `Tá tú i {it}.`, ["Baile Átha Cliath", "Corcaigh", "Inis", "An Fhrainc"])
  print_messages(irish, `Seo an {it} [mór].`, ["fuinneog", "úll", "sráid"])

  print_candidates(welsh, "law")
  print_candidates(irish, "nAthair")
  print_candidates(irish, "nathair")
}
