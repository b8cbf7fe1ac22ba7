// The four hauliers. You ride as Espérance.
import ./rules/rival { Rival }

pub table Person | called: Str {
  esperance      | "Espérance"
  deo            | "Déo"
  claudine       | "Claudine"
  gerard         | "Gérard"
}

pub table person_of(rival: Rival) -> Person {
  :deo      => :deo
  :claudine => :claudine
  :gerard   => :gerard
}

pub table reputation(rival: Rival) -> Str {
  :deo      => "Steady, and seldom bluffs. A good first ride."
  :claudine => "Loads boldly, and loves to mislead."
  :gerard   => "Thirty years on this hill. He thinks ahead."
}
