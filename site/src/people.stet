// The four hauliers. You ride as Espérance.
import ./rules/rival { Rival }

pub table Person | called: Str {
  esperance      | "Espérance"
  deo            | "Déo"
  claudine       | "Claudine"
  gerard         | "Gérard"
}

pub table person_of(rival: Rival) -> Person {
  :deo      => :deo
  :claudine => :claudine
  :gerard   => :gerard
}
