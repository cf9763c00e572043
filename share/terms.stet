// What a master asks of an apprentice. A form shows the message that follows each `where`.
import time

// The classic İznik patterns. A set's tiles are drawn in one of these, whatever its motif is
// called.
pub table Pattern | label: Str  | meaning: Str {
  tulip           | "Lale"      | "Tulip"
  carnation       | "Karanfil"  | "Carnation"
  rosette         | "Penç"      | "Rosette"
  saz_leaf        | "Saz"       | "Reed leaf"
  three_pearls    | "Çintemani" | "Three pearls"
  star            | "Yıldız"    | "Seljuk star"
  cypress         | "Selvi"     | "Cypress"
  spiral          | "Haliç"     | "Spirals"
}

pub type MotifName = Text
  where not it.is_blank() and it.char_count() <= 60, "Name the motif in up to 60 characters."

pub type Target = Int where 1 <= it <= 2_000, "Ask for 1 to 2,000 tiles."
pub type Note = Text where it.char_count() <= 500, "Keep this to 500 characters."

// `target` is how many accepted tiles finish the set.
pub data Terms {
  pattern: Pattern,
  motif: MotifName,
  target: Target,
  due: time.Date? = none,
  instructions: Note = "",
}
