// What's wrong with a font or a string file, and where.
import scan { Scanner }

pub data Damage { line_number: Int, problem: Text }

// The fault is where a scanner of the whole file has got to.
pub fn damage_at(scanner: Scanner, problem: Str) -> Damage {
  Damage { line_number: scan.position(scanner.text, scanner.offset()).line, problem }
}
