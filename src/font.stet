// A tiny font, with just the characters that the legend needs.

pub const height = 5

// Returns a character's rows from the top, with a # for each dot.
pub table glyph(character: u8) -> [Str; 5]? {
  '0'  => ["###", "#.#", "#.#", "#.#", "###"]
  '1'  => [".#.", "##.", ".#.", ".#.", "###"]
  '2'  => ["###", "..#", "###", "#..", "###"]
  '3'  => ["###", "..#", "###", "..#", "###"]
  '4'  => ["#.#", "#.#", "###", "..#", "..#"]
  '5'  => ["###", "#..", "###", "..#", "###"]
  '6'  => ["###", "#..", "###", "#.#", "###"]
  '7'  => ["###", "..#", ".#.", ".#.", ".#."]
  '8'  => ["###", "#.#", "###", "#.#", "###"]
  '9'  => ["###", "#.#", "###", "..#", "###"]
  '.'  => [".", ".", ".", ".", "#"]
  'l'  => ["#", "#", "#", "#", "#"]
  'x'  => ["...", "...", "#.#", ".#.", "#.#"]
  else => none
}

// Returns one row of a label's dots, with a gap between characters.
pub fn dots(label: Str, row: Int) -> Text {
  label.bytes.map(character => (glyph(character) else panic("the font has it"))[row]).join(".")
}

expect dots("0.5", 1) == "#.#...#.."
expect dots("0.5", 4) == "###.#.###"
