// Gives a table of squares a column for each carrier where their names fit across it, and otherwise
// a line for each. style.css has both layouts.
import unicode

pub view CarrierColumns(names: List<Text>, children: view()) {
  live pixels = names.sum(name => least_width(name))

  // A container query can't read a variable, but its `em` is this font size.
  <div
    class="carrier-columns"
    style.font-size="{F64(@pixels) / 16.0}rem"
    style.--carriers="{names.size}"
  >
    children()
  </div>
}

// A generous guess, in pixels. A column needs room for its longest word or a finger, and a gap.
fn least_width(name: Str) -> Int {
  var widest = 28
  for word in name.words() {
    widest =
      max(widest, word.chars.list().sum(letter => if unicode.is_lower(letter) { 8 } else { 14 }))
  }

  widest + 6
}

// This goes in each of a carrier's cells, before its squares.
pub view CarrierLabel(name: Str) { <span class="carrier-label">{name}</span> }
