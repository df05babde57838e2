// Draws the cube as four shelves, seen from above and in front. The lamps are numbered in the order
// in which they're drawn: 0 is at the back left of the top shelf, and 63 at the front right of the
// bottom one.
import ./word { bit_at }

const side = 4
const view_width = 34

// The cube's twelve edges.
pub const edges: u64 = 0xf99f_9009_9009_f99f

pub const legend = "● lit   · dark   × lit by mistake   ○ dark by mistake"

pub data View { title: Text, lit: u64 }

// Draws the views side by side, and marks each lamp that isn't as intended.
pub fn draw(views: [View], intended: u64) -> Text {
  var lines: List<Text> = [across(views, view => view.title)]
  for shelf in 0..side {
    lines.push("")
    for row in 0..side {
      lines.push(across(views, view => draw_row(view.lit, intended, shelf, row)))
    }
  }

  lines.push("")
  lines.push(across(views, view => tally(view.lit, intended)))
  lines.join("\n")
}

fn across(views: [View], cell: fn(View) -> Text) -> Text {
  views.map(view => cell(view).pad_end(view_width)).join("").trim_end()
}

// Rows that are further back are shifted to the right, which gives a shelf its depth.
fn draw_row(lit: u64, intended: u64, shelf: Int, row: Int) -> Text {
  first = (shelf * side + row) * side
  lamps = List.filled_by(side, i => symbol(bit_at(lit, first + i), bit_at(intended, first + i)))
  " ".repeat(side - 1 - row) + "/ {lamps.join("   ")} /"
}

table symbol(is_lit: Bool, is_intended: Bool) -> Str {
  true  | true  => "●"
  false | false => "·"
  true  | false => "×"
  false | true  => "○"
}

fn tally(lit: u64, intended: u64) -> Text {
  wrong = (lit ^ intended).count_ones()
  if wrong == 0 { "all 64 lamps right" } else { "{wrong.with_noun("lamp", "lamps")} wrong" }
}
