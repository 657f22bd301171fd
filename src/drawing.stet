// What the report's pictures have in common: their colors, and areas built from rectangles.

import markup

// `regained` is sun that the proposal takes and the recommended design gives back. The legend lists
// the paints in this order, and an elevation writes its areas in it.
pub table Paint | color: Str | meaning: Str {
  shade         | "#aab4c4"  | "in shade already"
  sun           | "#ffe08a"  | "still in sun"
  regained      | "#f08a3c"  | "lost as proposed, and given back"
  lost          | "#8e1f3d"  | "lost to the addition"
}

pub const ink = "#222b38"

// Any number of rectangles in one color. As a single path, they show no hairlines where they meet.
pub type Area { paint: Paint, outline: Text = "" }

pub fn Area.new(paint: Paint) -> Area { Area { paint } }

pub fn pixels(amount: F64) -> Text { "{amount.round_to(2)}" }

pub fn Area.add(edit self, x: F64, y: F64, width: F64, height: F64) {
  if height == 0.0 { return }
  @outline.add("M{pixels(x)} {pixels(y)}h{pixels(width)}v{pixels(height)}h{pixels(-width)}z")
}

pub fn Area.svg(self) -> Html {
  if @outline.is_empty() { return "" }
  "<path fill='{@paint.color}' d='{@outline}'/>"
}

// `remedy` names what's recommended in place of the proposal, if anything is.
pub fn legend(remedy: Str?) -> Html {
  var items = List<Html>()
  for paint in Paint.all {
    var meaning = "{paint.meaning}"
    if paint == :regained { meaning += " by {remedy else continue}" }
    items.push("""
      <li><svg width="14" height="14"><rect width="14" height="14" fill="{paint.color}"/></svg>
      {meaning}</li>
      """)
  }

  "<ul class='legend'>{items}</ul>"
}
