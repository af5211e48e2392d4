// Lays out the page: the header at the top, the staircase below it, and the panel to its right.
import markup
import ./geometry { Band, Rectangle, tab_width }
import ./panel { Panel }
import ./svg { line_height }

const title = "Cotton lot staircase"
const margin = 24
const title_baseline = 40
const first_line_baseline = 60
const gap_below_header = 22

pub const staircase_left = margin

// `header` is the lines below the title.
pub data Page { header: List<Text> }

fn baseline_of(line: Int) -> Int { first_line_baseline + line * line_height }

// The panel and the first stage's tab both begin here.
fn Page.body_top(self) -> Int { baseline_of(@header.size - 1) + gap_below_header }

pub fn Page.staircase_top(self) -> Int { @body_top() + tab_width }

pub fn Page.header_shapes(self) -> List<Html> {
  var shapes: List<Html> = [svg.text("title", margin, title_baseline, title)]
  for at, line in @header { shapes.push(svg.text("", margin, baseline_of(at), line)) }
  shapes
}

// The panel stands as far left as it can, with a margin between it and any step or its tab.
pub fn Page.frame_for(self, panel: Panel, bands: [Band]) -> Rectangle {
  (top, height) = (@body_top(), panel.height())
  left = geometry.clear_from(bands, top + height + margin + tab_width) + margin
  Rectangle { x: left, y: top, width: panel.width(), height }
}

// Puts the shapes on a page that's just large enough for the header, the staircase and the panel.
pub fn Page.document(self, shapes: [Html], bands: [Band], panel_frame: Rectangle) -> Text {
  last_names = bands[bands.size - 1].names_box()
  var right = max(last_names.right(), panel_frame.right())
  for line in @header { right = max(right, margin + svg.text_length(line)) }
  bottom = max(last_names.bottom(), panel_frame.bottom())
  svg.document(right + margin, bottom + margin, title, shapes)
}
