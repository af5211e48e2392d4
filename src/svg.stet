// The shapes that the picture is made of. Each goes on a line of its own.
import markup
import unicode
import ./geometry { Rectangle }

const style: Html = embed "style.html"

pub const line_height = 17

// Text is set in a fixed-width font, so that its length is known without measuring it.
pub fn text_length(text: Str) -> Int { (unicode.display_width(text) * 67).ceil_div(10) }

pub fn rectangle(class: Str, at: Rectangle) -> Html {
  "<rect class='{class}' x='{at.x}' y='{at.y}' width='{at.width}' height='{at.height}'/>\n"
}

pub fn text(class: Str, x: Int, y: Int, words: Str) -> Html {
  "<text class='{class}' x='{x}' y='{y}'>{words}</text>\n"
}

// Text that reads from the bottom up.
pub fn upright_text(class: Str, x: Int, y: Int, words: Str) -> Html {
  "<text class='{class}' x='{x}' y='{y}' transform='rotate(-90 {x} {y})'>{words}</text>\n"
}

// A square or a disc in the middle of `at`, which shows `tip` under the pointer.
pub fn mark(class: Str, at: Rectangle, is_round: Bool, tip: Str) -> Html {
  size = at.width - 2
  radius = if is_round { size / 2 } else { 1 }
  """
    <rect class='{class}' x='{at.x + 1}' y='{at.y + 1}' width='{size}' height='{size}' rx='{radius}'><title>{tip}</title></rect>

    """
}

pub fn document(width: Int, height: Int, title: Str, shapes: [Html]) -> Text {
  page: Html = """
    <svg xmlns='http://www.w3.org/2000/svg' width='{width}' height='{height}' viewBox='0 0 {width} {height}'>
    <title>{title}</title>
    {style}<rect class='page' width='{width}' height='{height}'/>
    {shapes}</svg>

    """

  page.xml()
}
