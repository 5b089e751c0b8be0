// Draws the full-size cutting template, with its key below the sheet unless the card is bare.
import markup
import ./design { Design }
import ./geometry { Mm, show }
import ./lines { Kind }
import ./scenes { Card }
import ./svg

const margin: Mm = 8
const key_width: Mm = 130
const key_height: Mm = 20

// A fold's first dash is short, so that even a fold of 1 mm has a gap and can't be taken for a cut.
table Pen | kind: Kind | color: Str | dashes: Str       | label: Str {
  inward  | :inward    | "#1565c0"  | "0.6 0.4"         | "fold inward (valley)"
  outward | :outward   | "#d32f2f"  | "0.4 0.6 2.2 0.6" | "fold outward (mountain)"
  cut     | :cut       | "#000000"  | "none"            | "cut"
}

data Page { width: Mm, height: Mm, margin: Mm }

fn page_for(card: Card) -> Page {
  if card.is_bare {
    return Page { width: card.width, height: card.height * 2, margin: 0 }
  }

  Page {
    width: max(card.width, key_width) + margin * 2,
    height: card.height * 2 + key_height + margin * 2,
    margin,
  }
}

// Each pen has its own path, and the cuts come last, so that a cutting machine scores first.
pub fn draw(planned: Design) -> Text {
  card = planned.scene.card
  page = page_for(card)
  (width, height) = (show(page.width), show(page.height))
  top_left = "{show(-card.side() - page.margin)} {show(-card.height - page.margin)}"
  var layers = List<Html>()
  for pen in Pen.all {
    layers.push("<g id=\"{pen.name}\">{stroke(pen, svg.lines_path(planned, pen.kind))}</g>\n")
  }

  if not card.is_bare { layers.push(key(planned.scene.title, card)) }

  picture: Html = """
    <svg xmlns="http://www.w3.org/2000/svg" width="{width}mm" height="{height}mm"
      viewBox="{top_left} {width} {height}">
    <title>{planned.scene.title}: cutting template</title>
    {layers}</svg>

    """
  picture.xml()
}

fn stroke(pen: Pen, path: Str) -> Html {
  """
    <path fill="none" stroke="{pen.color}" stroke-width="0.2" stroke-dasharray="{pen.dashes}"
      d="{path}"/>
    """
}

fn key(title: Str, card: Card) -> Html {
  var samples = List<Html>()
  for column, pen in Pen.all {
    x = column * 48
    samples.push("""
      {stroke(pen, "M{x},12 h10")}<text x="{x + 12}" y="13">{pen.label}</text>

      """)
  }

  """
    <g id="key" transform="translate({show(-card.side())} {show(card.height)})"
      font-family="sans-serif" font-size="2.8" fill="#444444">
    <text y="7" font-size="4" font-weight="bold">{title}</text>
    {samples}<path fill="none" stroke="#444444" stroke-width="0.2" d="M0,17 v2 h50 v-2"/>
    <text x="52" y="19">Print at 100%, so that this bar is 50 mm long.</text>
    </g>

    """
}
