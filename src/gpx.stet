// Reads the recorded points of a GPX file. It knows just enough XML to find them, and to notice
// that a file was cut short.
import scan { Scanner }
import ./geo { Point }

// The markup that holds no elements, by how it begins after "<" and how it ends.
const skipped: List<(Text, Text)> = [("!--", "-->"), ("![CDATA[", "]]>"), ("?", "?>"), ("!", ">")]

// An element's start tag, with the only two attributes that matter here.
data Tag { name: Str, latitude: F64? = none, longitude: F64? = none, is_empty: Bool = false }

// Returns the points of all the file's tracks, in order.
pub fn read_trace(source: [u8]) -> List<Point> {
  claim if succeeds { result.size > 0 }

  text = source.utf8_lossy()  // Only ASCII is needed, so Latin-1 will do too.
  var scanner = scan.new(text), open = List<Str>(), points = List<Point>()
  loop {
    _ = scanner.eat_until('<')
    start = scanner.offset()
    if not scanner.eat("<") { break }
    if skipped.first_where(((opening, _)) => scanner.rest.starts_with(opening)) is some((_, end)) {
      _ = scanner.eat_until_text(end)
      scanner.expect_token(end)
    } else if scanner.eat("/") {
      name = read_name(edit scanner)
      if open.pop() != name {
        fail scanner.error_at(start, "this end tag matches no start tag")
      }

      scanner.expect_token(">")
    } else {
      tag = read_tag(edit scanner)
      if not tag.is_empty { open.push(tag.name) }
      if tag.name == "trkpt" or tag.name.ends_with(":trkpt") {
        points.push(tag.point() else fail scanner.error_at(start, "expected a valid lat and lon"))
      }
    }
  }

  if not open.is_empty() { fail scanner.error("the file is cut short") }
  if points.is_empty() { fail scanner.error("the file has no GPX track points") }
  points
}

fn read_tag(edit scanner: Scanner) -> Tag {
  var tag = Tag { name: read_name(edit scanner) }
  if tag.name.is_empty() { fail scanner.error("expected an element's name") }
  loop {
    if scanner.eat_token(">") { return tag }
    if scanner.eat_token("/>") { return Tag { ..tag, is_empty: true } }
    _ = scanner.skip_to_token()
    attribute = read_name(edit scanner)
    scanner.expect_token("=")
    value = read_quoted(edit scanner)
    if attribute == "lat" { tag.latitude = value.trim().to_float() }
    if attribute == "lon" { tag.longitude = value.trim().to_float() }
  }
}

fn read_name(edit scanner: Scanner) -> Str {
  scanner.eat_chars_while(c => {
    c is 'a'..='z' | 'A'..='Z' | '0'..='9' | ':' | '_' | '-' | '.' or c.utf8_size() > 1
  })
}

fn read_quoted(edit scanner: Scanner) -> Str {
  quote = if scanner.skip_to_token() == '\'' { "'" } else { `"` }
  scanner.expect_token(quote)
  value = scanner.eat_until_text(quote)
  scanner.expect_token(quote)
  value
}

fn Tag.point(self) -> Point? { Point.of(try @latitude, try @longitude) }
