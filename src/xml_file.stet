// Checks that a file is well-formed XML, and lists its elements. It knows nothing of namespaces.
import scan { Scanner }

pub data Element {
  name: Str,
  offset: Size,
  end: Size,        // Its descendants follow it in the list, up to this position.
  text: Text = "",  // What's directly inside it, and not in a child.
}

// Returns none if the file isn't in UTF-8, UTF-16 or an 8-bit encoding that it declares. Those are
// all read as Latin-1, which is right for the ASCII in which names and numbers are written.
pub fn decode(file: [u8]) -> Text? {
  is_big_endian = file.be16(0) == 0xfeff
  if is_big_endian or file.le16(0) == 0xfeff {
    var units = List<u16>()
    for at in 2..file.size by 2 {
      unit = if is_big_endian { file.be16(at) } else { file.le16(at) }
      units.push(try unit)
    }

    return Text.from_utf16(units)
  }

  if file.utf8() is some(text) { return text.trim_prefix("\u{feff}") }
  declaration = (try file.strip_prefix("<?xml")).cut('>').0.lower_ascii()
  if not declaration.contains("iso-8859-") and not declaration.contains("windows-125") {
    return none
  }

  Text.from_latin1(file)
}

const space = ascii_set(" \t\r\n")

// Returns the elements in the order that they open.
pub fn parse(text: Str) -> List<Element> fails scan.ParseError {
  var scanner = scan.new(text)
  _ = scanner.eat_chars_while(is_allowed)
  if not scanner.is_at_end() { fail scanner.error("this character isn't allowed") }

  scanner = scan.new(text)
  skip_asides(edit scanner)
  if scanner.eat("<!DOCTYPE") { skip_doctype(edit scanner) }
  skip_asides(edit scanner)

  var elements = List<Element>(), open = List<Size>()
  loop {
    offset = scanner.offset()
    if open.last() is some(inner) and scanner.eat("</") {
      if read_name(edit scanner) != elements[inner].name {
        fail scanner.error("expected </{elements[inner].name}>")
      }

      scanner.skip_while(space)
      demand(edit scanner, ">")
      elements[inner].end = elements.size
      _ = open.pop()
    } else {
      demand(edit scanner, "<")
      _ = read_name(edit scanner)
      elements.push(Element {
        name: text[offset + 1..scanner.offset()],
        offset,
        end: elements.size + 1,
      })

      skip_attributes(edit scanner)
      if not scanner.eat("/") { open.push(elements.size - 1) }
      demand(edit scanner, ">")
    }

    parent = open.last() else break
    read_content(edit scanner, edit elements[parent].text)
  }

  skip_asides(edit scanner)
  if not scanner.is_at_end() {
    fail scanner.error("there's more after the outermost element")
  }

  elements
}

fn demand(edit scanner: Scanner, wanted: Str) {
  if not scanner.eat(wanted) { fail scanner.error("expected {wanted}") }
}

// Reads up to the next tag.
fn read_content(edit scanner: Scanner, edit text: Text) {
  loop {
    text.add(scanner.eat_until_one_of(content_marks))
    if scanner.is_at_end() { fail scanner.error("the document ends too soon") }
    if scanner.eat("&") {
      text.push_char(read_reference(edit scanner))
    } else if scanner.eat("]") {
      if scanner.eat("]>") { fail scanner.error("]]> ends no CDATA section") }
      text.add("]")
    } else if scanner.eat("<![CDATA[") {
      text.add(scanner.eat_until_text("]]>"))
      demand(edit scanner, "]]>")
    } else if not skip_aside(edit scanner) {
      return
    }
  }
}

const content_marks = ascii_set("<&]")

// Reads what follows an ampersand.
fn read_reference(edit scanner: Scanner) -> Char {
  start = scanner.offset()
  found = referent(scanner.eat_until(';'))
    else fail scanner.error_at(start, "expected a reference such as &amp;")
  demand(edit scanner, ";")
  found
}

fn referent(reference: Str) -> Char? {
  match reference {
    "amp" => '&'
    "lt" => '<'
    "gt" => '>'
    "quot" => '"'
    "apos" => '\''
    else => {
      digits = try reference.strip_prefix("#")
      code = if digits.strip_prefix("x") is some(hex) {
        hex.parse_digits(16)
      } else {
        digits.parse_digits(10)
      }

      found = try Char.of(try u32.of(try code))
      if is_allowed(found) { found } else { none }
    }
  }
}

fn skip_attributes(edit scanner: Scanner) {
  var names = Set<Text>()
  while not scanner.eat_while(space).is_empty()
      and scanner.peek() is some(next)
      and starts_name(next) {
    if not names.add(read_name(edit scanner)) { fail scanner.error("this attribute is repeated") }
    scanner.skip_while(space)
    demand(edit scanner, "=")
    scanner.skip_while(space)
    quote = if scanner.peek() == '\'' { "'" } else { "\"" }
    demand(edit scanner, quote)
    while not scanner.eat(quote) {
      match scanner.next() {
        some('&') => _ = read_reference(edit scanner)
        some('<') | none => fail scanner.error("expected {quote}")
        else => {}
      }
    }
  }
}

fn skip_asides(edit scanner: Scanner) {
  scanner.skip_while(space)
  while skip_aside(edit scanner) { scanner.skip_while(space) }
}

// Skips a comment, a processing instruction or the XML declaration, if one is next.
fn skip_aside(edit scanner: Scanner) -> Bool {
  is_first = scanner.offset() == 0
  if scanner.eat("<!--") {
    _ = scanner.eat_until_text("--")
    demand(edit scanner, "-->")
    return true
  }

  if not scanner.eat("<?") { return false }
  if read_name(edit scanner).equals_no_case_ascii("xml") {
    if not is_first { fail scanner.error("nothing may come before <?xml") }
    skip_attributes(edit scanner)
  } else if not scanner.eat_while(space).is_empty() {
    _ = scanner.eat_until_text("?>")
  }

  demand(edit scanner, "?>")
  true
}

// Its declarations are only matched up, so an entity that it declares stays unknown.
fn skip_doctype(edit scanner: Scanner) {
  var depth = 1
  while depth > 0 {
    if skip_aside(edit scanner) { continue }
    next = scanner.next() else fail scanner.error("the document ends too soon")
    if next == '<' { depth += 1 }
    if next == '>' { depth -= 1 }
    if next is '"' | '\'' {
      _ = scanner.eat_chars_while(each => each != next)
      demand(edit scanner, "{next}")
    }
  }
}

fn read_name(edit scanner: Scanner) -> Str {
  if not (scanner.peek() is some(first) and starts_name(first)) {
    fail scanner.error("expected a name")
  }

  scanner.eat_chars_while(continues_name)
}

// These three are the productions Char, NameStartChar and NameChar of XML 1.0.
fn is_allowed(letter: Char) -> Bool {
  Int(letter) is 9 | 10 | 13 | 0x20..=0xfffd | 0x10000..=0x10ffff
}

fn starts_name(letter: Char) -> Bool {
  letter is 'a'..='z' | 'A'..='Z' | '_' | ':'
    or Int(letter) is 0xc0..=0xd6 | 0xd8..=0xf6 | 0xf8..=0x2ff | 0x370..=0x37d | 0x37f..=0x1fff
    or Int(letter) is 0x200c | 0x200d | 0x2070..=0x218f | 0x2c00..=0x2fef | 0x3001..=0xd7ff
    or Int(letter) is 0xf900..=0xfdcf | 0xfdf0..=0xfffd | 0x10000..=0xeffff
}

fn continues_name(letter: Char) -> Bool {
  starts_name(letter)
    or letter is '0'..='9' | '-' | '.'
    or Int(letter) is 0xb7 | 0x300..=0x36f | 0x203f | 0x2040
}
