// Reads XML an element at a time, and checks that it's well formed, even in the parts it skips.
import scan { ParseError, Scanner }

const white_space = ascii_set(" \t\r\n")
const markup = ascii_set("<&")
const forbidden = ascii_set_where(c => c < ' ' and c is not '\t' | '\r' | '\n')

const name_ends =
  ascii_set_where(c => c is not 'a'..='z' | 'A'..='Z' | '0'..='9' | '_' | '-' | '.' | ':')

// Returns none unless the file is in UTF-8, is marked as UTF-16, or says that it's in Latin-1.
pub fn decoded(source: [u8]) -> Text? {
  is_big_endian = source.starts_with([0xfe, 0xff])
  if is_big_endian or source.starts_with([0xff, 0xfe]) {
    var units = List<u16>()
    for at in 2..source.size by 2 {
      units.push(try if is_big_endian { source.be16(at) } else { source.le16(at) })
    }

    return Text.from_utf16(units)
  }

  if source.starts_with("<?xml") {
    declaration = source.cut('>').0.lower_ascii().replace("'", `"`)
    if declaration.contains(`"iso-8859-1"`) { return Text.from_latin1(source) }
  }

  (try source.utf8()).trim_prefix("\u{feff}")
}

pub type Reader {
  // These describe the element that was opened last.
  pub readonly name: Str = "",  // Without its prefix.
  pub readonly namespace: Text = "",
  pub readonly attributes: Map<Text, Text> = Map(),
  pub readonly offset: Size = 0,

  scanner: Scanner,
  open: List<Open> = [],
  bindings: List<Binding> = [],
  has_closed_itself: Bool = false,
  has_root: Bool = false,
}

// An element whose end tag is still to come, and how many bindings there were before it.
data Open { tag: Str, bindings: Size }
data Binding { prefix: Str, namespace: Text }
type Event = opened | closed | text(Text) | skipped

pub fn Reader.new(text: Str) -> Reader fails ParseError {
  scanner = scan.new(text)
  if text.find_in(forbidden) is some(at) { fail scanner.error_at(at, "a control character") }
  Reader { scanner }
}

// How many elements are open. The root is at depth 1.
pub fn Reader.depth(self) -> Int { @open.size }

// The line that an offset is on, counted from 1.
pub fn Reader.line_at(self, offset: Size) -> Int { scan.position(@scanner.text, offset).line }

// Opens the next child of the element at `depth`, or returns false once that element has ended.
// Depth 0 is the whole document.
pub fn Reader.next_child(edit self, depth: Int) -> Bool fails ParseError {
  while @open.size >= depth {
    if depth == 0 and @open.is_empty() and @has_root and @scanner.is_at_end() { break }
    if @next() is :opened and @open.size == depth + 1 { return true }
  }

  false
}

// Reads the rest of the open element, and returns all of the text in it.
pub fn Reader.inner_text(edit self) -> Text fails ParseError {
  depth = @open.size
  var all = ""
  while @open.size >= depth {
    if @next() is :text(text) { all += text }
  }

  all
}

fn Reader.next(edit self) -> Event fails ParseError {
  if @has_closed_itself { return @close() }
  if @scanner.is_at_end() { fail @scanner.error("the file ends too soon") }

  start = @scanner.offset()
  if not @scanner.eat("<") { return @text() }

  if @scanner.eat("/") {
    tag = read_name(edit @scanner)
    if not (@open.last() is some(last) and last.tag == tag) {
      fail @scanner.error_at(start, "an end tag that doesn't match")
    }

    @scanner.skip_while(white_space)
    pass(edit @scanner, ">")
    return @close()
  }

  if @scanner.eat("!--") {
    _ = read_through(edit @scanner, "--")
    pass(edit @scanner, ">")
  } else if @scanner.eat("?") {
    is_declaration = read_name(edit @scanner).equals_no_case_ascii("xml")
    if is_declaration and not @scanner.text[..start].is_blank() {
      fail @scanner.error_at(start, "a declaration that isn't at the start")
    }

    _ = read_through(edit @scanner, "?>")
  } else if not @open.is_empty() and @scanner.eat("![CDATA[") {
    return :text(read_through(edit @scanner, "]]>"))
  } else if not @has_root and @scanner.eat("!DOCTYPE") {
    skip_doctype(edit @scanner)
  } else {
    @open_element(start)
    return :opened
  }

  :skipped
}

fn Reader.text(edit self) -> Event fails ParseError {
  start = @scanner.offset()
  if @open.is_empty() {
    if @scanner.eat_while(white_space).is_empty() {
      fail @scanner.error("text outside the root element")
    }

    return :skipped
  }

  text = read_text(edit @scanner, markup)
  if @scanner.text_since(start).contains("]]>") { fail @scanner.error_at(start, "a stray ]]>") }
  :text(text)
}

fn Reader.open_element(edit self, start: Size) fails ParseError {
  if @has_root and @open.is_empty() { fail @scanner.error_at(start, "a second root element") }

  tag = read_name(edit @scanner)
  @open.push(Open { tag, bindings: @bindings.size })
  @has_root = true
  @offset = start
  @attributes.clear()
  loop {
    has_space = not @scanner.eat_while(white_space).is_empty()
    @has_closed_itself = @scanner.eat("/>")
    if @has_closed_itself or @scanner.eat(">") { break }
    if not has_space { fail @scanner.error("expected >") }
    @read_attribute()
  }

  (before, after) = tag.cut(':')
  prefix = if after is none { "" } else { before }
  @name = after else before
  @namespace = match @bindings.last_where(binding => binding.prefix == prefix) {
    some(binding) => binding.namespace
    none if after is none => ""
    none => fail @scanner.error_at(start, "a prefix that isn't declared")
  }
}

const double_quoted_ends = ascii_set(`<&"`)
const single_quoted_ends = ascii_set("<&'")

fn Reader.read_attribute(edit self) fails ParseError {
  name = read_name(edit @scanner)
  if @attributes.has(name) { fail @scanner.error("an attribute that's given twice") }

  @scanner.skip_while(white_space)
  pass(edit @scanner, "=")
  @scanner.skip_while(white_space)
  (quote, ends) = if @scanner.peek_byte() == '\'' {
    ("'", single_quoted_ends)
  } else {
    (`"`, double_quoted_ends)
  }

  pass(edit @scanner, quote)
  value = read_text(edit @scanner, ends)
  pass(edit @scanner, quote)

  (before, after) = name.cut(':')
  if before == "xmlns" {
    @bindings.push(Binding { prefix: after else "", namespace: value })
  }

  @attributes[name] = value
}

fn Reader.close(edit self) -> Event {
  closed = @open.pop() else panic("only an open element is closed")
  @bindings.truncate(closed.bindings)
  @has_closed_itself = false
  :closed
}

fn pass(edit scanner: Scanner, expected: Str) fails ParseError {
  if not scanner.eat(expected) { fail scanner.error("expected {expected}") }
}

fn read_through(edit scanner: Scanner, end: Str) -> Str fails ParseError {
  before = scanner.eat_until_text(end)
  pass(edit scanner, end)
  before
}

fn read_name(edit scanner: Scanner) -> Str fails ParseError {
  name = scanner.eat_until_one_of(name_ends)
  if name.is_empty() or name[0] is '0'..='9' | '-' | '.' | ':' {
    fail scanner.error("expected a name")
  }

  name
}

// Reads up to one of `ends`, which has to include the & that begins a reference.
fn read_text(edit scanner: Scanner, ends: AsciiSet) -> Text fails ParseError {
  var text = Text(scanner.eat_until_one_of(ends))
  while scanner.eat("&") {
    start = scanner.offset()
    character = referred_to(scanner.eat_until(';'))
      else fail scanner.error_at(start, "an unknown reference after &")
    pass(edit scanner, ";")
    text.push_char(character)
    text += scanner.eat_until_one_of(ends)
  }

  text
}

fn referred_to(reference: Str) -> Char? {
  code = match reference {
    "lt" => return '<'
    "gt" => return '>'
    "amp" => return '&'
    "apos" => return '\''
    "quot" => return '"'
    else => if reference.strip_prefix("#x") is some(digits) {
      try digits.parse_digits(16)
    } else {
      try (try reference.strip_prefix("#")).parse_digits(10)
    }
  }

  if code < 128 and forbidden.has(u8(code)) { return none }
  Char.of(try u32.of(code))
}

// No entity that a DOCTYPE declares is known afterward, so one can't grow a file or read another.
fn skip_doctype(edit scanner: Scanner) fails ParseError {
  var depth = 1
  while depth > 0 {
    if scanner.eat("<!--") {
      _ = read_through(edit scanner, "-->")
      continue
    }

    match scanner.next() else fail scanner.error("the file ends too soon") {
      '<' => depth += 1
      '>' => depth -= 1
      '"' => _ = read_through(edit scanner, `"`)
      '\'' => _ = read_through(edit scanner, "'")
      else => {}
    }
  }
}
