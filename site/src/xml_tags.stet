// Goes through the start tags of an XML document, and checks that all of it is well formed. Text is
// passed over, and so is a DOCTYPE, so an entity that's declared there is never expanded.

pub type Malformed {}

// `depth` is the number of elements that it's inside.
pub data Tag { name: Text, attributes: Map<Text, Text>, depth: Int }

pub type Scanner { text: Str, at: Int = 0, open: List<Text> = [], has_root: Bool = false }

const spaces = ascii_set(" \t\r\n")
const controls = ascii_set_where(c => c < ' ' and c is not '\t' | '\r' | '\n')

pub fn Scanner.new(text: Str) -> Scanner {
  if text.bytes.find_in(controls) is not none
      or text.contains("\u{fffe}")
      or text.contains("\u{ffff}") {
    fail Malformed {}
  }

  Scanner { text }
}

// It's none only at the end of a whole document, so one that's cut off fails.
pub fn Scanner.next(edit self) -> Tag? {
  loop {
    @pass_text()
    if @at == @text.size {
      if not @has_root or not @open.is_empty() { fail Malformed {} }
      return none
    }

    if @accept("</") {
      if @open.pop() != @name() { fail Malformed {} }
      _ = @accept_spaces()
      @demand(">")
    } else if @accept("<!--") {
      _ = @until("--")
      @demand(">")
    } else if @accept("<?") {
      start = @at - 2
      if @name().equals_no_case_ascii("xml") and not @text[..start].is_blank() { fail Malformed {} }
      if @accept_spaces() { _ = @until("?>") } else { @demand("?>") }
    } else if not @open.is_empty() and @accept("<![CDATA[") {
      _ = @until("]]>")
    } else if not @has_root and @accept("<!DOCTYPE") {
      @pass_doctype()
    } else {
      return @start_tag()
    }
  }
}

fn Scanner.start_tag(edit self) -> Tag {
  if @has_root and @open.is_empty() { fail Malformed {} }
  @has_root = true
  @demand("<")
  var tag = Tag { name: @name(), attributes: Map(), depth: @open.size }
  loop {
    is_spaced = @accept_spaces()
    if @accept("/>") { return tag }
    if @accept(">") { break }
    name = @name()
    if not is_spaced or tag.attributes.has(name) { fail Malformed {} }
    tag.attributes[name] = @value()
  }

  @open.push(tag.name)
  tag
}

fn Scanner.value(edit self) -> Text {
  _ = @accept_spaces()
  @demand("=")
  _ = @accept_spaces()
  quote = if @text.bytes.get(@at) == '\'' { "'" } else { "\"" }
  @demand(quote)
  written = @until(quote)
  if written.has('<') { fail Malformed {} }

  // A line break or a tab is a space, unless it's written as a reference.
  unescape(written.replace("\r\n", " ").replace("\r", " ").replace("\n", " ").replace("\t", " "))
}

fn Scanner.pass_text(edit self) {
  if @open.is_empty() {
    _ = @accept_spaces()
    return
  }

  passed = @text[@at..].cut('<').0
  if passed.contains("]]>") { fail Malformed {} }
  if passed.has('&') { _ = unescape(passed) }
  @at += passed.size
}

fn Scanner.pass_doctype(edit self) {
  var unclosed = 1
  while unclosed > 0 {
    while @accept("<!--") { _ = @until("-->") }
    byte = @text.bytes.get(@at) else fail Malformed {}
    @at += 1
    match byte {
      '<' => unclosed += 1
      '>' => unclosed -= 1
      '"' => _ = @until("\"")
      '\'' => _ = @until("'")
      else => {}
    }
  }
}

// Any character outside ASCII is taken for a letter.
fn Scanner.name(edit self) -> Text {
  start = @at
  while @text.bytes.get(@at) is some(byte) {
    is_letter = byte >= 0x80 or byte is 'a'..='z' | 'A'..='Z' | '_' | ':'
    if not (is_letter or (@at > start and byte is '0'..='9' | '-' | '.')) { break }
    @at += 1
  }

  if @at == start { fail Malformed {} }
  @text[start..@at]
}

fn Scanner.accept(edit self, wanted: Str) -> Bool {
  is_next = @text.bytes[@at..].starts_with(wanted)
  if is_next { @at += wanted.size }
  is_next
}

fn Scanner.accept_spaces(edit self) -> Bool {
  start = @at
  @at = @text.bytes.skip(start, spaces)
  @at > start
}

fn Scanner.demand(edit self, wanted: Str) {
  if not @accept(wanted) { fail Malformed {} }
}

// Moves past the next `end`, and returns what came before it.
fn Scanner.until(edit self, end: Str) -> Text {
  start = @at
  size = @text.bytes[start..].find_bytes(end) else fail Malformed {}
  @at += size + end.size
  @text[start..start + size]
}

fn unescape(written: Str) -> Text {
  var plain = "", rest = written
  loop {
    (before, after) = rest.cut('&')
    plain.add(before)
    (reference, some(following)) = (after else return plain).cut(';') else fail Malformed {}
    plain.push_char(character(reference) else fail Malformed {})
    rest = following
  }
}

fn character(reference: Str) -> Char? {
  code = match reference {
    "lt" => return '<'
    "gt" => return '>'
    "amp" => return '&'
    "quot" => return '"'
    "apos" => return '\''
    else => if reference.strip_prefix("#x") is some(digits) {
      try digits.parse_digits(16)
    } else {
      try (try reference.strip_prefix("#")).parse_digits(10)
    }
  }

  if code is 9 | 10 | 13 | 0x20..=0xfffd | 0x10000..=0x10ffff { Char.of(code) } else { none }
}
