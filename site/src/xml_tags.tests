fn tags_of(text: Str) -> List<Tag> {
  var scanner = Scanner(text), tags = List<Tag>()
  while scanner.next() is some(tag) { tags.push(tag) }
  tags
}

const document =
  `<?xml version="1.0"?> <!DOCTYPE a [<!----><!-- it's > --><!ENTITY e "<f>">]> <!-- <g/> -->`
    + `<a><b x = '>"' y=""><é/></b >naïve &amp; <![CDATA[<h> & ]]><?pi <i/>?><c.d-1/></a>`

test "each start tag is found with its depth, and nothing that only looks like one" {
  tags = tags_of(document + "\n<!-- end -->\n")
  expect tags.map(tag => "{tag.depth} {tag.name}") == ["0 a", "1 b", "2 é", "1 c.d-1"]
  expect tags[1].attributes.keys() == ["x", "y"] and tags[1].attributes.values() == [`>"`, ""]
}

test "a document that's cut off anywhere is malformed" {
  for size in 0..document.size {
    if document.bytes[..size].utf8() is some(start) { expect tags_of(start) fails Malformed {} }
  }
}

test "a value's references are replaced once, and its line breaks are spaces" {
  tags = tags_of("<a x='&lt;&gt;&amp;lt;&quot;&apos;&#233;&#x1F600;' y='1\r\n2\t3\n4&#10;5'/>")
  expect tags[0].attributes.values() == [`<>&lt;"'é😀`, "1 2 3 4\n5"]
}

test "each kind of mistake is malformed" {
  text = each(
    "<a></b>",
    "<a><b></a></b>",
    "<a/></a>",
    "<a/><a/>",
    "<a/>x",
    "x<a/>",
    "<1/>",
    "< a/>",
    "<a x/>",
    "<a x=1/>",
    "<a x='1'y='2'/>",
    "<a x='1' x='2'/>",
    "<a x='<'/>",
    "<a></a x='1'>",
    "<a x='&'/>",
    "<a>&</a>",
    "<a>&nbsp;</a>",
    "<a>&#0;</a>",
    "<a>&#xD800;</a>",
    "<a>&#;</a>",
    "<a>&#99999999999999999999;</a>",
    "<a>\u{1b}</a>",
    "<a>]]></a>",
    "<a><!-- -- --></a>",
    "<?pi'x?><a/>",
    "<![CDATA[]]><a/>",
    "<a><!DOCTYPE a></a>",
    "<a><?xml version='1.0'?></a>",
    "<!DOCTYPE a [<!ENTITY e '<failure/>'>]><a>&e;</a>",
  )
  expect tags_of(text) fails Malformed {}
}

test "any text can be a value" (value: Text) {
  var written = "", expected = ""
  for char in value.chars {
    if Int(char) < 32 or Int(char) is 0xfffe | 0xffff { continue }
    written.add(if char is '<' | '&' | '"' { "&#{Int(char)};" } else { "{char}" })
    expected.push_char(char)
  }

  expect tags_of("<a x=\"{written}\"/>")[0].attributes.get("x") == expected
}

test "a document with anything spliced in is read or refused, with no panic" (at: u8, piece: Text) {
  cut = Int(at) % document.size
  text = concat([document.bytes[..cut], piece.bytes, document.bytes[cut..]]).utf8_lossy()
  tags = tags_of(text) catch Malformed(_) { return }
  expect tags.count(tag => tag.depth == 0) == 1
}
