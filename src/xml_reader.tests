// The namespace, name and text of each of the root's children.
fn children(text: Str) -> List<Text> {
  var reader = Reader(text), found = List<Text>()
  _ = reader.next_child(0)
  while reader.next_child(1) {
    start = "{reader.namespace}|{reader.name}|{reader.attributes.get("v") else ""}|"
    found.push(start + reader.inner_text())
  }

  has_more = reader.next_child(0)
  expect not has_more
  found
}

test "references, CDATA, comments and instructions are read as XML says" {
  expect children(
    `<r><a v = '"&apos;>'>&lt;&#233;&#x1F3D4;<!-- <b> --><![CDATA[<&]]><?pi <?><i>&gt;&amp;&quot;</i ></a><é/></r>`
  ) == [`|a|"'>|<é🏔<&>&"`, "|é||"]
}

test "a namespace lasts until its element ends" {
  expect children(`<r xmlns="1" xmlns:p="2"><a xmlns="3"/><b/><p:c xmlns:p="4"></p:c><p:d/></r>`)
    == ["3|a||", "1|b||", "4|c||", "2|d||"]
}

test "what may surround the root is skipped" {
  doctype = `<!DOCTYPE r SYSTEM "a>b" [<!-- ' --><!ENTITY e '>'>]>`
  expect children("<?xml version='1.0'?>\n{doctype}<!-- c -->\n<r/>\n<?pi?><!-- c -->\n") == []
  expect children(doctype + "<r>&e;</r>") fails ParseError { .. }
}

test "broken markup is refused" {
  broken = each(
    "<a>",
    "</a>",
    "<a></A>",
    "<a/ >",
    "< a/>",
    "<1/>",
    "<p:a/>",
    "<a xmlns:p='1'/><p:a/>",
    "<a b/>",
    "<a b=1/>",
    "<a b='1\"/>",
    "<a b='<'/>",
    "<a b='&'/>",
    "<a b='1'c='2'/>",
    "<a b='1' b='1'/>",
    "&",
    "a & b;",
    "&amp",
    "&#;",
    "&#0;",
    "&#xD800;",
    "&#x110000;",
    "&#99999999999999999999;",
    "\u{1}",
    "]]>",
    "<!-- a -- b -->",
    "<!--",
    "<![CDATA[",
    "<?pi",
    "<?xml version='1.0'?>",
    "<!DOCTYPE r>",
  )
  expect children("<r>{broken}</r>") fails ParseError { .. }
}

test "a document is exactly one element" {
  expect children(
    each("", " ", "<!-- c -->", "x<r/>", "<r/>x", "<r/><r/>", "<r/></r>", "<![CDATA[]]><r/>")
  ) fails ParseError { .. }
}
