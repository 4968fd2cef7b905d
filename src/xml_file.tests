fn bad_line(text: Str) -> Int? {
  _ = parse(text) catch e { return e.line }
  none
}

test "lists the elements, with their own text and where their descendants end" {
  text = """
    <?xml version='1.0'?><!-- <no/> --><!DOCTYPE a [<!-- ' --><!ATTLIST a b CDATA ">">]><?go <no/>?>
    <a b = '">&lt;' x:c="'">1<x:ü-2><c/></x:ü-2 >&amp;&#x32;]]<![CDATA[<&]]><d /></a> <!---->
    """
  expect parse(text).map(each => "{each.name} {each.end} {each.text}").join(",")
    == "a 4 1&2]]<&,x:ü-2 3 ,c 3 ,d 4 "
}

test "bad markup in an element is refused with its line" {
  tags = ["<b></c>", "</ab>", "<1/>", "< b/>", "<b/ >", "<!DOCTYPE a>", "<?xml version='1.0'?>"]
  attributes = [
    "<b c/>", "<b c=1/>", "<b c='<'/>", "<b c='&'/>", "<b c='1'd='2'/>", "<b c='' c=''/>",
  ]
  texts = ["&", "&nbsp;", "&#0;", "&#xd800;", "&#+65;", "]]>", "\u{1}", "<!-- -- -->", "<?b'?>"]
  for bad in tags[..] + attributes[..] + texts[..] { expect bad_line("<a>\n{bad}\n</a>") == 2 }
}

test "a document has one outermost element, and no text outside it" {
  expect bad_line(
    each("", "a<a/>", "<a/>a", "<a/><a/>", "</a>", "<a/><!--", " <?xml version='1.0'?><a/>")
  ) == 1
}
