// Doctypes, heads and bodies.

import tidyinline { Counts }
import tidyinline/document_html { BadNesting }
import ./documents { document, tidy }

test "a fragment stays a fragment, with its doctype" {
  document.check(
    "<!DOCTYPE html>\n<UL class=x><li><b>a</b><li>b</ul><table><tr><td><b>1<td><td>2</table>",
    "<!DOCTYPE html>\n<ul class=\"x\"><li><b>a</b></li><li>b</li></ul>"
      + "<table><tr><td><b>1</b></td><td></td><td>2</td></tr></table>",
  )
}

test "a doctype comes back as written, if only white space or comments come before it" {
  before = each("", " \n", "<!--c--> ", "<!--DOCTYPE html-->")
  document.check_unchanged("{before}<!docType HTML  PUBLIC '-//W3C//DTD &amp;'\r\n><p>x</p>")
  document.check("\u{feff}</><!doctype html>", "<!doctype html>")
}

test "a doctype that doesn't begin the document becomes a comment" {
  before = each("x", "<meta>", "<!doctype a>", "<p></p>")
  document.check("{before}<!doctype html>", "{before}<!--doctype html-->")
  document.check("</b><!doctype html>", "<!--doctype html-->")
  document.check("<?x <!doctype html>", "<!--?x <!doctype html-->")
}

test "white space and comments stay where they are, even outside the body" {
  document.check_unchanged(
    "<!DOCTYPE html>\n<html lang=\"en\">\n<head>\n<title>a &amp; b</title>\n"
      + "<noscript><img></noscript></head>\n<!--1--><body>\n<p>x</p>\n</body>\n<!--2--></html>\n<!--3-->"
  )

  document.check_unchanged(
    each("<body>x</body>\n", "<html>x</html>\n", "<title>t</title> <body></body>")
  )
}

test "a page of frames comes back as it was" {
  document.check_unchanged("<html><head></head><frameset><frame></frameset></html>", undeclared: [
    "frameset",
  ])
}

test "the omitted end tags of a head and a body are supplied" {
  document.check("<html><head><meta><body>x", "<html><head><meta></head><body>x</body></html>")
  document.check("<head><meta>\n x", "<head><meta>\n </head>x")
  document.check("<html><body>x</html>\n", "<html><body>x</body></html>\n")
}

test "an end tag with no start tag isn't written" {
  document.check("</p></head><b>1</body><!--c--></html>2", "<b>1<!--c-->2</b>")
}

test "what a browser adds to the head or the body after its end tag goes inside it" {
  document.check(
    "<head></head>\n<style></style><body>",
    "<head><style></style></head>\n<body></body>",
  )
  document.check(
    "<html><body>1</body>\n<!--c--></html> <p>2",
    "<html><body>1\n <p>2</p></body><!--c--></html>",
  )
}

test "white space after the body goes into an element that's still open, or is opened again" {
  document.check("<body><p><b>x</p></body>\n", "<body><p><b>x</b></p><b>\n</b></body>")
  document.check("<body><pre>x</body>\n<!--c-->", "<body><pre>x\n</pre></body><!--c-->")
}

test "dropping an empty mark doesn't move what follows it into the head" {
  document.check(
    "<head></head><b></b> <style></style>",
    "<head></head></body> <style></style>",
    Counts { empty: 1 },
  )
}

test "a second or late start tag with no attributes is left out" {
  document.check(
    `<meta charset="utf-8"><html><head></head><body><p><b>a</b><b>b</b></p></body></html>`,
    `<meta charset="utf-8"><body><p><b>ab</b></p></body>`,
    Counts { merged: 1 },
  )

  document.check(
    "<body><p>a</p><blockquote><html><body><p>b</p></body></html></blockquote></body>",
    "<body><p>a</p><blockquote><p>b</p></blockquote></body>",
  )

  document.check(each("x<html>", "x<head>", "x<BODY />"), "x")
  document.check(each("<meta><html>", "<meta><head>"), "<meta>")
  document.check("<html><html>", "<html></html>")
  document.check(each("<head><head>", "<head></head><head>"), "<head></head>")
  document.check("<body></body><body>", "<body></body>")
  document.check("<head><b></b></head><body>", "<head></head>", Counts { empty: 1 })
}

test "a start tag that's left out still does what it does in a browser" {
  name = each("head", "body")
  document.check("<pre><{name}>\nx", "<pre>\n\nx</pre>")
  document.check("<body>a</body><{name}><!--c-->", "<body>a<!--c--></body>")
  document.check("<body>a</body><html><!--c-->", "<body>a</body><!--c-->")
  document.check("<table><colgroup><{name}><col>", "<table><colgroup></colgroup><col></table>")
  document.check("<table><colgroup><html><col>", "<table><colgroup><col></colgroup></table>")
}

test "a second or late start tag with attributes is refused" {
  expect tidy(each("x", "<html>", "<meta>") + "<html lang=en>") fails BadNesting { name: "html" }
  expect tidy(each("x", "<head></head>", "<meta>") + "<head x>") fails BadNesting { name: "head" }
  before = each("x", "<body></body>", "<head><b></b></head>", "<body><p>a</p>")
  expect tidy(before + `<body class="x">`) fails BadNesting { name: "body" }
}
