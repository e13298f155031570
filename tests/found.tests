// Paragraphs on which a drawn test once failed, with the others from the same draw. They're written
// out, so that they stay the same when a generator changes.

import tidyinline { Kind }
import ./paragraphs { tidied }
import ./repeat_rules { check_paragraph }
import ./style_nesting { check_splits, check_splits_and_order }
import ./style_rules { check_dependent_values, check_links, check_set_twice, check_values }

fn named(names: Str, priority: Int = 0) -> List<Kind> {
  names.split('|').map(name => Kind { name, priority })
}

// Joins the lines of some HTML, which has no white space between its tags.
fn unwrapped(lines: Str) -> Text { lines.lines().map(line => line.trim()).join("") }

test "a span that gives its block's value twice isn't left behind" {
  kinds = named("b|span[color font-family]|span[font-size width]")
    + named("span[color font-size width]|span[font]|span[color color]")
    + named("span[color font-family font-size]", priority: -1)
    + named("a|span[color font-family font-size width]", priority: 1)

  var source = unwrapped("""
    <span style=color:1;color:1><span style=color:2;font-size:1;font-family:1>éé</span></span>
    <span style=color:1;color:1><span style=color:2;font-size:1;font-family:1>éé</span></span>
    <span style=font-family:1;color:2;font-size:2;width:2><a rel=x>
      <span style=color:2;font-size:1;font-family:1>éé</span></a></span>
    <span style=font-family:1;color:2;font-size:2;width:2>
      <span style=color:2;font-size:1;font-family:2><a rel=x>
      <span style=color:2;font-size:1;font-family:1>x</span></a></span></span>
    <span style=color:2;font-size:1;font-family:2><a rel=x>
      <span style=color:2;font-size:1;font-family:1><br></span></a></span>
    """)
  check_paragraph(kinds, `<p style="color:2;font-family:1;width:1">`, source)

  source = unwrapped("""
    <span style=width:2;font-size:2;color:1>x<span style=font-family:1em;color:inherit><br></span>
      <a href=x style=color:1><span style=width:2;font-size:1em;color:2>yy</span>
      <span style=color:1;font-family:2>xx</span></a></span>
    <span style=color:1;font-family:1>x</span>
    """)
  check_paragraph(
    kinds,
    `<p style="color:2;font-family:2;font-size:inherit;width:inherit">`,
    source,
  )
}

test "a repeat of a block's value that only shows after two passes is dropped" {
  kinds = named("b|span[font-family]|span[color font-size]")
    + named("span[color font-family font-size]|span[color width]")
    + named("span[color font-family width]|span[font-size width]")
    + named("span[color font-size width]|span[color font-family font-size width]")
    + named("span[class color]|span[font font-size]|span[color color]")
    + named("span[font-family width]", priority: -1)
    + named("a|span[font-family font-size]", priority: 1)
    + [
      Kind { name: "span[color]", excludes: ["span[font-size]"] },
      Kind { name: "span[color font-family]", excludes: ["span[color]"] },
      Kind { name: "span[font-size]", excludes: ["span[font-size width]"], priority: 1 },
      Kind { name: "span[width]", nesting: :stacks, priority: 1 },
      Kind { name: "span[font-family font-size width]", excludes: ["span[class color]"] },
    ]

  var source = unwrapped("""
    <span style=font-family:2;width:1><span style=font-size:2;font-family:1;width:2>x</span>
      </span>
    <span style=font-family:2;font-size:1;width:1><span style=font-family:2;width:1>
      <span style=font-size:2;font-family:1;width:2><br></span></span></span>
    <span style=font-family:2;font-size:1;width:1><span style=font-family:2;width:1>
      <span style=color:1;font-family:1>x</span></span></span>
    <span style=font-family:2;font-size:1;width:1><span style=font-family:2;width:1>
      <span style=width:2><span style=color:1;font-family:1><b>
      <span style=width:1;font-size:2;font-family:1>x</span></b></span></span></span></span>
    <span style=color:1;font-family:1><b><br></b></span><br>éé
    """)
  check_paragraph(kinds, `<p style="color:1;font-family:1;font-size:1;width:1">`, source)

  source = unwrapped("""
    <span style=font-family:1;width:1;font-size:inherit>yy</span>
    <span style=font-size:1;font-family:inherit><span style=font-size:1;color:1em><a rel=x><br>
      <span style=width:1;color:1em>x<span style=font-size:1;font:1em><br>x</span>yy</span>
      <span style=font-size:1;color:inherit;width:1em;font-family:2><span style=color:1em;color:2>
      yy</span><br><span style=width:inherit;font-family:inherit><br><br><br></span></span></a>
      </span><b><span style=color:inherit;font-size:1;font-family:1em>x
      <span style=font-size:inherit;font-family:2><br></span>
      <span style=width:inherit;font-family:1><br><a href=x style=color:1em;width:1>yy</a></span>
      </span></b></span>
    """)
  check_paragraph(kinds, `<p style="color:inherit;width:2">`, source)
}

test "a relative size after a font in one style is relative to what's outside" {
  var kinds = named("span[color opacity]|span[font]|span[font font-size]")
    + named("span[color font font-size]")
    + named("span[font-size]", priority: -1)
    + [
      Kind { name: "a", excludes: ["u"] },
      Kind { name: "b", excludes: ["span[color opacity]"] },
      Kind { name: "u", excludes: ["span[class opacity]"] },
      Kind { name: "span[class opacity]", nesting: :accumulates, excludes: ["b"] },
    ]

  var source = unwrapped("""
    <span style=font-size:1;color:1em;font:inherit>yyyy<span style=font-size:1em>
      <span style=font:2;color:2;font-size:1em><span style=font-size:1;font:1><br></span><br>
      <span style=color:1;opacity:inherit><a rel=x>yy</a>yy<br></span></span>x
      <span style=opacity:1em;color:inherit>x</span></span></span>
    <b>x</b>
    <span style=opacity:1em;color:1>yy<u><br><br></u><span style=font:2;font-size:inherit>yy
      </span></span>
    """)
  check_dependent_values(kinds, source)

  source = "<br><br>x"
  check_dependent_values(kinds, source)

  kinds = named("b[top]|b[left opacity width]|span[color left]")
    + named("span[color left opacity]|span[color left opacity width]")
    + named("a|b[color left opacity top]|span[left opacity top]", priority: 1)
    + named("b[color left opacity width]|span[color]", priority: 1)
    + named("span[color left opacity top]|span[left opacity top width]", priority: 2)
    + named("span[opacity]|span[color top]", priority: 2)
    + [
      Kind { name: "span[left opacity width]", excludes: ["span[color left opacity top]"] },
      Kind { name: "span[left top width]", excludes: ["a"], priority: 2 },
    ]

  source = unwrapped("""
    <span style=left:2;color:1em><span style=color:inherit;top:1em><a href=x style=color:1><br>
      </a><span style=left:2;opacity:1;color:1;top:inherit>xx
      <span style=opacity:inherit;color:2;top:1;left:2>xyy</span></span>
      <b style=width:inherit;left:1em;color:inherit;opacity:1em>yy<a href=x style=color:1><br>
      <b style=left:1em;width:2;opacity:1>x<br>x</b><br></a></b></span>
      <span style=width:1;left:1;opacity:2;top:1><span style=left:2;top:2;opacity:2><br>yy</span>
      </span><span style=color:2;top:1em;opacity:1em;left:inherit>xx</span></span>
    <span style=top:1em;color:inherit><span style=color:2;opacity:2;left:1>yy<a rel=x><br>
      <b style=top:1;opacity:1em;left:1;color:1>xyy</b><span style=width:1;left:1em;opacity:1em>
      yyyyx</span></a></span></span>
    """)
  check_dependent_values(kinds, source)

  source = unwrapped("""
    <span style=color:inherit;width:1em;left:2;opacity:1>
      <span style=opacity:1em;color:1;top:1em;left:inherit>
      <span style=opacity:1;left:1em;top:1;width:inherit><a href=x style=color:1em;width:1>
      <span style=opacity:2;color:1;left:2><span style=left:1em;top:1em;color:1em;opacity:1em>éé
      </span></span></a></span></span></span>
    <span style=color:inherit;width:1em;left:2;opacity:1>
      <span style=opacity:1em;color:1;top:1em;left:inherit>
      <span style=opacity:1;left:1em;top:1;width:inherit><a href=x style=color:1em;width:1>
      <span style=opacity:2;color:1;left:2><span style=color:inherit>x</span></span></a></span>
      </span></span>
    """)
  check_dependent_values(kinds, source)
}

test "an absolute size after a relative font in one style hides the fonts outside" {
  var kinds = named("b|u|b[color]|span[opacity width]|span[color color]")
    + named("a|span[font font-size]|span[color font-size]", priority: 1)
    + [Kind { name: "span[color font font-size]", excludes: ["span[font font-size]"] }]

  var source = unwrapped("""
    <span style=font-size:1em;font:1em>x<br>x</span>
    <span style=font-size:inherit;font:1><span style=opacity:1em;width:1em>
      <span style=color:inherit;color:inherit><span style=font:1;font-size:inherit>xx<u>yyxyy</u>
      </span><span style=font:1em;font-size:1em><u>x<br></u></span></span><br></span></span>
    <b><span style=font:2;font-size:inherit><a href=x style=color:1><br></a>
      <span style=color:1;color:1><br></span></span></b>
    """)
  check_dependent_values(kinds, source)

  source = unwrapped("""
    <span style=font-size:inherit;color:1;font:inherit><span style=color:1;color:1><br></span>
      </span>
    <span style=font-size:inherit;color:1;font:inherit><span style=color:1;color:1>
      <span style=font:1em;font-size:2>éé</span></span></span>
    <a rel=x><span style=color:1;color:1><span style=font:1em;font-size:2>x</span></span></a>
    <a rel=x><span style=color:1;color:1><span style=font:1em;font-size:2><br></span></span></a>
    <span style=color:1;color:1><b><span style=font:1em;font-size:2>x</span></b></span>
    <span style=color:1;color:1><b><span style=font:1em;font-size:2><br></span></b></span>
    <span style=opacity:1em;width:2><span style=color:1;color:1><b>
      <span style=font:1em;font-size:2>éé</span></b></span></span>
    <b><span style=font:1em;font-size:2>x</span></b>
    <a rel=x><span style=opacity:1em;width:1em><b>x</b></span></a>
    <b><br></b>
    """)
  check_dependent_values(kinds, source)

  kinds = named("span[color left opacity]|span[width]")
    + named("span[color left opacity top]|span[color left]", priority: 1)
    + named("b[color]|span[color opacity]|b[width]|span[top width]", priority: 2)
    + named("b[color left width]|b[left width]", priority: 2)
    + [
      Kind { name: "a", excludes: ["span[color left opacity top]"] },
      Kind { name: "b[opacity]", excludes: ["span[color left opacity top]"] },
      Kind { name: "b[color left opacity top]", excludes: ["b[left width]"], priority: 1 },
      Kind { name: "b[color top]", excludes: ["span[width]"], priority: 1 },
    ]

  source = unwrapped("""
    <a href=x style=color:1><span style=width:1><b style=color:1em;left:inherit;opacity:1;top:1>
      <br>yy<span style=left:2;color:1em>xyyx</span></b><b style=top:2;color:2>x</b>
      <b style=color:1>x</b></span><span style=width:1><b style=color:1><br>yy<b style=color:1>
      <b style=opacity:1>yyyy</b>yyyy</b></b><b style=width:1em><br></b>x</span></a>
    """)
  check_dependent_values(kinds, source)

  source = unwrapped("""
    <span style=opacity:2;color:2><b style=top:2;color:2><b style=color:1><a rel=x>
      <b style=width:1em;left:2><b style=opacity:inherit><br></b></b></a></b></b></span>
    """)
  check_dependent_values(kinds, source)
}

test "a link is whole between spans that would replace each other if it just moved outward" {
  kinds = named("b|u|span[color]|span[opacity]|i[opacity]|span[width]")
    + named("span[color opacity]|span[color width]|i[color width]")
    + named("span[class color width]|span[opacity width]|span[color opacity width]")
    + named("a", priority: 1)

  source = unwrapped("""
    <span style=color:1><span style=width:1><span style=opacity:1>
    <span style=opacity:unset;color:2><span class=1 style=width:2;color:inherit>
      <i style=color:inherit;width:inherit>x</i></span></span>
    <span style=opacity:unset><span style=opacity:unset;color:2>
      <span class=1 style=width:2;color:inherit><a href=x style=color:unset;width:1>
      <span class=inherit style=width:unset;color:inherit><br></span></a></span></span></span>
    <span style=opacity:unset><span class=unset style=color:2;width:unset>
      <span style=opacity:unset;color:2><span class=1 style=width:2;color:inherit><u>
      <a href=x style=color:unset;width:1><span class=inherit style=width:unset;color:inherit>éé
      </span></a></u></span></span></span></span>
    <span style=opacity:unset>x</span>
    """)
  check_links(kinds, source)
}

test "a link is split if giving values again would make an element replace one of its kind" {
  kinds = named("b|u|i[color opacity]|span[opacity width]|span[color]|span[opacity]")
    + named("span[width]")
    + named("a", priority: 1)

  source = unwrapped("""
    <span style=color:1><span style=width:1><span style=opacity:1>
    <b><u>x</u></b>
    <b><span style=color:inherit><span style=opacity:unset><i style=color:inherit;opacity:inherit>
      <i style=opacity:inherit;color:unset><u>x</u></i></i></span></span></b>
    <span style=color:inherit><span style=opacity:unset><i style=color:inherit;opacity:inherit>
      <i style=opacity:inherit;color:unset><a href=x style=color:unset;width:1>
      <i style=color:inherit;opacity:1>x</i></a></i></i></span></span>
    <span style=color:inherit><span style=opacity:unset><i style=opacity:inherit;color:unset>
      <a href=x style=color:unset;width:1><i style=color:inherit;opacity:1>x</i></a></i></span>
      </span>
    """)
  expect tidied(kinds, source).html.count("</a>") == 2
  check_values(kinds, source)
}

test "a property can be set twice by a span that goes on through another element" {
  var kinds = named("u|i[color]|span[width]|span[color width]|span[font]")
    + named("span[color]|span[color color]", priority: -1)
    + named("a", priority: 1)
    + named("span[opacity width]", priority: 2)
    + [Kind { name: "b", nesting: :stacks }]

  var source = unwrapped("""
    <span style=width:1><span style=opacity:2;width:1><span style=font:2>x</span></span></span>
    """)
  check_set_twice(kinds, source)

  kinds = named("a|b[color left top]|b[color left top width]|span[color top width]")
    + named("span[color opacity top width]|b[top width]|b[left opacity top]")
    + named("span[top]|span[color left width]|b[color left width]|span[width]", priority: 1)
    + named("span[color opacity top]|span[color left top width]", priority: 1)

  source = unwrapped("""
    <span style=top:2>x</span>
    <b style=opacity:1;left:1;top:2><span style=width:1>éé</span></b>
    <b style=opacity:1;left:1;top:2><span style=left:1;top:2;color:1;width:2><span style=width:1>
      éé</span></span></b>
    <span style=left:1;top:2;color:1;width:2><span style=width:1>éé</span></span>
    <span style=left:1;top:2;color:1;width:2><a href=x style=color:1><span style=width:1><br>
      </span></a></span>
    <span style=width:1><span style=left:1;top:2;color:1;width:2><a href=x style=color:1>
      <span style=width:1>x</span></a></span></span>
    <span style=width:1><span style=left:1;top:2;color:1;width:2><a href=x style=color:1>
      <span style=width:1>x</span></a></span></span>
    <span style=left:1;top:2;color:1;width:2><span style=width:1>x</span></span>x
    """)
  check_set_twice(kinds, source)
}

test "a property can be set twice where the input had rivals for it" {
  var kinds = named("u|span[color opacity]|b[opacity width]|span[color opacity width]")
    + named("span[font]|span[color font font-size]")
    + named("span[color]", priority: -1)
    + named("a|s[font font-size]", priority: 1)
    + named("b", priority: 2)

  var source = unwrapped("""
    <b style=width:2;opacity:2><s style=font-size:2;font:1><a href=x style=color:1>x</a></s></b>
    <span style=color:2;font-size:2;font:2><b style=width:2;opacity:2><s style=font-size:2;font:1>
      <a href=x style=color:1><br></a></s></b></span>
    <span style=color:2;font-size:2;font:2><b style=width:2;opacity:2><s style=font-size:2;font:1>
      <a href=x style=color:1><br></a></s></b></span>
    <span style=color:2;font-size:2;font:2><u><b style=width:2;opacity:2>
      <s style=font-size:2;font:1><a href=x style=color:1><br></a></s></b></u></span>
    <span style=color:2;font-size:2;font:2><u><u><b style=width:2;opacity:2>
      <s style=font-size:2;font:1><a href=x style=color:1>éé</a></s></b></u></u></span>
    <span style=color:2;font-size:2;font:2><u><u><b style=width:2;opacity:2><br></b></u></u>
      </span>
    <span style=color:2;font-size:2;font:2><u><b style=width:2;opacity:2>x</b></u></span>
    <span style=color:2;font-size:2;font:2><u><b style=width:2;opacity:2>x</b></u></span>
    <span style=color:2;font-size:2;font:2>x</span>
    """)
  check_set_twice(kinds, source)

  kinds = named("a|span[opacity width]|span[width]|span[color]|span[color opacity]")
    + named("span[left opacity]|span[color left width]|span[left opacity width]")
    + named("span[opacity]|span[top width]|span[color left opacity width]")

  source = unwrapped("""
    <span style=color:1;left:1;width:2;opacity:1><span style=width:1;top:1>
      <span style=color:1;width:1;left:2><span style=width:2;opacity:2><br></span></span></span>
      </span>
    <span style=color:1;left:1;width:2;opacity:1><span style=width:1><span style=width:1;top:1>
      <span style=width:2;opacity:2>x</span></span></span></span>
    <span style=color:1;left:1;width:2;opacity:1><span style=width:1><span style=width:1;top:1>
      <a rel=x><span style=width:2;opacity:2>x</span></a></span></span></span>
    <span style=width:1><span style=width:1;top:1><span style=width:2;opacity:2>éé</span></span>
      </span>
    <span style=width:1><span style=width:1;top:1><span style=width:2;left:2;color:1>
      <span style=width:2;opacity:2>x</span></span></span></span>
    <span style=width:1><span style=width:1;top:1><span style=width:2;left:2;color:1>
      <span style=width:2;opacity:2><a rel=x>x</a></span></span></span></span>
    <span style=width:1><span style=width:1;top:1><a rel=x>x</a></span></span>
    """)
  check_set_twice(kinds, source)
}

test "a span may be written again inside one that repeats a property" {
  kinds = named("a|u|span[width]|span[color width]")
    + named("span[color opacity]|span[color opacity width]", priority: 1)
    + named("b", priority: 2)
    + named("i[color opacity]|span[color font font-size]|span[color color]", priority: 3)
    + named("s[font font-size]", priority: 3)

  source = unwrapped("""
    <span style=color:2;color:2><s style=font:2;font-size:2><span style=color:2;width:1;opacity:1>
      <br></span></s></span>
    <span style=width:2;opacity:1;color:1><s style=font:2;font-size:2>
      <span style=color:2;width:1;opacity:1>éé</span></s></span>
    <s style=font:2;font-size:2><span style=color:2;width:1;opacity:1><u><br></u></span></s>
    <i style=opacity:1;color:1><span style=color:2;width:1;opacity:1>éé</span></i>
    <span style=color:2;width:1;opacity:1>éé</span>
    <span style=color:2;width:1;opacity:1><br></span>
    <span style=color:2;width:1;opacity:1>x</span>
    """)
  check_splits(kinds, source)
}

test "an element can take a value, though it has a rival for another property" {
  var kinds = named("a|b|b[color]|span[width]|b[color width]|span[opacity width]")
    + named("span[font]|span[font font-size]|span[color color]|s[font font-size]")
    + named("u", priority: -1)
    + named("span[class color opacity]", priority: 2)

  var source = unwrapped("""
    x
    <s style=font-size:2;font:1><br></s>
    <s style=font-size:2;font:1><span style=width:1>x</span></s>
    <s style=font-size:2;font:1><span style=font:1><b><span class=1 style=color:1;opacity:2><br>
      </span></b></span></s>
    <s style=font-size:2;font:1><span style=font:1><b><span class=1 style=color:1;opacity:2>x
      </span></b></span></s>
    <s style=font-size:2;font:1><b style=color:2;width:2><span style=font:1><b>
      <span class=1 style=color:1;opacity:2><br></span></b></span></b></s>
    <s style=font-size:2;font:1><b style=color:2;width:2><span style=font:1><a rel=x><b>éé</b></a>
      </span></b></s>
    <b style=color:2;width:2><span style=font:1>éé</span></b>
    """)
  check_splits(kinds, source)

  kinds = named("span[opacity]|b[color opacity width]|span[color font font-size]")
    + named("i[width]|span[color width]|span[color opacity width]", priority: 1)
    + named("b|u", priority: 2)
    + named("a|span[color]|span[class opacity]|span[opacity width]", priority: 3)
    + named("span[color color]", priority: 3)
    + [
      Kind { name: "span[width]", nesting: :accumulates, priority: 2 },
      Kind { name: "span[color opacity]", excludes: ["span[opacity width]"], priority: 3 },
      Kind { name: "span[font-size]", nesting: :accumulates },
    ]

  source = unwrapped("""
    <span style=color:2;font:1;font-size:2><u><b style=opacity:2;width:2;color:2>x</b></u></span>
    <span style=color:2;font:1;font-size:2><b style=opacity:2;width:2;color:2>éé</b></span>
    <i style=width:2><span style=opacity:1><span style=color:2;font:1;font-size:2>
      <b style=opacity:2;width:2;color:2><span style=font:2;font-size:2;color:2>
      <span style=width:1;opacity:2>x</span></span></b></span></span></i>
    <i style=width:2><span style=opacity:1><span style=color:2;width:1;opacity:1>
      <span style=color:2;font:1;font-size:2><b style=opacity:2;width:2;color:2>
      <span style=font:2;font-size:2;color:2><span style=width:1;opacity:2>x</span></span></b>
      </span></span></span></i>
    <span style=color:2;font:1;font-size:2><b style=opacity:2;width:2;color:2>
      <span style=font:2;font-size:2;color:2><span style=width:1;opacity:2>x</span></span></b>
      </span>
    <span style=color:2;font:1;font-size:2><b style=opacity:2;width:2;color:2>
      <span style=font:2;font-size:2;color:2><span style=width:1;opacity:2>éé</span></span></b>
      </span>
    <span style=color:2;font:1;font-size:2><b style=opacity:2;width:2;color:2>
      <span style=font:2;font-size:2;color:2>x</span></b></span>
    <span style=color:2;font:1;font-size:2><b style=opacity:2;width:2;color:2>
      <span style=font:2;font-size:2;color:2><br></span></b></span>
    """)
  check_splits(kinds, source)
}

test "an element isn't put around more text for the sake of one of its own priority" {
  kinds = named("span[left opacity top]|span[left opacity top width]|span[color top]")
    + named("span[opacity top width]|b[left opacity]")
    + named("a|b[color left opacity top]|span[width]|span[color left top width]", priority: 1)
    + named("span[color opacity top]|b[width]|span[color]|span[top]", priority: 2)

  source = unwrapped("""
    <span style=opacity:2;top:2;width:2><br></span>
    <span style=opacity:2;top:2;width:2><br></span>
    <span style=left:1;top:2;opacity:1><span style=opacity:2;top:2;width:2>x</span></span>
    <span style=top:1;color:1><span style=left:1;top:2;opacity:1><a href=x style=color:1>
      <span style=opacity:2;top:2;width:2>x</span></a></span></span>
    <b style=opacity:1;left:2><span style=top:1;color:1><span style=left:1;top:2;opacity:1>
      <a href=x style=color:1><span style=opacity:2;top:2;width:2>x</span></a></span></span></b>
    <b style=opacity:1;left:2><span style=top:1;color:1><span style=left:1;top:2;opacity:1>
      <a href=x style=color:1>x</a></span></span></b>
    <b style=opacity:1;left:2><b style=color:2;opacity:1;left:1;top:1>
      <span style=left:1;top:2;opacity:1><a href=x style=color:1>
      <span style=left:1;width:2;top:2;opacity:1>x</span></a></span></b></b>
    <b style=opacity:1;left:2><b style=color:2;opacity:1;left:1;top:1>
      <span style=left:1;top:2;opacity:1><b style=color:1;left:1;top:2;opacity:1>
      <a href=x style=color:1><span style=left:1;width:2;top:2;opacity:1>x</span></a></b></span>
      </b></b>
    <b style=opacity:1;left:2><b style=color:2;opacity:1;left:1;top:1>
      <span style=left:1;top:2;opacity:1><b style=color:1;left:1;top:2;opacity:1>
      <a href=x style=color:1><br></a></b></span></b></b>
    <b style=color:2;opacity:1;left:1;top:1>x</b>
    """)
  check_splits_and_order(kinds, source)
}
