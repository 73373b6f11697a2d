import ./model

fn produces(template: Str, link: Str) -> Bool {
  model.fits(read_template(template, Types.built_in()), link)
}

fn matches(pattern: Str, link: Str) -> Bool {
  read_pattern(pattern, Types.built_in()).all(shape => model.fits(shape, link))
}

fn template_refusal(text: Str) -> Text {
  _ = read_template(text, Types.built_in()) catch e { return e.message }
  "accepted"
}

fn pattern_refusal(text: Str) -> Text {
  _ = read_pattern(text, Types.built_in()) catch e { return e.message }
  "accepted"
}

test "a template's blanks can be anywhere" {
  template = `app://@{user:slug}/p-{id:int}.html?q={q:text}#c{comment:int}`
  expect produces(template, "app://@ann/p-12.html?q=a%20b#c3")
  expect not produces(template, "app://@ann/p-x.html?q=a#c3")
  expect not produces(template, "app://@/p-12.html?q=a#c3")
}

test "a pattern's blank or * stays in one segment, and ** doesn't" {
  expect matches(`/u/{name}`, each("/u/ann", "/u/@a.b"))
  expect not matches(`/u/{name}`, each("/u/", "/u/a/b", "/u/?a"))
  expect matches("/u/*.png", each("/u/.png", "/u/a.png.png"))
  expect not matches("/u/*.png", "/u/a/b.png")
  expect matches("/u/**", each("/u/", "/u/a", "/u/a/b/"))
  expect not matches("/u/**", "/u")
  expect not matches("/**/edit", "/a?next=/b/edit")
}

test "a pattern has to match the whole path, as it's spelled" {
  expect not matches("/help", each("/help/", "/helper", "/Help", "/h%65lp", "x/help"))
}

test "a pattern ignores the fragment, and the parameters that it doesn't name" {
  expect matches(`/p/{id:int}`, each("/p/1?ref=push", "/p/1#top", "/p/1?#"))
  pattern = `/p?id={id:int}&tab=*`
  expect matches(pattern, each("/p?id=1&tab=", "/p?tab=a/b&x&id=1#top", "/p?id=x&id=1&tab=a"))
  expect not matches(
    pattern,
    each("/p?id=1", "/p?id=1x&tab=a", "/p?uid=1&tab=a", "/p?tab=a#&id=1", "/p?tab=a?id=1"),
  )
}

test "a mistaken template is refused" {
  expect template_refusal(`/p/{id}`) == `a template's blank needs a type, as in {id:int}`
  expect template_refusal(`/p/{id:int`) == "the blank `\{id:int` isn't closed"
  expect template_refusal(`/{id:int}/{id:int}`) == "two blanks are named `id`"
  expect template_refusal(each(`/{}`, `/{:int}`, `/{a/b:int}`)).starts_with("expected a name")
  expect template_refusal(`/{id:nat}`).starts_with("there's no type `nat`")
  expect template_refusal(each("/*", "/**")).starts_with("only a pattern")
  expect template_refusal(each("/café", "/a}", "/a|b")).starts_with("a link can't have")
  expect template_refusal(each("/100%", "/%2g", `/%{a:int}`)).starts_with("a % has to")
}

test "a mistaken pattern is refused" {
  expect pattern_refusal("/#/p").contains("#fragment")
  expect pattern_refusal(each("/p?", "/p?a", "/p?=1", "/p?a=1&", "/p?*=1")).contains("parameter")
  expect pattern_refusal("/p?a=**") == "only a pattern's path can have **"
}
