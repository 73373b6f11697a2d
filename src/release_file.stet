// Reads a release file, whose format README.md describes.
import ./address
import ./blanks { Types }
import ./mistake { Mistake }
import ./release { App, Link, Release, Template }
import ./rules { lists_versions_once }
import ./versions { Condition, Number, Users, Version }

// `line` is none if the fault is in the file as a whole.
pub data Refusal { line: Int?, message: Text }

// What each kind of line looks like.
table Keyword | form: Str {
  type        | "type NAME DEFINITION"
  sample      | "sample TYPE VALUE"
  link        | "link NAME TEMPLATE"
  opens       | "opens SCREEN [or SCREEN]..."
  send        | "send to PLATFORM [BOUNDS]"
  fallback    | "fallback TEMPLATE [opens SCREEN [or SCREEN]...]"
  app         | "app PLATFORM"
  version     | "version NUMBER has COUNT users"
  pattern     | "pattern PATTERN opens SCREEN"
}

// The block that the next lines belong to.
type Block = link | app

type Reader {
  release: Release = Release(),
  types: Types = Types.built_in(),
  block: Block? = none,
  line: Int = 0,
  link_lines: Map<Text, Int> = Map(),
  version_lines: Map<(Text, Number), Int> = Map(),
  send_lines: Map<Text, Int> = Map(),  // where each platform is first sent to
  total_users: Users = 0,
}
  claim lists_versions_once(@release.apps)
  claim every app in @release.apps {
    every version in app.versions { @version_lines.has((version.platform, version.number)) }
  }

pub fn read(file: [u8]) -> Release {
  claim if succeeds { lists_versions_once(result.apps) }

  // There's something to check, and something to check it against.
  claim if succeeds {
    result.links.size > 0
      and result.apps.size > 0
      and (every link in result.links { link.template.screens.size > 0 })
      and every app in result.apps { app.versions.size > 0 }
  }

  var reader = Reader {}
  for line in (file.strip_prefix("\u{feff}") else file).split('\n') {
    reader.line += 1
    reader.read_line(line) catch e { fail Refusal { line: reader.line, message: e.message } }
  }

  reader.check_complete()
  take reader.release
}

fn Reader.read_line(edit self, line: [u8]) {
  text = line.utf8() else fail Mistake { message: "this line isn't UTF-8" }
  words = text.words().list()
  comment = words.find_where(word => word.starts_with("#")) else words.size
  @read_words(words[..comment])
}

fn Reader.read_words(edit self, words: [Str]) {
  match words {
    [] => {}
    ["type", name, ..] => {
      @types.declare(name, words[2..])
      @block = none
    }
    ["sample", type_name, value] => @add_sample(type_name, value)
    ["link", name, template] => @start_link(name, template)
    ["opens", _, ..] => @add_screens(words[1..])
    ["send", "to", platform, ..] => @add_condition(read_platform(platform), words[3..])
    ["fallback", template] => @add_fallback(template, none)
    ["fallback", template, "opens", _, ..] =>
      @add_fallback(template, read_screens(words[3..], :fallback))
    ["app", name, ..] => {
      platform = read_platform(name)  // A pasted space may be why there are more words.
      if words.size > 2 { fail malformed(:app) }
      @start_app(platform)
    }
    ["version", number, "has", count, "users" | "user"] => @add_version(number, count)
    ["pattern", pattern, "opens", screen] => @add_pattern(pattern, screen)
    [first, ..] => fail malformed(Keyword.from_name(first) else fail unknown_keyword(first))
  }
}

fn malformed(keyword: Keyword) -> Mistake { Mistake { message: "expected `{keyword.form}`" } }

fn unknown_keyword(word: Str) -> Mistake {
  known = Keyword.all.map(keyword => keyword.name).join(", ")
  Mistake { message: "a line can't start with `{visible(word)}`, but only with one of {known}" }
}

// A name that only looks like ios would be a platform of its own, which `send to ios` skips.
fn read_platform(name: Str) -> Text {
  if not name.bytes.all(c => c.is_letter() or c.is_digit() or c is '-' | '_' | '.') {
    fail Mistake {
      message: "`{visible(name)}` isn't a platform's name; "
        + "write one name, of ASCII letters, digits, `-`, `_` and `.`",
    }
  }

  name.lower_ascii()
}

// Spells out all but printable ASCII, since any other character may be invisible or a look-alike.
fn visible(word: Str) -> Text {
  word.chars
    .map(c => if c is ' '..='~' { "{c}" } else { "<U+{Int(c).hex(4).upper_ascii()}>" })
    .join("")
}

fn Reader.add_sample(edit self, type_name: Str, value: Str) {
  if @release.samples.get(type_name) is some(first) {
    fail Mistake { message: "line {first.line} already has a sample for `{type_name}`" }
  }

  @release.samples[type_name] = @types.sample(type_name, value, @line)
  @block = none
}

fn Reader.start_link(edit self, name: Str, template: Str) {
  if @link_lines.get(name) is some(first) {
    fail Mistake { message: "line {first} already has a link named `{name}`" }
  }

  spans = address.read_template(template, @types)
  @link_lines[name] = @line
  @release.links.push(Link { name, template: Template(template, @line, spans) })
  @block = :link
}

fn Reader.add_screens(edit self, words: [Str]) {
  edit link = @link_before_fallbacks(:opens)
  for screen in read_screens(words, :opens) { link.template.screens.push_unique(screen) }
}

// Reads words such as `Home or Feed`, on a line that starts with `keyword`.
fn read_screens(words: [Str], keyword: Keyword) -> List<Text> {
  var screens = List<Text>()
  for choice in words.split_where(word => word == "or") {
    [screen] = choice else fail malformed(keyword)
    screens.push_unique(screen)
  }

  screens
}

fn Reader.add_condition(edit self, platform: Str, words: [Str]) {
  edit link = @link_before_fallbacks(:send)
  bounds = versions.read_bounds(words)
  link.conditions.push(Condition(platform, bounds) catch _ {
    fail Mistake { message: "no version could meet `{words.join(" ")}`" }
  })

  line = @line
  _ = @send_lines.get_or_insert(platform, line)
}

// With no screens of its own, it gets the link's. No later line can add to those.
fn Reader.add_fallback(edit self, template: Str, screens: List<Text>?) {
  var fallback = Template(template, @line, address.read_template(template, @types))
  edit link = @open_link()
  fallback.screens = screens else link.template.screens
  link.fallbacks.push(fallback)
}

fn Reader.start_app(edit self, platform: Str) {
  @release.add_app(platform, @line)
  @block = :app
}

fn Reader.add_version(edit self, name: Str, count: Str) {
  platform = @open_app().platform

  // It would look as if the patterns above weren't its own, and yet it would pass on them.
  if @open_app().patterns.first() is some(pattern) {
    fail Mistake {
      message: "an app's versions share all of its patterns; move this line above line "
        + "{pattern.line}, or write `app {platform}` above it to give it patterns of its own",
    }
  }

  number = versions.read_number(name)
  users = versions.read_users(count)

  // Its users would be counted twice.
  if @version_lines.get((platform, number)) is some(first) {
    fail Mistake { message: "line {first} already has {platform} {name}" }
  }

  @version_lines[(platform, number)] = @line
  @total_users = @total_users.checked_add(users)
    else fail Mistake { message: "the users add up to more than {Int.max_value().with_commas()}" }
  @release.add_version(Version { platform, name, number, users })
}

fn Reader.add_pattern(edit self, text: Str, screen: Str) {
  shapes = address.read_pattern(text, @types)
  _ = @open_app()  // This refuses a pattern outside an app.
  @release.add_pattern(text, screen, @line, shapes)
}

fn Reader.open_link(self) -> edit Link fails Mistake {
  if @block != :link {
    fail Mistake { message: "this line belongs under a `link` line" }
  }

  @release.links[@release.links.size - 1]
}

fn Reader.link_before_fallbacks(self, keyword: Keyword) -> edit Link fails Mistake {
  if @open_link().fallbacks.first() is some(fallback) {
    fail Mistake {
      message: "the link's `{keyword.name}` lines belong above its fallback on line {fallback.line}",
    }
  }

  @open_link()
}

fn Reader.open_app(self) -> read App {
  if @block != :app {
    fail Mistake { message: "this line belongs under an `app` line" }
  }

  @release.apps[@release.apps.size - 1]
}

// Refuses the gaps that would otherwise let a release pass without being checked.
fn Reader.check_complete(self) {
  if @release.links.is_empty() {
    fail Refusal { line: none, message: "there's no `link` line" }
  }

  if @release.apps.is_empty() {
    fail Refusal { line: none, message: "there's no `app` line" }
  }

  if @release.links.first_where(link => link.template.screens.is_empty()) is some(link) {
    fail Refusal { line: link.template.line, message: "this link has no `opens` line" }
  }

  if @release.apps.first_where(app => app.versions.is_empty()) is some(app) {
    fail Refusal { line: app.line, message: "this app has no `version` line" }
  }

  for platform, line in @send_lines {
    if not @release.apps.any(app => app.platform == platform) {
      fail Refusal { line, message: "there's no `app {platform}`" }
    }
  }
}
