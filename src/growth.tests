// A check has to finish promptly, however many ways there are to cut a link into its blanks, and
// however many patterns compete for it. The claims can't say so: they speak of checks that finish.
import tasks
import ./address
import ./blanks { Types }
import ./check
import ./finder { Finder }
import ./model
import ./outcome { Outcome }
import ./release_file

// The last segment of a template. An id can hold the dash that's before it.
table Ending | text: Str {
  title      | `{title:slug}`
  any_text   | `{title:text}`
  title_id   | `{title:slug}-{id:id}`
  id_title   | `{id:id}-{title:slug}`
  touching   | `{title:text}{id:id}`
}

// Ways for a pattern to compete for a link. One with WORD is listed once for each word.
table Rival      | text: Str {
  contains_word  | "/*WORD*"
  word_in_path   | "/**-WORD-**"
  word_in_value  | "/*?a=*WORD*"
  one_value      | "/*?NAME=WORD"
  ends_with_id   | `/*-{id:id}`
  title_and_id   | `/{title:slug}-{id:id}`
  all_parameters | "/*?a=*&b=*&c=*&d=*&e=*&f=*&g=*&h=*"
}

const names = ["a", "b", "c", "d", "e", "f", "g", "h"]

type Length = Int where 1 <= it <= 24
type WordCount = Int where 1 <= it <= 16

data Crowd {
  ending: Ending,
  shortest_id: Length,
  has_longer_ids: Bool,
  words: WordCount,
  wrong: Rival,
  right: Rival?,
}

fn Crowd.id_type(self) -> Text {
  "[a-z0-9_-] {@shortest_id}..{@shortest_id + if @has_longer_ids { 4 } else { 0 }}"
}

fn Crowd.template(self) -> Text {
  "/{@ending.text}?" + names.map(name => "{name}=\{{name}:slug}").join("&")
}

fn Rival.patterns(self, first_letter: Str, count: Int) -> List<Text> {
  if not @text.contains("WORD") { return [@text] }
  List.filled_by(count, i => {
    @text.replace("WORD", "{first_letter}{i}z").replace("NAME", names[i % names.size])
  })
}

fn check_promptly(crowd: Crowd) {
  wrong = crowd.wrong.patterns("w", crowd.words)
  right = (crowd.right?.patterns("r", 2) else []) + ["/*"]
  var file = "type id {crowd.id_type()}\nlink l {crowd.template()}\nopens Right\n"
  file.add("app ios\nversion 1 has 1 user\n")
  for pattern in wrong { file.add("pattern {pattern} opens Wrong\n") }
  for pattern in right { file.add("pattern {pattern} opens Right\n") }

  outcomes = tasks.isolated(limits: tasks.Limits { cpu: :total(5s), memory: 1 << 28 }, () => {
    release = release_file.read(file)
    var finder = Finder(release)
    check.check_link(release.links[0], edit finder).apps[0].outcomes
  })

  var types = Types.built_in()
  types.declare("id", crowd.id_type().words().list())
  patterns = (wrong + right).map(pattern => address.read_pattern(pattern, types))
  for outcome in outcomes {
    matches = patterns.map(shapes => shapes.all(shape => model.fits(shape, outcome.link)))
    intended = matches[wrong.size..].find(true).map(index => wrong.size + index)
    expect outcome == Outcome { ..outcome, winner: matches.find(true), intended }
  }
}

test "no mix of loose blanks and competing patterns swamps the check" (crowd: Crowd) {
  set_time_limit(120s)
  check_promptly(crowd)
}

test "many thieves can come before a pattern with many parameters" {
  check_promptly(Crowd {
    ending: :title_id,
    shortest_id: 24,
    has_longer_ids: true,
    words: 16,
    wrong: :word_in_path,
    right: :all_parameters,
  })
}
