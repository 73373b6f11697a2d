import ./release_file

// Returns the example links of a template that should open Right.
fn links_for(template: Str, patterns: [Str], more_lines: Str = "") -> List<Text> {
  var file = """
    type handle [a-z_] 3..15
    type old_id [0-9] 1..4
    type tab one of posts likes
    sample int 48213
    sample handle maria_k
    {more_lines}
    link a {template}
    opens Right
    app ios
    version 1 has 1 user
    """
  for pattern in patterns { file.add("\npattern {pattern}") }
  release = release_file.read(file)
  own = release.links[0].template
  var finder = Finder(release)
  outcomes = finder.outcomes(own, 0)
  with_samples(outcomes, own, 0, edit finder).map(example => example.link.utf8_lossy())
}

test "a sample that would change the outcome is left out of just that example and blank" {
  template = `/{user:handle}/{id:int}`
  expect links_for(template, [`/*/{id:old_id} opens Right`]) == ["/maria_k/1", "/maria_k/48213"]
  expect links_for(template, ["/help/* opens Help", "/*/* opens Right"])
    == ["/maria_k/48213", "/help/48213"]
}

test "blanks of one type can differ in whether they show its sample" {
  expect links_for(`/{a:int}/{b:int}/{c:int}`, ["/*/7/* opens Wrong"])
    == ["/48213/48213/48213", "/48213/7/48213"]
}

test "if either of two samples can be shown, but not both, the first is" {
  expect links_for(`/{user:handle}/{id:int}`, ["/maria_k/48213 opens Right"])
    == ["/maria_k/1", "/maria_k/48213"]
}

test "a sample can't change which pattern a link is stolen from" {
  patterns = ["/* opens Wrong", `/{id:old_id} opens Right`, "/* opens Right"]
  expect links_for(`/{id:int}`, patterns) == ["/1", "/48213"]
}

test "a blank with no sample gets the plainest value that lets the others show theirs" {
  expect links_for(`/{user:handle}/{tab:tab}`, ["/maria_k/likes opens Right"])
    == ["/maria_k/posts", "/maria_k/likes"]
}

test "blanks that touch each get their own sample" {
  expect links_for(`/{title:slug}-{id:int}{n:old_id}`, [], "sample slug a-1") == ["/a-1-482131"]
}

test "a sample goes by its type's name, and not by its definition" {
  expect links_for(`/{a:int}/{b:number}`, [], "type number [0-9]") == ["/48213/1"]
}
