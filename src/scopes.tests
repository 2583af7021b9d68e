fn covered(patterns: [Text]) -> Text {
  scope = Scope.parse(patterns) catch e { panic("{e}") }
  paths = ["", ".x.log", "a.log", "logs", "logs/a.log", "logs/old/b.log", "logs2", "x/logs"]
  paths
    .filter(path => scope.covers(path, is_folder: path is "" | "logs" | "x/logs"))
    .map(path => "<{path}>")
    .join("")
}

test "a folder covers itself and all below it, and not a name that only looks like it" {
  expect covered([each("logs", "logs/", "./logs")]) == "<logs><logs/a.log><logs/old/b.log>"
}

test "a pattern starts at the top of the folder" {
  expect covered(["*.log"]) == "<.x.log><a.log>"
  expect covered(["logs/*.log"]) == "<logs/a.log>"
  expect covered(["logs/*"]) == "<logs/a.log><logs/old/b.log>"
  expect covered(["logs/**/*.log"]) == "<logs/a.log><logs/old/b.log>"
  expect covered([`{logs2,a.log}`]) == "<a.log><logs2>"
  expect covered(["a.log", "x"]) == "<a.log><x/logs>"
}

test "a pattern that ends in a slash matches only folders, and covers all that's below them" {
  expect covered(["*/"]) == "<logs><logs/a.log><logs/old/b.log><x/logs>"
  expect covered([each("logs/*/", "logs/**/")]) == "<logs/old/b.log>"
  expect covered(["a.log/", "logs2"]) == "<logs2>"
}

test "no pattern covers nothing, and only a dot covers the folder itself" {
  expect covered([]) == ""
  expect not covered([each("*", "**", "*/", "**/")]).contains("<>")
  expect covered([each(".", "./")])
    == "<><.x.log><a.log><logs><logs/a.log><logs/old/b.log><logs2><x/logs>"
}

test "a pattern that isn't a plain relative path is rejected" {
  expect Scope.parse([each("", "/", "/etc", "..", "a/../b", "a//b", "!a")]) fails BadPattern { .. }
}

test "a wildcard never stands for a slash" {
  expect covered([each("logs?a.log", "logs[!x]a.log", "logs[/]a.log", "l*a.log", "l**a.log")]) == ""
}

test "each alternative starts at the top of the folder" {
  expect covered([`{a.log,none/x}`]) == "<a.log>"
}

test "a brace that isn't closed stands for itself" {
  scope = Scope.parse([`a{b`])
  expect scope.covers(`a{b`, is_folder: false) and not scope.covers("ab", is_folder: false)
}

test "a pattern that can't be read is rejected, and not ignored" {
  expect Scope.parse(["logs", each(`{,logs}`, `a\`, "[[:nope:]]")]) fails BadPattern { .. }
}
