fn refusal_of(roots: [Text], aliases: [Alias], query: Query) -> Text {
  path = SearchPath(roots, aliases) catch e { return "{e}" }
  _ = path.start(query) catch e { return "{e}" }
  "accepted"
}

test "a refusal says what was wrong, and with which text" {
  page = Query { name: "page" }
  expect refusal_of([""], [], page) == `the root "" is empty or has a NUL`
  expect refusal_of(["app"], [Alias { pattern: "a", target: "b/*" }], page)
    .starts_with(`the alias from "a" to "b/*" needs`)
  expect refusal_of(["app"], [], Query { name: "../key" }) == `the name "../key" has a .. part`
  expect refusal_of(["app"], [], Query { ..page, below: "lib/page" })
    == `can't look below "lib/page", which isn't a place for this name`
}

test "the refusal of a suffix or an entry name says what's wrong with it" {
  suffix = SearchPath(["app"], suffixes: ["/x"]).candidates("a").join(" ") catch e { "{e}" }
  expect suffix == `the suffix "/x" has a slash, a backslash or a NUL`
  entry = SearchPath(["app"], entries: ["../index"]).candidates("a").join(" ") catch e { "{e}" }
  expect entry == `the entry name "../index" has a .. part`
}

test "the refusal of a relative name says why" {
  expect refusal_of(["app"], [], Query { name: "./row", from: "lib/list" })
    == `can't look for a relative name from "lib/list", which no root holds`
  expect refusal_of(["app"], [], Query { name: "../row", from: "app/list" })
    == `the name "../row" goes up past the root of the file that asks`
}

test "the refusal of a ? or a # says why" {
  path = SearchPath(["https://h/views"], suffixes: [".html"])
  refusal = path.candidates("secret.env#").join(" ") catch e { "{e}" }
  expect refusal
    == `the name "secret.env#" has a ? or a #, which would end a URL's path before the suffix`
}

test "the refusal of an & says why, and gives the full name of a relative one" {
  query = if each(false, true) {
    Query { name: "q&a/x" }
  } else {
    Query { name: "./x", from: "app/q&a/list" }
  }

  expect refusal_of(["app", "https://h/get?path=/views"], [], query)
    == `the name "q&a/x" has an &, which would start another parameter in a root's query`
}

test "the refusal of a root of backslashes says what to write" {
  expect refusal_of([`./\`], [], Query { name: "page" })
    == `the root "./\" would let a name pick a network host on Windows, so write "/" for the top folder`
}
