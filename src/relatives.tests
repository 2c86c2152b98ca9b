test "a name is relative just if its first part is . or .." {
  expect is_relative(each(".", "..", "./", "./a", "../a", ".//a", "./a/../b"))
  expect not is_relative(each("", "a", ".a", "..a", "...", "a/./b", "a/..", "/./a", `.\a`))
}

fn folder_for(file: Str, roots: [Text]) -> Text? {
  asking_folder(file, roots.map(root => locations.tidy(root)))
}

test "any kind of root is taken off a file that it holds" {
  root = each(".", "app", "..", "../app", "/", "/srv", "C:/", `C:\site`, "//h", "https://h/é")
  expect folder_for(locations.join(locations.tidy(root), "a/list"), [root]) == "a"
}

test "an outer root holds a URL whose query an inner one can't follow" {
  roots: List<Text> = ["https://h", "https://h/get?path=/views"]
  expect folder_for("https://h/get?path=/views/a/list&next=/../x", roots) == "a"
  expect folder_for("https://h/get?path=/views/../list", roots) == ""
}

test "the innermost root is taken off, in whatever order they come" {
  (outer, inner) = each(("app", "app/theme"), (".", "a"), ("/", "/a"), (".", "/"), ("a", "a/../b"))
  roots: List<Text> = if each(false, true) { [outer, inner] } else { [inner, outer] }
  expect folder_for(locations.join(locations.tidy(inner), "mail/hello"), roots) == "mail"
}

test "a root doesn't hold itself, or what only starts like it" {
  expect folder_for(each("app", "apps/list", "/app/list", "lib/app/list", ""), ["app"]) is none
  expect folder_for(each("app/theme", "app/theme/"), ["app", "app/theme"]) == ""
  expect folder_for(each("app/a/theme", "app/a/theme/"), ["app", "app/a/theme"]) == "a"
  expect folder_for("list", []) is none
}

test "a root doesn't hold a file that isn't reached by going down from it" {
  expect folder_for(each("app/../list", "app/a/../list", `app/a\list`, "app/a\0/b"), ["app"])
    is none
  expect folder_for(each("", ".", "/", "/a/b", "../a/b", "C:/a/b", "https://h/a"), ["."]) is none
  expect folder_for(each("app/..", "app/a/.."), ["app"]) is none
    and folder_for("C://", ["C:"]) is none
  expect folder_for(each("s3:/v/..", "s3:/v/..?x", `s3:/v/a\b`), ["s3:/v"]) is none
  expect folder_for("../../list", [".."]) is none and folder_for("//h/list", ["/"]) is none
  expect folder_for(each("s3:/views/%2e%2e/list", "s3:/other/list"), [".", "s3:/views"]) is none
}

test "each .. at the start goes up one folder" {
  (name, full) = each(
    ("./row", "a/b/row"),
    (".//c/./row/", "a/b/c/row"),
    ("../row", "a/row"),
    ("./.././../row", "row"),
    ("./c/../row", "a/b/c/../row"),
    (".", "a/b"),
    ("..", "a"),
    ("../..", ""),
  )

  expect full_name(name, "a/b") == full
}

test "a name can't go up past the root, even to come back" {
  expect full_name(each("..", "../row", "../app/row"), "") is none
  expect full_name("../../row", "a") is none
}
