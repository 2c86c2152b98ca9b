test "a name has one spelling" {
  expect tidy_name(each("blog/post", "./blog/post", "blog//post/", "blog/./post")) == "blog/post"
}

test "dots and colons that lead nowhere are kept" {
  name = each("..a", "a..", "...", ".hidden", "admin::users", "a/b:c", "écrit/page")
  expect tidy_name(name) == name
}

test "a name that could leave its root is refused" {
  expect tidy_name(each("..", "../a", "a/../b", "a/..")) fails :parent_part
  expect tidy_name(each("/etc/passwd", "/", "C:/boot.ini", "./c:boot.ini")) fails :absolute
  expect tidy_name(each("..\\a", "a\0.html")) fails :forbidden_character
}

test "every letter is a drive, and nothing else is" {
  first = Char(u8(each(1..128)))
  if first is 'a'..='z' | 'A'..='Z' {
    expect tidy_name("{first}:key") fails :absolute
  } else if first is not '/' | '\\' {
    expect tidy_name("{first}:key") == "{first}:key"
  }
}

test "a name needs a part" { expect tidy_name(each("", ".", "./", ".//.")) fails :empty }

test "a location has one spelling" {
  expect tidy(each("app/views", "./app/views/", "app//views/.")) == "app/views"
  expect tidy(each("/srv/app", "/srv//app/", "///srv/./app")) == "/srv/app"
}

test "a location keeps the slashes and parts that have a meaning" {
  location = each("//host/share", "https://host/a", "file:///srv", "../a", "a/../b", "C:/a")
  expect tidy(location) == location
}

test "a name is joined to any kind of folder" {
  expect join(tidy("."), "a") == "a"
  expect join(tidy("/"), "a") == "/a"
  expect join(tidy("app/"), "a") == "app/a"
  expect join(tidy("C:/"), "a") == "C:/a"
  expect join(tidy("memory://"), "a") == "memory://a"
  expect join(tidy("file:///"), "a") == "file:///a"
}

test "a location is inside the folders on its way, and not those that only start alike" {
  expect is_inside("/srv/app/a", tidy(each("/", "/srv", "/srv/app/", ".")))
  expect not is_inside("/srv/app/a", each("/srv/ap", "/srv/app/a", "srv"))
}

table Piece | text: Str {
  slash     | "/"
  dot       | "."
  colon     | ":"
  word      | "ab"
}

fn spell(pieces: [Piece]) -> Text { pieces.map(piece => piece.text).join("") }

// Otherwise a change that's reported in the package's own spelling could be missed.
test "a joined location is already tidy" (folder: List<Piece>, name: List<Piece>) {
  tidied = tidy_name(spell(name)) catch _ { return }
  location = join(tidy(spell(folder)), tidied)
  expect tidy(location) == location
}

// The proofs are about tidy roots, so this is what ties them to the roots that were declared.
test "tidying keeps a location's parts, and whether it's absolute" {
  location = spell(List.filled_by(each(1..=6), _ => each(Piece.all)))
  parts = location.split('/').filter(part => part != "" and part != ".")
  inside = join(tidy(location), "name")
  expect inside.split('/').filter(part => part != "") == parts + ["name"]
  expect inside.starts_with("/") == location.starts_with("/")
  expect tidy(inside) == inside
}
