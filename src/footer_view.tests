// The keys that the footer lists, and where it puts them.
import ./layout { last_row }
import ./player { Player, up }

fn Player.last_line(edit self) -> Text { @screen().lines()[last_row] }

fn Player.column_of(edit self, words: Str) -> Int {
  line = copy @screen().lines().first_where(one => one.contains(words)) else panic("no {words}")
  line.cut_text(words).0.char_count()
}

test "Enter is listed with what it would do, and the keys after it stay where they are" {
  var you = Player.paused()
  expect you.last_line().starts_with(" enter pick a habit")
  you.press("\r\r")
  expect you.last_line().contains("enter add")
  column = you.column_of("x erase")
  you.press(up)
  expect you.last_line().contains("enter edit") and you.column_of("x erase") == column
}

test "Space is listed with what it would do, and the keys after it stay where they are" {
  var you = Player.paused()
  expect you.screen().contains("space play")
  column = you.column_of("←→ step")
  you.press(" ")
  expect you.screen().contains("space pause") and you.column_of("←→ step") == column
}

test "taking the box away is listed only if there's a box" {
  var you = Player.paused()
  you.press("b")
  aiming = you.screen()
  expect aiming.contains("b/enter drop") and not aiming.contains("x take the box away")
  you.press("x")
  expect you.screen() == aiming
  you.press("bsb")
  expect you.screen().contains("x take the box away")
}
