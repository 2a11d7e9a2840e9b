import ./design { built, supper }
import ./fire { parse_route }
import ./lighting { lit }

fn saved_supper(name: Str) -> SavedFire { SavedFire { number: 7, fire: lit(name, built(supper)) } }

test "a fire reads back as it was saved, whatever its name" (name: Text) {
  var saved = saved_supper("a/b" + name)
  expect SavedFire.read(saved.text()) == saved
  saved.listed_as = saved.fire.code
  expect SavedFire.read(saved.text()) == saved
}

test "a saved fire can't be read if it's cut short, or any one character is changed" {
  text = saved_supper("Supper").text()
  for at in 0..text.size {
    expect SavedFire.read(text[..at]) is none
    for mark in ["W", "b", ".", "3"] {
      damaged = text[..at] + mark + text[at + 1..]
      expect damaged == text or SavedFire.read(damaged) is none
    }
  }
}

test "a longer win can't be put in place of par's" {
  expect SavedFire.read(saved_supper("").text().replace("b3> e3>", "c2< b3> e3>")) is none
}

test "a route that doesn't win is refused, even under a good seal" {
  var saved = saved_supper("")
  saved.fire.route = parse_route(each("", "b3>", "a1> b3> e3>", "b3> e3> c2<"))
  expect SavedFire.read(saved.text()) is none
}

test "a fire that was saved before there was replacing still reads, and is written the same" {
  text = "7/....bwW....wwwwW...wW.wwwW...................35/b3> e3>/Supper9d4852d1"
  expect SavedFire.read(text) == saved_supper("Supper") and saved_supper("Supper").text() == text
}
