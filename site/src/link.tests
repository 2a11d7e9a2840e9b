import ./design { built, second_supper }
import ./name { accented }
import ./plan { code_of, random_design }

test "any plan reads back from its link" (name: Text, seed: u32) {
  plan = Plan(name, random_design(seed))
  expect read_link(write_link(plan.name, plan.code)) == plan
}

test "a link can't be read if it's cut short anywhere, or any one character is changed" {
  link = write_link(each("T", "a/b", "<b>Tea</b> & 100% #1 🔥"), code_of(built(second_supper)))
  expect read_link(link) is not none and read_link(link + "A") is none
  for at in 0..link.size {
    expect read_link(link[..at]) is none
    for mark in ["A", "z", "-", "é"] {
      damaged = link[..at] + mark + link[at + 1..]
      expect damaged == link or read_link(damaged) is none
    }
  }
}

test "a link can't be read if its name is one that no fire could have" {
  name = each<Text>("", " Tea", "a".repeat(31), accented(501), accented(17).repeat(30))
  expect read_link(write_link(name, code_of(built(second_supper)))) is none
}

// Friends keep links for longer than any one version of the page lasts.
test "the links that have been sent still open" {
  link = "VGVhLy4uLi5id1cuLi4ud3d3d1cuLi53Vy53V3dXLi4uLi4uLi4uLi4uLi4uLi4uLjM1YjExNGQ0NmU"
  expect read_link(link) == Plan("Tea", built(second_supper))
}
