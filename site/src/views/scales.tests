import test_tabs { BrowserTab, css }
import ../rules/motion { Motion }
import ../rules/pair { Pair }
import ../shopkeeper
import ../story/playing { Questions }

with test_tabs

fn after_asking_about_mondays() -> BrowserTab {
  shopkeeper.open_at(:fitting(:edith, :first), questions: [(:edith, :walking)])
}

fn weights(tab: BrowserTab) -> List<Int> {
  ["3", "4"].map(child => tab.count(css(".pan:nth-child({child}) .weight:not(.lost)")))
}

test "only the hour that was asked about is weighed" {
  tab = after_asking_about_mondays()
  expect tab.count(css(".beam")) == 1
  expect tab.texts(css(".claimed")) == [
    "Said to be: Shelving in the library gallery",
    "Said to be: Paddling with the Early Dippers",
  ]
  expect tab.has_text(css(".hours"), "school gate") and not tab.screen().contains("Arthur")
}

fn verdict(tab: BrowserTab) -> List<Text> { tab.texts(css(".verdict:not(.hint)")) }

fn is_tilted(tab: BrowserTab, degrees: Int) -> Bool {
  (tab.attribute(css(".beam"), "style") else "").contains(" {degrees}deg")
}

test "shoes that outweigh the habit tip the scales toward the other want" {
  tab = after_asking_about_mondays()
  shopkeeper.take_down(tab, :marsh_boots)
  expect tab.texts(css(".sides small")) == ["waiting ♥4 −2", "walking ♥3 +1"]
  expect weights(tab) == [2, 4] and is_tilted(tab, 8)
  expect verdict(tab) == ["These would tip it to walking."]
}

test "level scales keep the habit" {
  tab = after_asking_about_mondays()
  shopkeeper.take_down(tab, :garden_boots)
  expect weights(tab) == [4, 4] and is_tilted(tab, 0)
  expect verdict(tab) == ["Level, so habit wins: still waiting."]
}

test "shoes that suit the habit weigh it down further" {
  tab = after_asking_about_mondays()
  shopkeeper.take_down(tab, :clogs)
  expect weights(tab) == [6, 1] and is_tilted(tab, -16)
  expect verdict(tab) == ["Still waiting."]
}

// Each errand that has company, as its motion and then its mark.
fn company(tab: BrowserTab) -> List<Text> {
  marks = tab.texts(css(".company"))
  sums = tab.texts(css(".sides p:has(.company) small"))
  List.filled_by(marks.size, i => "{sums[i].cut(' ').0}: {marks[i]}")
}

test "an errand names the other regular once both have confided that hour, whichever pair is down" {
  tab = shopkeeper.open_at(:fitting(:edith, :first), questions: [(:edith, :stairs)])
  expect company(tab).is_empty()

  // The Satin straps take her dancing, and the scales mustn't say so.
  ediths = each(Pair.fell_boots, :satin_straps)
  shopkeeper.take_down(tab, ediths)
  tab.click("Fit them")
  tab.click("Next customer")
  shopkeeper.ask_about(tab, :waiting)
  expect company(tab) == ["dancing: Edith wants this too"]
  for place in 0..15 {
    tab.click(css("#place-{place}"))
    expect company(tab) == ["dancing: Edith wants this too"]
  }
}

test "nobody is named while either of the two has yet to confide that hour" {
  (ediths, brams) = each((Motion.waiting, Motion.waiting), (:stairs, :cycling))
  tab = shopkeeper.open_at(:fitting(:bram, :first), questions: [(:edith, ediths), (:bram, brams)])
  expect tab.count(css(".beam")) == 1 and company(tab).is_empty()
}

test "doing the same thing isn't company, unless it's one of the seven meetings" {
  questions: Questions = [(:bram, :cycling), (:noor, :cycling), (:ivo, :kneeling)]
  doctor = shopkeeper.open_at(:fitting(:noor, :first), questions: questions)
  expect doctor.texts(css("#speaker")) == ["Dr Noor Haddad"]
  expect company(doctor) == ["kneeling: Bram wants this too"]

  captain = shopkeeper.open_at(:fitting(:ivo, :first), questions: questions)
  expect captain.has_text(css(".sides"), "Building a boat") and company(captain).is_empty()
}
