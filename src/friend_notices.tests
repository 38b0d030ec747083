import test_tabs { BrowserTab, css }
import server/scenarios
import ../share/profile { AgeGroup }
import ./approvals { approve, known, withdraw }
import ./children { Kid, Profile, describe, kid, profile_now }
import ./main { play }

with scenarios, test_tabs

fn rename(child: Kid, nickname: Str) { describe(child, Profile { ..profile_now(child), nickname }) }

fn regroup(child: Kid, age_group: AgeGroup) {
  describe(child, Profile { ..profile_now(child), age_group })
}

// Ann has approved Bo's Leo, 4 to 6, for Mia.
fn mia_and_leo() -> (Kid, Kid) {
  (mia, leo) = (kid("Ann", "Mia"), kid("Bo", "Leo"))
  regroup(leo, :four_to_six)
  approve(mia, leo, [:play])
  (mia, leo)
}

fn news_on(tab: BrowserTab) -> List<Text> { tab.texts(css(".notice p")) }

fn news_for(child: Kid) -> List<Text> { news_on(child.guardian.open_tab("/")) }

test "each other family with a yes standing gets one notice of a new nickname or age group" {
  play(() => {
    (mia, leo) = mia_and_leo()
    (ivy, zoe, ava) = (mia.sibling("Ivy"), kid("Cy", "Zoe"), kid("Di", "Ava"))
    for child in [ivy, zoe, leo.sibling("Lia")] { approve(child, leo, [:chat]) }
    withdraw(zoe, leo, [:chat])
    approve(leo, ava, [:chat])
    describe(leo, Profile { ..profile_now(leo), animal: :owl })
    expect news_for(mia).is_empty()

    rename(leo, "Rex")
    regroup(leo, :teen)
    expect news_for(mia) == ["Bo's Leo, 4 to 6, is now Rex, 13 and up."]
    for child in [leo, zoe, ava] { expect news_for(child).is_empty() }
    expect known(mia, leo).ours == [:play] and known(ivy, leo).ours == [:chat]
  })
}
