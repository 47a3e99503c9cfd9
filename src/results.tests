import test_tabs { css }
import server/scenarios
import ./actions { add_pupil, parent_of }
import ./main { play }
import ./people { invited }
import ./village { Village }

test "the overview counts each kind of result, and marks what's been challenged"
    with scenarios, test_tabs {
  play(() => {
    Village { office, mill_lane, farm_track, .. } = village.build()
    (member, _) = invited("mo", :committee)
    tab = member.open_tab("/")
    expect tab.is_visible("The transportation office hasn't listed any pupils yet.")

    for age in [5, 6, 7, 8, 8, 9] { _ = add_pupil(office, "Pupil", age, "Farm") }
    ann = parent_of(office, "ann", "Ada", 6, "Farm")
    actions.rule(member, farm_track, :from_age(8))
    actions.rule(member, mill_lane, :from_age(9))
    actions.challenge(ann, mill_lane)
    tab.reload()
    expect tab.texts(css(".stats dd")) == ["7", "1", "2", "4", "0"]
    expect tab.count(css(".highlighted")) == 1
      and tab.count(css(".highlighted[data-stretch='{mill_lane}']")) == 1
    expect not tab.is_visible("Your children")
  })
}
