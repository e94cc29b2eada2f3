// Follows "Your first contest" in README.md, press for press.
import test_tabs { css, open_tab }
import server/scenarios
import ./account { join_by_form }
import ./main { play }
import ./scenes { let_pages_follow, rig_draw }

test "the first contest ends as README.md says, whatever is drawn" with scenarios, test_tabs {
  (anns_draw, bos_draw) = (each(1, 12), each(1, 12))
  play(() => {
    ann = open_tab("/")
    join_by_form(ann, "Ann")
    ann.type("Rounds", "1")
    ann.click("Open the lobby")
    ann.click("Copy the link")
    bo = open_tab(ann.address(), browser: "private window")
    join_by_form(bo, "Bo")
    bo.click("Take a seat")
    let_pages_follow()

    ann.click("Start the contest")
    rig_draw(anns_draw)
    ann.click("Shuck")
    ann.type("Your running total", "20")
    ann.click("Shout it!")
    ann.click("Shout it anyway")
    let_pages_follow()
    rig_draw(bos_draw)
    bo.click("Shuck")
    bo.click("Shout it!")
    expect bo.is_visible("Ann takes this round's prize")

    bo.click("Inspect Ann")
    for tab in [ann, bo] { tab.click("Ready for the reveal") }
    expect bo.texts(css("h1")) == ["Bo wins!"]
    expect bo.texts(css(".shout-label")) == ["{bos_draw}", "20"]
    expect bo.texts(css(".count-label")) == ["{bos_draw}", "{anns_draw}"]
  })
}
