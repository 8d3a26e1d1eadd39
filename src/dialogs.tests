// A slip of the hand doesn't lose what was typed in a dialog.
import test_tabs { BrowserTab, css }
import server/scenarios
import ./classroom { Classroom }
import ./main { play }

with scenarios

type Slip = escape | click_beside

fn make(tab: BrowserTab, slip: Slip) {
  match slip {
    :escape => tab.press("escape")
    :click_beside => {
      tab.point_at(css("dialog:has(:focus)"), -40.0, 20.0)
      tab.pointer_down()
      tab.pointer_up()
    }
  }
}

fn open_dialogs(tab: BrowserTab) -> Int { tab.count(css("dialog[open]")) }

test "a long appeal outlasts a click beside it and Escape, and isn't taken for another claim's"
    with test_tabs {
  play(() => {
    room = Classroom.with_three_claims()
    room.rule(1, :unclear)
    room.rule(2, :unclear)
    (tab, argument) = (room.ann.open_tab(room.case_address(1)), "It's all.".repeat(200))
    tab.click("Appeal")
    tab.paste("Why?", argument)
    for slip in [Slip.click_beside, :escape] {
      make(tab, slip)
      expect open_dialogs(tab) == 2 and tab.is_visible("Discard what you typed?")
      tab.click("Keep editing")
      expect tab.value("Why?") == argument
    }

    tab.click("Send the appeal")
    expect room.ida.open_tab(room.case_address(1)).texts(css(".ruling blockquote")) == [argument]
    tab.click("My claims")
    tab.click(css("a[href='{room.case_address(2)}']"))
    tab.click("Appeal")
    expect argument.size == 1_800 and tab.value("Why?") == ""
  })
}
