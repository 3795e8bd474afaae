// Follows the example in README.md, step by step.
import test_tabs { css, open_tab }
import server/scenarios { wait }
import ./main { play }
import ./screens { north_of_it }

test "two guests play the first parade that README.md shows" with scenarios, test_tabs {
  play(() => {
    ann = open_tab("/")
    ann.type("Your name", "Ann")
    ann.click("Play as a guest")
    ann.type("Town name", "Ambridge")
    ann.type(css("[name=grid]"), "Village, with 20 houses")
    ann.click("Open the town")

    bo = open_tab(ann.address(), browser: "private window")
    bo.type("Your name", "Bo")
    bo.click("Play as a guest")
    bo.click("Take a seat")
    wait(1s)
    ann.click("Start the parade")

    for turn, direction in "north east south south east east north east".words().list() {
      wait(1s)
      [ann, bo][turn % 2].click("March {direction}")
    }

    wait(1s)
    for tab in [ann, bo] {
      expect tab.texts(css(".halves span")) == ["11 houses north", "9 houses south"]
      expect tab.texts(css(".lot.north")).join(" ") == north_of_it
    }
  })
}
