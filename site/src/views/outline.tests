import test_tabs { css }
import ../pages { open_small_garden }

with test_tabs

test "each row has its messages, the day that it goes silent, and why" {
  tab = open_small_garden()
  expect tab.texts(css(".who b")) == ["Shed", "Vine", "Fern", "Pond"]
  expect tab.texts(css("[aria-level='4'] .who b")) == ["Fern"]
  expect tab.texts(css(".who small")) == ["216 a day", "192 a day", "144 a day", "12 a day"]
  expect tab.texts(css(".fate span"))
    == ["Jun 4, 2028", "Apr 12, 2027", "Apr 12, 2027", "May 6, 2031"]
  expect tab.texts(css(".fate small")) == ["own battery", "own battery", "with Vine", "own battery"]
}
