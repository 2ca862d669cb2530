import test_tabs { css }
import ./helpers { open_row }
import ./speaker { DeafSpeaker, Speaker }

with test_tabs, Speaker = DeafSpeaker {}

test "a dog's number isn't covered by the name of the dog next door" {
  tab = open_row("xsJK")
  number = tab.bounding_box(css("[data-tag=Juniper] .figure"))
  expect not number.overlaps(tab.bounding_box(css("[data-tag=Kodiak]")))
}
