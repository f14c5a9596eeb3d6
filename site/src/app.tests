import test_tabs { css, open_tab }
import ./views/helpers { go_to, open_step }

with test_tabs

test "the example's totals show at once" {
  tab = open_tab("/")
  expect tab.texts(css(".masthead dd")) == ["20", "1,506", "16 h 30 min", "91.27"]
}

test "every step fits a phone, even with a long name" {
  tab = open_tab("/")
  tab.resize(360, 740)
  tab.click("Edit Ridge party")
  tab.type("Party name", "Llanfairpwllgwyngyllgogerychwyrndrobwll Bird Club")
  expect not tab.overflows_horizontally(css("dialog"))
  tab.click("Save party")
  for step in Step.all {
    go_to(tab, step.title)
    expect not tab.overflows_horizontally(css("html"))
    expect not tab.overflows_horizontally(css("[role=tablist]"))
  }
}

test "random use doesn't break the page" {
  set_time_limit(120s)
  open_step(Step.all[each(0..Step.all.size)].title).run_random_steps(30)
}
