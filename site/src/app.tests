import test_tabs { css, open_tab }

with test_tabs

test "every runner has a line, which is dashed either side of a missed mat" {
  tab = open_tab("/")
  expect tab.count(css(".field g")) == 1200

  // Bib 1033 took 1,409 s to 5K, and was next read 2,708 s later at 15K. Then 6,098 m took 1,801 s.
  measured = tab.attribute(css(".field [data-bib='1033'] .measured"), "d") else ""
  expect measured.starts_with("M0 282L50 282L100 276M300 283L350 295")
  expect tab.attribute(css(".field [data-bib='1033'] .estimated"), "d")
    == "M100 276L150 271L200 271L250 271L300 283"
}
