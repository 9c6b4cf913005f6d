import test_tabs { css, wait }
import ../browsing { all_whereabouts, drawn_at, open_bottle, squeeze_for, text_of }

with test_tabs

test "the list and the picture agree on where each ornament is" {
  tab = open_bottle()
  expect text_of(tab, "#home-count") == "0 of 5 home"
  expect tab.texts(css(".lost")) == [
    "The bakery’s cat 100 mg in water By the post office",
    "The inn’s lantern 250 mg in water By the town hall",
    "The post office’s postbox 450 mg in water By the belfry",
    "The belfry’s bell 950 mg in water By the bakery",
    "The town hall’s horse 1,800 mg in water By the park",
  ]
  expect drawn_at(tab, "#ornament-cat") == (1, 91)

  squeeze_for(tab, 15s)
  wait(20s)
  expect all_whereabouts(tab)
    == ["On Mabel’s hook", "On Otto’s hook", "On Juno’s hook", "On Bruno’s hook", "By the park"]
  expect Ornament.all.map(ornament => drawn_at(tab, "#ornament-{ornament.name}"))
    == [(1, 14), (2, 14), (3, 14), (4, 91), (5, 91)]
}

test "each building's sign shows the ornament that the list gives it" {
  tab = open_bottle()
  expect tab.count(css(".building .trinket")) == 5
  for sign in [
    ".inn .lantern",
    ".post_office .postbox",
    ".town_hall .horse",
    ".belfry .bell",
    ".bakery .cat",
  ] {
    expect tab.count(css(sign)) == 1
  }
}
