import ./kitchen { Offer }
import ./samples { sample_menu }

test "a notice's lists have commas, and keep the order of the changes" {
  menu = sample_menu()
  offer = Offer {
    labels: Frozen.of(["vegan", "nut-free"]),
    changes: Frozen.of([
      Change { usual: 0, substitute: 1 },
      Change { usual: 3, substitute: none },
      Change { usual: 9, substitute: 8 },
      Change { usual: 2, substitute: none },
    ]),
    left: none,
  }

  expect notice_line(menu, :section("mains"), Notice { dish: 2, offer })
    == "ALTERED section:mains risotto labels=vegan,nut-free swapped=basil:rocket,pine-nuts:sunflower-seeds without=lemon,tomato\n"
}

test "a dish with no labels left is altered, and has an empty list of them" {
  offer = Offer { labels: Frozen.of([]), changes: Frozen.of([]), left: none }
  expect notice_line(sample_menu(), :section("desserts"), Notice { dish: 3, offer })
    == "ALTERED section:desserts sorbet labels= swapped= without=\n"
}

test "a line that's empty or isn't text is no command" {
  expect parse("") fails Refusal.unknown
  expect parse(concat(["OUT basil ", [0xff]])) fails Refusal.unknown
}
