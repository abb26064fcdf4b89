import ./cards { cards_of }
import ./plan
import ./sets { camera, item, kitchen, odd_chars, portrait, random_plan }

test "any plan's cards are known as cards" (seed: u64) {
  expect looks_like_cards(cards_of(random_plan(seed)))
}

test "cards are known as cards, whatever names are on them" (picks: [u8; 4], padding: u8) {
  choices = odd_chars.char_list()
  odd = picks.map(pick => "{choices[pick % choices.size]}").join("")
  name = plan.Name.of("{odd}{"n".repeat(1 + padding % 70)}{odd}") else return
  layout = portrait([item(name, camera(85), 2500, 3000)])
  expect looks_like_cards(cards_of(layout))
}

test "cards from an earlier build are known as cards, even with a row that sticks out" {
  row = each(
    "│ - ✗ Camera 1 + Camera 2 cross 山田　太郎–佐藤　花子, 佐藤　花子–高橋\u{3000} │",
    "│ - Kamera\u{ad}{"n".repeat(60)} │",
  )
  printed = cards_of(kitchen()).utf8_lossy()
  expect tui.display_width(row) > 72 and looks_like_cards(printed.replace("┤\n", "┤\n{row}\n"))
}

test "other text isn't taken for cards, and nor are cards with notes on them" {
  printed = cards_of(kitchen()).utf8_lossy()
  expect not looks_like_cards(
    each(
      "",
      "\n",
      "shopping list",
      "Call at 9\n{printed}",
      "{printed}Call at 9\n",
      printed.replace("┘\n\n┌", "┘\nCall at 9\n┌"),
      printed.replace("│\n├", "│ Call at 9\n├"),
      printed.replace("│ Camera 2", "│ Camera 2 is Jo's"),
      printed.replace("north-west corner   │", "north-west corner by the door │"),
      printed.replace("Room,", "Menu,"),
    )
  )
  expect not looks_like_cards(concat([printed, [0xff]]))
}
