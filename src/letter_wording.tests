import json
import ./mailbox { about_a_ruling, answered, ride_gained }
import ./news { Item }

fn saved_before_notices(text: Str) -> Letter {
  json.decode<Letter>(
    json.fill(`{"to": "ann@example.com", "subject": ?, "text": ?}`, about_a_ruling, text)
  )
}

test "news is added to a letter that the release before notices left waiting" {
  saved = saved_before_notices("Old.")
  later = Report {
    opening: "New.",
    items: [Item { concern: :challenged, pupil: none }],
    notices: [],
  }

  expect news_in(saved) == "Old."
  expect news_in(Letter { ..saved, reports: [later] })
    == "Old.\n\nSince then:\n\nNew.\n\n{answered}"
}

test "a ride gained counts in a letter that the release before notices left waiting" {
  said = passages(saved_before_notices("Old.\n\n{ride_gained}"))
  expect tells_of(said, :ride_gained) and not tells_of(said, :new_route)
}
