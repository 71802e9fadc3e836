// Each of these is part of the next.
table Wording | text: Str {
  short       | "Di"
  longer      | "Dia"
  longest     | "Nadia"
}

// A number of people who are all alike.
type Count = Int where 1 <= it <= 40
data Crowd { name: Wording, title: Wording, team: Wording, count: Count }

test "a search lists the people with just that name, and then the other matches" (
  crowds: List<Crowd>,
  wanted: Wording,
) {
  var cards = List<Card>(), named = List<EmployeeId>(), others = List<EmployeeId>()
  for crowd in crowds {
    Crowd { name, title, team, count } = crowd
    for _ in 0..count {
      id = cards.size
      cards.push(Card {
        id,
        name: name.text,
        title: title.text,
        team: team.text,
        boss: none,
        head_count: 1,
      })

      if name == wanted {
        named.push(id)
      } else if [name, title, team].any(it => Int(it) >= Int(wanted)) {
        others.push(id)
      }
    }
  }

  var expected = named + others
  expected.truncate(30)
  for typed in [Text(wanted.text), " {wanted.text.upper_ascii()} "] {
    expect search(cards, typed).map(card => card.id) == expected
  }
}
