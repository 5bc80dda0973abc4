// Helpers for the tests of names. They print a statement that has a name in every place where one
// can stand.
import regrade { settle_with_offers }
import unicode
import ./deal { Deal, MatchedSet }
import ./grid { Band }
import ./matching { Terms }
import ./replacements { Offer }
import ./statement
import ./stones { Finding, Findings, Name, Stone }

pub type Role = single | set | member | treatment | replaced | new_stone | new_treatment

pub fn statement_naming(role: Role, name: Name, partners: Size = 1) -> Text {
  var names: List<Name> = Role.all.map(each => Name(each.name))
  names[Int(role)] = name
  statement_with(names, partners)
}

// Every stone loses half its weight. One is replaced and the rest go back, so that each part of the
// statement has names.
pub fn statement_with(names: [Name], partners: Size = 1) -> Text {
  [single, set, member, treatment, replaced, new_stone, new_treatment] =
    names else panic("there's a name for each role")

  stones = [single, member].map(id => Stone { id, weight: 2, treatment })
    + List.filled_by(partners, i => Stone { id: "partner {i}", weight: 2, treatment: "plain" })
  old_stone = Stone { id: replaced, weight: 2, treatment: "plain" }
  var agreed = Deal { price: 9, weight_tolerance: 0, max_loss_percent: 0, grid: Map() }
  for listed in stones.map(stone => stone.treatment) + [new_treatment] {
    agreed.grid[listed] = [Band { from: 0, per_carat: 1 }]
  }

  agreed.singles = [stones[0], old_stone]
  agreed.sets = [
    MatchedSet {
      name: set,
      premium_percent: 0,
      terms: Terms { max_spread: 0, same_treatment: false },
      stones: stones[1..],
    },
  ]

  findings: Findings = Map.of(stones + [old_stone], stone => (stone.id, Finding { weight: 1 }))
  offers =
    Map.of_pairs([("{replaced}", Offer { id: new_stone, weight: 2, treatment: new_treatment })])
  statement.write(settle_with_offers(agreed, findings, offers), Set.of([single, set]))
}

pub fn without_invisibles(text: Str) -> Text {
  text.char_list()
    .filter(char => not unicode.is_default_ignorable(char))
    .map(char => "{char}")
    .join("")
}
