// Puts one flaw into a parcel that's otherwise accepted, and expects a refusal that names it.
import regrade { Offer }
import ./draws { drawn_parcels }
import ./grid { Band }
import ./samples { Parcel, offer }
import ./stones { Finding, Name, Stone }

fn Parcel.stones(self) -> List<Stone> { @deal.singles + @deal.sets.flat_map(set => set.stones) }

// Replaces a stone, by its position in `stones`.
fn Parcel.with_stone(self, at: Int, stone: Stone) -> Parcel {
  id = @stones()[at].id
  var changed = self
  for edit single in changed.deal.singles {
    if single.id == id { single = stone }
  }

  for edit set in changed.deal.sets {
    for edit member in set.stones {
      if member.id == id { member = stone }
    }

    set.terms.treatment = none
    set.terms.same_treatment = false
  }

  changed
}

fn Parcel.with_finding(self, id: Str, finding: Finding) -> Parcel {
  var changed = self
  changed.findings[id] = finding
  changed
}

fn Parcel.with_offers(self, offers: [(Text, Offer)]) -> Parcel {
  Parcel { ..self, offers: Map.of_pairs(offers) }
}

fn like(stone: Stone, id: Name) -> Offer { offer(id, stone.weight, stone.treatment) }

test "no stone or set may take the name of any other" (seed: u32) {
  parcel = drawn_parcels(seed, 1)[0]
  names: List<Name> = parcel.stones().map(stone => stone.id) + parcel.deal.sets.map(set => set.name)
  for name in names {
    for at, stone in parcel.stones() {
      if name == stone.id { continue }
      expect parcel.with_stone(at, Stone { ..stone, id: name }).settled() fails :repeated_name(
        found
      ) and found == name
    }

    for at, set in parcel.deal.sets {
      if name == set.name { continue }
      var renamed = copy parcel
      renamed.deal.sets[at].name = name
      expect renamed.settled() fails :repeated_name(found) and found == name
    }
  }
}

test "any stone is refused for a treatment that isn't listed, or for having no value" (seed: u32) {
  var parcel = copy drawn_parcels(seed, 1)[0]
  parcel.deal.grid["paste"] = [Band { from: 0, per_carat: 0 }]
  for at, stone in parcel.stones() {
    expect parcel.with_stone(at, Stone { ..stone, treatment: "dyed" })
        .settled() fails :unknown_treatment(id, "dyed")
      and id == stone.id
    expect parcel.with_finding(stone.id, Finding { treatment: "dyed" })
        .settled() fails :unknown_treatment(id, "dyed")
      and id == stone.id
    expect parcel.with_stone(at, Stone { ..stone, treatment: "paste" })
        .settled() fails :worthless_as_described(id)
      and id == stone.id
  }
}

test "a finding is refused if it's for a set, or rejects a single" (seed: u32) {
  parcel = drawn_parcels(seed, 1)[0]
  for set in parcel.deal.sets {
    expect parcel.with_finding(set.name, Finding {}).settled() fails :unknown_stone(name)
      and name == set.name
  }

  for single in parcel.deal.singles {
    expect parcel.with_finding(single.id, Finding { matches_set: false })
        .settled() fails :not_in_a_set(id)
      and id == single.id
  }
}

test "no offered stone may take the name of a stone, a set or another offer" (seed: u32) {
  parcel = drawn_parcels(seed, 1)[0]
  stones = parcel.stones()
  names: List<Name> = stones.map(stone => stone.id) + parcel.deal.sets.map(set => set.name)
  for at, stone in stones {
    for name in names {
      expect parcel.with_offers([(stone.id, like(stone, name))]).settled() fails :repeated_id(
        old_id, new_id,
      ) and (old_id, new_id) == (stone.id, name)
    }

    for earlier in stones[..at] {
      expect parcel.with_offers([(earlier.id, like(earlier, "N")), (stone.id, like(stone, "N"))])
          .settled() fails :repeated_id(old_id, "N")
        and old_id == stone.id
    }
  }
}

test "an offer is refused for whatever a finding would be, whatever its verdict" (seed: u32) {
  var parcel = copy drawn_parcels(seed, 1)[0]

  // At this rate even 0.001 ct is too large, so it doesn't matter which weight counts.
  parcel.deal.grid["rare"] = [Band { from: 0, per_carat: 10_000_000_000_000 }]
  for stone in parcel.stones() {
    expect parcel.with_offers([(stone.id, offer("N", 1, "dyed"))])
        .settled() fails :refused_as_a_finding(:unknown_treatment(id, "dyed"))
      and id == stone.id
    expect parcel.with_offers([(stone.id, offer("N", 1, "rare"))])
        .settled() fails :refused_as_a_finding(:too_large(id))
      and id == stone.id
  }

  for single in parcel.deal.singles {
    expect parcel.with_offers([(single.id, Offer { ..like(single, "N"), matches_set: false })])
        .settled() fails :refused_as_a_finding(:not_in_a_set(id))
      and id == single.id
  }

  for key in parcel.deal.sets.map(set => "{set.name}") + ["N", "X9"] {
    expect parcel.with_offers([(key, like(parcel.stones()[0], "N"))])
        .settled() fails :refused_as_a_finding(:unknown_stone(id))
      and id == key
  }
}

test "an offer doesn't excuse a bad finding for the stone that it replaces" (seed: u32) {
  parcel = drawn_parcels(seed, 1)[0]
  for stone in parcel.stones() {
    expect parcel.with_finding(stone.id, Finding { treatment: "dyed" })
        .with_offers([(stone.id, like(stone, "N"))])
        .settled() fails :unknown_treatment(id, "dyed")
      and id == stone.id
  }
}

test "no member goes back alone, and no lot that isn't listed goes back" (seed: u32) {
  settled = drawn_parcels(seed, 1)[0].settled()
  listed = settled.returnable.map(lot => lot.name)
  for lot in settled.lots {
    is_listed = listed.has(lot.name)
    for name in lot.stones.map(stone => "{stone.described.id}") + [lot.name] {
      names = Set.of(listed + [name])
      if not is_listed {
        expect settled.refund_after_returning(names) fails :not_returnable(found) and found == name
      } else if name != lot.name {
        expect settled.refund_after_returning(names) fails :part_of_a_set(member, set)
          and (member, set) == (name, lot.name)
      }
    }
  }
}
