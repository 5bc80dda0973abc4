// Puts one flaw into a parcel that's otherwise accepted, and expects a refusal that names it.
import regrade { Settlement, settle }
import ./draws { drawn_parcels }
import ./grid { Band }
import ./samples { Parcel }
import ./stones { Finding, Name, Stone }

fn Parcel.settled(self) -> Settlement { settle(@deal, @findings) }

fn Parcel.stones(self) -> List<Stone> { @deal.singles + @deal.sets.flat_map(set => set.stones) }

// Replaces a stone, by its position in `stones`.
fn Parcel.with_stone(self, at: Int, stone: Stone) -> Parcel {
  id = @stones()[at].id
  var changed = self
  for edit single in changed.deal.singles {
    if single.id == id { single = stone }
  }

  for edit set in changed.deal.sets {
    for edit member in set.stones {
      if member.id == id { member = stone }
    }

    set.terms.treatment = none
    set.terms.same_treatment = false
  }

  changed
}

fn Parcel.with_finding(self, id: Str, finding: Finding) -> Parcel {
  var changed = self
  changed.findings[id] = finding
  changed
}

test "no stone or set may take the name of any other" (seed: u32) {
  parcel = drawn_parcels(seed, 1)[0]
  names: List<Name> = parcel.stones().map(stone => stone.id) + parcel.deal.sets.map(set => set.name)
  for name in names {
    for at, stone in parcel.stones() {
      if name == stone.id { continue }
      expect parcel.with_stone(at, Stone { ..stone, id: name }).settled() fails :repeated_name(
        found
      ) and found == name
    }

    for at, set in parcel.deal.sets {
      if name == set.name { continue }
      var renamed = copy parcel
      renamed.deal.sets[at].name = name
      expect renamed.settled() fails :repeated_name(found) and found == name
    }
  }
}

test "any stone is refused for a treatment that isn't listed, or for having no value" (seed: u32) {
  var parcel = copy drawn_parcels(seed, 1)[0]
  parcel.deal.grid["paste"] = [Band { from: 0, per_carat: 0 }]
  for at, stone in parcel.stones() {
    expect parcel.with_stone(at, Stone { ..stone, treatment: "dyed" })
        .settled() fails :unknown_treatment(id, "dyed")
      and id == stone.id
    expect parcel.with_finding(stone.id, Finding { treatment: "dyed" })
        .settled() fails :unknown_treatment(id, "dyed")
      and id == stone.id
    expect parcel.with_stone(at, Stone { ..stone, treatment: "paste" })
        .settled() fails :worthless_as_described(id)
      and id == stone.id
  }
}

test "a finding is refused if it's for a set, or rejects a single" (seed: u32) {
  parcel = drawn_parcels(seed, 1)[0]
  for set in parcel.deal.sets {
    expect parcel.with_finding(set.name, Finding {}).settled() fails :unknown_stone(name)
      and name == set.name
  }

  for single in parcel.deal.singles {
    expect parcel.with_finding(single.id, Finding { matches_set: false })
        .settled() fails :not_in_a_set(id)
      and id == single.id
  }
}

test "no member goes back alone, and no lot that isn't listed goes back" (seed: u32) {
  settled = drawn_parcels(seed, 1)[0].settled()
  listed = settled.returnable.map(lot => lot.name)
  for lot in settled.lots {
    is_listed = listed.has(lot.name)
    for name in lot.stones.map(stone => "{stone.described.id}") + [lot.name] {
      names = Set.of(listed + [name])
      if not is_listed {
        expect settled.refund_after_returning(names) fails :not_returnable(found) and found == name
      } else if name != lot.name {
        expect settled.refund_after_returning(names) fails :part_of_a_set(member, set)
          and (member, set) == (name, lot.name)
      }
    }
  }
}
