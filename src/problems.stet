// The reasons for refusing a deal, its findings, an offer or a return.
import ./matching { Breach }

pub type Problem =
  | no_stones
  | repeated_name(Text)
  | unknown_treatment(stone: Text, treatment: Text)
  | unmatched_as_described(set: Text, breach: Breach)
  | worthless_as_described(stone: Text)
  | unknown_stone(Text)
  | not_in_a_set(stone: Text)
  | too_large(Text)
  | total_too_large
  | not_returnable(Text)
  | part_of_a_set(stone: Text, set: Text)

pub Problem is Shown {
  fn text(self) -> Text {
    match self {
      :no_stones => "the parcel has no stones"
      :repeated_name(name) => "more than one stone or set is called \"{name}\""
      :unknown_treatment(stone, treatment) =>
        "the grid has no prices for \"{treatment}\", the treatment of \"{stone}\""
      :unmatched_as_described(set, breach) =>
        "the set \"{set}\" doesn't match even as the seller describes it: {breach.message}"
      :worthless_as_described(stone) =>
        "the grid gives \"{stone}\" no value as described, so it has no share to adjust"
      :unknown_stone(id) => "there is a finding for \"{id}\", but no such stone in the parcel"
      :not_in_a_set(stone) => "\"{stone}\" is found not to match its set, but it isn't in one"
      :too_large(name) => "the value of \"{name}\" is too large to work out exactly"
      :total_too_large => "the revised shares are too large to add up"
      :not_returnable(name) => "\"{name}\" isn't a returnable stone or set"
      :part_of_a_set(stone, set) => "\"{stone}\" can only go back with its whole set, \"{set}\""
    }
  }
}

// These aren't cases of Problem, so that a caller of `settle` never has to handle them.
pub type OfferProblem =
  | repeated_id(old_id: Text, new_id: Text)
  | refused_as_a_finding(Problem)  // The problem names the stone to be replaced.

pub OfferProblem is Shown {
  fn text(self) -> Text {
    match self {
      :repeated_id(old_id, new_id) =>
        "the stone offered for \"{old_id}\" is called \"{new_id}\", as another stone or a set is"
      :refused_as_a_finding(:unknown_stone(id)) =>
        "there is an offer for \"{id}\", but no such stone in the parcel"
      :refused_as_a_finding(problem) => "with the offered replacements, {problem.text()}"
    }
  }
}
