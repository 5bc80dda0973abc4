import ./amounts { Weight }

fn member(weight: Weight, treatment: Name = "unheated") -> Stone {
  Stone { id: "member", weight, treatment }
}

test "the spread is between the lightest and the heaviest, wherever they are listed" {
  terms = Terms { max_spread: 0.05 }
  expect terms.breach([member(1.02), member(1.05), member(1)]) is none
  expect terms.breach([member(1.02), member(1.051), member(1)]) == :too_far_apart
}

test "every member has to reach the least weight" {
  terms = Terms { max_spread: 0.05, min_weight: 1 }
  expect terms.breach([member(1), member(1)]) is none
  expect terms.breach([member(1), member(0.999)]) == :too_light
}

test "members share a treatment unless the terms waive that" {
  mixed = [member(1), member(1, "heated")]
  expect Terms { max_spread: 0 }.breach(mixed) == :mixed_treatments
  expect Terms { max_spread: 0, same_treatment: false }.breach(mixed) is none
}

test "a pair that's all heated matches, unless the terms require another treatment" {
  heated = [member(1, "heated"), member(1, "heated")]
  expect Terms { max_spread: 0 }.breach(heated) is none
  expect Terms { max_spread: 0, treatment: "heated" }.breach(heated) is none
  expect Terms { max_spread: 0, treatment: "unheated" }.breach(heated) == :wrong_treatment
}
