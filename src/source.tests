test "a part has its message's damage, unless that's only elsewhere" {
  (damage, of_whole_body, of_inner_part): (Damage, Damage, Damage) = each(
    (:intact, :intact, :intact),
    (:open_ended, :open_ended, :intact),
    (:cut(Cuts { first: 0, last: 1 }), :in_doubt, :intact),
    (:cut(Cuts { first: 0, last: 2 }), :in_doubt, :in_doubt),
    (:cut(Cuts { first: 4, last: 4 }), :in_doubt, :in_doubt),
    (:cut(Cuts { first: 5, last: 6 }), :in_doubt, :intact),
    (:in_doubt, :in_doubt, :in_doubt),
    (:broken_encoding, :broken_encoding, :broken_encoding),
  )
  source = Source { bytes: copy "abcdef".bytes, damage }
  expect source.damage_to(0, 6, is_whole_body: true) == of_whole_body
  expect source.damage_to(2, 4, is_whole_body: false) == of_inner_part
}
