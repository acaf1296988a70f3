test "a check fails just if it's wrong, and says what was" {
  expect check("a deed", true) succeeds
  expect check("a deed", false, ["Farm", "Ann"]) fails Wrong { what: "a deed, Farm, Ann" }
  expect check_equal("heirs", 2, 2) succeeds
  expect check_equal("heirs", 2, 3) fails Wrong { what: "heirs: expected 2, and found 3" }
}
