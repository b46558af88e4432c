fn usual_towers() -> List<Tower> { Setup.usual("Monday").towers }

test "a row has each of the twelve towers once, in any order" {
  expect Row.of(usual_towers().reversed()) is not none
  expect Row.of(usual_towers().filter(tower => tower.building != :dome)) is none
  expect Row.of(usual_towers() + [usual_towers()[0]]) is none

  var repeated = usual_towers()
  repeated[3].building = :clock
  expect Row.of(repeated) is none
}
