const farmer = Group { noun: :farmer, count: :one }
const geese = Group { noun: :goose, count: :many }
const thieves = Group { noun: :thief, count: :two }
const chase = Event { agent: geese, action: :chase, object: farmer }
const sale = Event { agent: farmer, action: :sell, object: geese, recipient: thieves }

test "a caption tells each event in English, once" {
  expect Scene { events: [chase, sale, chase] }.view().caption
    == "many geese chase one farmer; one farmer sells many geese to two thieves"
}

test "scenes are the same if they have the same events, in any order" {
  scene = Scene { events: [chase, sale] }
  turned = Event { agent: farmer, action: :chase, object: geese }
  expect scene.is_same_as(Scene { events: [sale, chase, sale] })
  expect not scene.is_same_as(Scene { events: [chase, chase] })
  expect not scene.is_same_as(Scene { events: [turned, sale] })
  expect not scene.is_same_as(Scene { events: [chase, sale, turned] })
}
