test "the count includes the band and each household, but no animals" {
  var crowd = Procession()
  expect crowd.heads() == 5
  crowd.enlist(:socorro, 10)   // She has four nieces.
  crowd.enlist(:herminia, 20)  // She has a mule.
  expect crowd.join(Member { person: :sweetheart, minute: 120, cause: :bells })
  expect crowd.heads() == 12
}

test "someone who is woken and later serenaded joins once, and becomes a helper" {
  var crowd = Procession()
  woken = Member { person: :neighbor(:lalo), minute: 10, cause: :jam }
  expect crowd.join(woken)
  expect crowd.helpers.is_empty()

  crowd.enlist(:lalo, 50)
  crowd.enlist(:lalo, 90)
  expect not crowd.join(Member { ..woken, minute: 99 })
  expect crowd.members == [woken] and crowd.helpers == [:lalo]
}
