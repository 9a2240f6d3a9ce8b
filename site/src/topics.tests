import ./helpers { outline_of }

test "a topic is suggested at its first line below the top, until something essential covers it" {
  var shape =
    outline_of("1. 배송 및 반품|가. 배송|① 배송비 3,000원|나. 반품|① 환불 안내|2. WARRANTY")
  expect suggest(shape).map(it => (it.topic, Int(it.id)))
    == [(:returns, 3), (:delivery, 2), (:warranty, 5)]
  shape.set_essential(1, true)
  shape.set_essential(4, true)
  expect suggest(shape).map(it => it.topic) == [:warranty]
}
