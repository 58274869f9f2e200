import ../findings { Report }

fn report(volume: Int) -> CaseKey { :report(Report { volume, reporter: "U.S.", first_page: 1 }) }

test "a parallel citation joins two cases that were cited apart" {
  var cases = Cases()
  expect cases.add([report(1)]) == report(1)
  expect cases.add([report(2), report(3)]) == report(2)
  expect cases.add([report(4)]) == report(4)
  expect cases.add([report(5), report(1), report(3)]) == report(1)
  expect cases.mains.values() == [1, 1, 1, 4, 1].map(volume => report(volume))
}
