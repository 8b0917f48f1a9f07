import ../shells { grow }
import ../specimens { Specimen }

// A script grows them to their full size.
test "every specimen starts to grow" {
  expect grow(each(Specimen.all).recipe(), 3).faces.last()?.step == 3
}
