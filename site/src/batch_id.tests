import ./helpers { ran }
import ./report_helpers { report_a, report_of, xfail_report }

const plain = usual(report_of(report_a()), "linalg.test_svd", "Windows")
const revised = usual(report_of(xfail_report()), "linalg.test_svd", "Windows")

test "an id tells its report, and whether an older page would have read other figures" {
  expect is_from(plain, report_of(report_a())) and not is_from(revised, report_of(report_a()))
  expect is_revised(revised) and not is_revised(plain)
  expect are_from_one_report(plain, usual(report_of(report_a()), "linalg.test_lu", "Linux"))
  expect not are_from_one_report(plain, revised) and not are_from_one_report("svd-1", "svd-2")
}

test "an id that's taken is lengthened, and is still known for what it began as" {
  taken = [revised, "{revised}+"].map(id => Entry { ..ran(1, "Linux", 9), id })
  longer = unused(revised, taken)
  expect longer == "report-a31a743a247b5de96e609a6e-1e4d875b8f6a2dc6*++"
  expect is_revised(longer) and began_alike(revised, longer) and began_alike(longer, revised)
  expect began_unrevised("report-a31a743a247b5de96e609a6e-1e4d875b8f6a2dc6+", longer)

  elsewhere = usual(report_of(xfail_report()), "linalg.test_svd", "Linux")
  expect not began_alike(revised, elsewhere) and not began_unrevised(plain, revised)
}
