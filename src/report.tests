import ./samples { date, sample_changes, sample_file, sample_report, sample_ties }

fn report_on(ties_text: Str, changes_text: Str) -> Report {
  Report(rewrite.run(sample_file, ties_text, changes_text), date("2027-01-07"))
}

test "the example's report" {
  expect report_on(sample_ties, sample_changes).text() == sample_report
}

test "a child is flagged even in a household that didn't change" {
  report = report_on(sample_ties.replace("P401,guardian,P402", ""), "")
  expect report.flags == ["C400: Teyu (P402), born 2013-01-01, has no recorded guardian"]
  expect report.doubts == [
    "C400: Teyu (P402) was WD to P401 in the old record, but the ties give NR. The record was kept",
  ]
  expect report.households.is_empty()
}

test "a newborn whose only guardian is a child is flagged" {
  report = report_on(sample_ties + "P402,guardian,P9", "add,C400,P9,Teyu,Bo,M,2026-12-01")
  expect report.flags == [
    "C400: Bo Teyu (P9), born 2026-12-01, has no adult guardian in the household. "
      + "Recorded guardians: Teyu (P402)",
  ]
}

test "a link that only the old record had isn't dropped in silence" {
  report = report_on(sample_ties.replace("P102,parent,P104", ""), "applicant,P102")
  expect report.doubts == [
    "C100: Nour Darwan (P104) had P102 as mother in the old record, but the ties give nobody. "
      + "The ties were used",
  ]
}

test "a tie that is the wrong way round is pointed out" {
  expect report_on(sample_ties + "P402,parent,P203", "").doubts
    == ["Teyu (P402) is parent of Patrice Mulenzi (P203), but isn't the older of the two"]
}
