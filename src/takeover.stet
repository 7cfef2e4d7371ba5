// Drafts an office's first ties file from its old records.
import ./coding
import ./disagreements
import ./family { Family }
import ./records { Household }

// A code such as GC doesn't say through whom, so it becomes a comment for the caseworker.
pub fn draft_ties(households: [Household]) -> Text {
  var draft = ""
  for record in households {
    stated = coding.stated_ties(record)
    draft += "# {record.case_number}\n"
    for tie in stated { draft += "{tie.who},{tie.kind.name},{tie.of}\n" }

    applicant = record.lines[0].person.id
    for found in disagreements.discrepancies(record, Family(stated)) {
      :code(in_record, by_ties) = found.difference else continue
      draft += "# CHECK: {found.person} is {in_record.code} to {applicant} in the record. "
      draft += "These ties give {by_ties.code}.\n"
    }
  }

  draft
}
